#!/usr/bin/env python3
"""client/send.py when a client's unfinished uploads leave no room to begin another."""
import io
import json
import os
import sys
import tempfile
from urllib.error import HTTPError

from support.calls import declaration, download, run_script
from support.link import Link
from support.server import Server
import send
from send import Caller, begin

MIB = 1 << 20


with Server() as server:
    _, bolt = server.open_contract("bolt", quota_bytes=20 * MIB)
    unfinished = bolt.post("/uploads", declaration("x.exe", os.urandom(12 * MIB)))
    build = os.urandom(12 * MIB)

    # The whole upload gets one try.
    with Link(lambda line: "lose request" if line.startswith("PUT") else None) as link:
        try:
            sys.exit(send.send(Caller(link.url, bolt.token), io.BytesIO(build), "y.exe"))
        except OSError:
            assert [line.split()[1] for line in link.requests if "PUT" in line] == ["/files/y.exe"]

    # On a good link it stores the file, and leaves the unfinished upload alone.
    with tempfile.NamedTemporaryFile() as file:
        file.write(build)
        file.flush()
        assert run_script(bolt, server.url, file.name, "y.exe") == (0, "uploaded\n", "")
    assert download(bolt, "y.exe") == build
    assert json.load(bolt.open("GET", "/uploads"))["items"] == [unfinished]
    assert unfinished["received"] == 0

    # Any other refusal is passed on, with its reason.
    try:
        sys.exit(f"it began {begin(bolt, declaration('z.exe', os.urandom(12 * MIB)))}")
    except HTTPError as refusal:
        assert (refusal.code, json.load(refusal)["error"]) == (409, "over_quota")
