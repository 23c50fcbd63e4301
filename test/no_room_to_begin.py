#!/usr/bin/env python3
"""client/send.py when a client's unfinished uploads leave no room to begin another."""
import io
import json
import os
import subprocess
import sys
import tempfile
from urllib.error import HTTPError

from support.link import Link
from support.server import Server
import send
from send import Caller, begin, checksum

MIB = 1 << 20


def declaration(name, size):
    return {"name": name, "sha256": checksum(io.BytesIO(os.urandom(size))), "size": size}


with Server() as server:
    _, bolt = server.open_contract("bolt", quota_bytes=20 * MIB)
    unfinished = bolt.post("/uploads", declaration("x.exe", 12 * MIB))
    build = os.urandom(12 * MIB)

    # The whole upload gets one try.
    with Link(lambda line: "lose request" if line.startswith("PUT") else None) as link:
        try:
            sys.exit(send.send(Caller(link.url, bolt.token), io.BytesIO(build), "y.exe"))
        except OSError:
            assert [line.split()[1] for line in link.requests if "PUT" in line] == ["/files/y.exe"]

    # The ticket's last case.
    with tempfile.NamedTemporaryFile() as file:
        file.write(build)
        file.flush()
        command = [sys.executable, send.__file__, server.url, file.name, "y.exe"]
        printed = subprocess.check_output(command, env={**os.environ, "TOKEN": bolt.token})
    assert printed == b"uploaded\n" and bolt.open("GET", "/files/y.exe/content").read() == build
    assert json.load(bolt.open("GET", "/uploads"))["items"] == [unfinished]
    assert unfinished["received"] == 0

    # Any other refusal is passed on, with its reason.
    try:
        sys.exit(f"it began {begin(bolt, declaration('z.exe', 12 * MIB))}")
    except HTTPError as refusal:
        assert (refusal.code, json.load(refusal)["error"]) == (409, "over_quota")
