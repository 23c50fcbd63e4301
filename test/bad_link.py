#!/usr/bin/env python3
"""client/send.py over a link that breaks or falls silent."""
import io
import json
import os
import sys
import tempfile
import time
from urllib.error import HTTPError

from support.calls import download, download_fails, run_script
from support.link import Link, once
from support.server import Server, damage
import send
from send import Caller, checksum

MIB = 1 << 20


def pieces_sent(link):
    return [offset // MIB for offset in link.offsets()]


with Server(delay=0) as server:
    _, acme = server.open_contract("acme")

    def send_over(link, contents):
        """Returns what the script prints, or the status of its refusal."""
        try:
            with link:
                return send.send(Caller(link.url, acme.token), io.BytesIO(contents), "a.exe")
        except HTTPError as refusal:
            return refusal.code

    # One run of the command stores 300 MiB, though the link drops after every 100.
    with tempfile.NamedTemporaryFile() as installer, Link(drops_after=100 * MIB) as link:
        for _ in range(300):
            installer.write(os.urandom(MIB))
        installer.seek(0)
        assert run_script(acme, link.url, installer.name, "large.exe") == (0, "uploaded\n", "")
        assert 300 * MIB < link.carried < 350 * MIB
        assert checksum(acme.open("GET", "/files/large.exe/content")) == checksum(installer)

    # Only a file of over 8 MiB goes in pieces.
    for size, pieces in [(8 * MIB, []), (8 * MIB + 1, [0, 8])]:
        link, build = Link(), os.urandom(size)
        assert send_over(link, build) == "uploaded" and download(acme, "a.exe") == build
        assert pieces_sent(link) == pieces

    # It recovers from a break at any request, and sends no piece again that has counted.
    send.SILENCE_SECONDS = 2
    for request, fate, pieces in [
        ("POST /challenges", "lose request", [0, 8]),
        ("POST /uploads ", "lose reply", [0, 8]),
        ("offset=0", "hold request", [0, 0, 8]),
        ("offset=0", "lose reply", [0, 8]),
        ("offset=8", "cut reply", [0, 8]),
        ("/finish", "lose request", [0, 8]),
        ("/finish", "lose reply", [0, 8]),
        ("/finish", "hold reply", [0, 8]),
    ]:
        link, build = Link(once(request, fate)), os.urandom(9 * MIB)
        assert send_over(link, build) == "uploaded", (request, fate)
        assert download(acme, "a.exe") == build, (request, fate)
        assert pieces_sent(link) == pieces, (request, fate, link.requests)

    assert send_over(Link(once("/answer", "lose reply")), build) == "skipped"

    # A lost reply to a finish that failed isn't taken for success, though the name has a file with
    # that checksum.
    def damage_files():
        for path in server.stored_files():
            damage(path, offset=0)

    def damage_at_finish(line):
        if "/finish" in line:
            damage_files()
            return "lose reply"

    server.wait_for_stored_files(2)
    damage_files()
    assert download_fails(acme, "a.exe")
    assert send_over(Link(damage_at_finish), build) == 404
    assert send_over(Link(), build) == "uploaded" and download(acme, "a.exe") == build

    # It gives up once it stops making progress, and the next run carries on.
    send.PATIENCE_SECONDS = 3
    link = Link(lambda line: "lose request" if "offset=16" in line else None)
    build, began = os.urandom(17 * MIB), time.monotonic()
    try:
        sys.exit(f"it ended with {send_over(link, build)}")
    except OSError:
        assert time.monotonic() - began > 3
    (left,) = json.load(acme.open("GET", "/uploads"))["items"]
    assert left["received"] == 16 * MIB
    link = Link()
    assert send_over(link, build) == "uploaded" and download(acme, "a.exe") == build
    assert pieces_sent(link) == [16]

    # If the link is alive but the server takes too long over a challenge, it sends the file.
    link = Link(lambda line: "hold reply" if "POST /challenges " in line else None)
    assert send_over(link, build) == "uploaded" and download(acme, "a.exe") == build
