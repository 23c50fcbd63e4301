#!/usr/bin/env python3
"""Every way to store a file takes the same names and sizes, and refuses the others with 400."""
import json
import os
from http.client import HTTPConnection
from urllib.parse import quote

from support.calls import declaration
from support.server import Server

ASCII = [chr(code) for code in range(128)]
OTHERS = [chr(code) for code in range(128, 0x110000) if not 0xD800 <= code <= 0xDFFF]
SIGNS = [sign for sign in ASCII if sign.isprintable() and not sign.isalnum()]

# Every character is in some name. Up to U+FFFF, each one that isn't a letter is a name too.
NAMES = (
    ASCII
    + [first + second for first in SIGNS for second in SIGNS]
    + [other for other in OTHERS if other <= "\uffff" and not other.isalpha()]
    + ["".join(OTHERS[at : at + 63]) for at in range(0, len(OTHERS), 63)]
    + ["x" * 255, "x" * 256]
)

with Server() as server:
    # With no room, a name that's taken gets 409, and nothing has to be saved.
    _, tester = server.open_contract("acme", quota_bytes=0)
    connection = HTTPConnection("127.0.0.1", os.environ["PORT"])
    headers = {"Authorization": f"Bearer {tester.token}", "Content-Type": "application/json"}

    def status_of(method, path, body):
        connection.request(method, path, body.encode(), headers)
        reply = connection.getresponse()
        reply.read()
        return reply.status

    def status_of_declaring(name, size):
        body = json.dumps(declaration(name, size=size))
        (status,) = {status_of("POST", path, body) for path in ["/challenges", "/uploads"]}
        assert status in (400, 409), (ascii(name), size, status)
        return status

    # So no skip can make a file that's out of reach.
    for name in NAMES:
        uploading = status_of("PUT", f"/files/{quote(name, safe='')}", "x")
        assert uploading == status_of_declaring(name, 1), (ascii(name), uploading)

    for size in [-1] + [(1 << bits) + step for bits in range(1, 65) for step in (-1, 0, 1)]:
        assert status_of_declaring("a", size) == (409 if 0 < size <= 8 << 30 else 400), size
