#!/usr/bin/env python3
"""A declaration and a path take the same names, so no skip can make a file that's out of reach."""
import json
import os
from http.client import HTTPConnection
from urllib.parse import quote

from support.server import Server

ASCII = [chr(code) for code in range(128)]
OTHERS = [chr(code) for code in range(128, 0x110000) if not 0xD800 <= code <= 0xDFFF]
SIGNS = [sign for sign in ASCII if sign.isprintable() and not sign.isalnum()]

# Every character is in some name. Up to U+FFFF, each one that isn't a letter is a name too.
NAMES = (
    ASCII
    + [first + second for first in SIGNS for second in SIGNS]
    + [other for other in OTHERS if other <= "\uffff" and not other.isalpha()]
    + ["".join(OTHERS[at : at + 63]) for at in range(0, len(OTHERS), 63)]
    + ["x" * 255, "x" * 256]
)

with Server() as server:
    # With no room, a name that's taken gets 409, and nothing has to be saved.
    _, tester = server.open_contract("acme", quota_bytes=0)
    connection = HTTPConnection("127.0.0.1", os.environ["PORT"])
    headers = {"Authorization": f"Bearer {tester.token}", "Content-Type": "application/json"}

    def is_taken(method, path, body):
        connection.request(method, path, body.encode(), headers)
        reply = connection.getresponse()
        reply.read()
        assert reply.status in (400, 404, 409), (path, reply.status)
        return reply.status == 409

    for name in NAMES:
        declaration = json.dumps({"name": name, "sha256": "0" * 64, "size": 1})
        is_declared = is_taken("POST", "/challenges", declaration)
        is_reached = is_taken("PUT", f"/files/{quote(name, safe='')}", "x")
        assert is_declared == is_reached, f"only one of them takes {ascii(name)}"
