#!/usr/bin/env python3
"""Sends files in pieces to the built server."""
import io
import json
import os
import time
from urllib.error import HTTPError

from support.calls import declaration, download, put_part, upload
from support.server import Server, damage
from send import Caller, send

MIB = 1 << 20
A, B = os.urandom(4 * MIB), os.urandom(4 * MIB)
UPLOAD = (200, {"next": "upload"})


def call(tester, method, path, body=None, headers=None):
    """Returns the status and the reply's JSON, or for a refusal its code."""
    try:
        reply = tester.open(method, path, body, headers)
    except HTTPError as refusal:
        return refusal.code, json.load(refusal)["error"]
    return reply.status, json.loads(reply.read() or "null")


def declare(tester, route, name, contents):
    body = json.dumps(declaration(name, contents)).encode()
    return call(tester, "POST", route, body, {"Content-Type": "application/json"})


def begin(tester, name, contents):
    status, reply = declare(tester, "/uploads", name, contents)
    assert (status, reply["received"]) == (201, 0)
    return f"/uploads/{reply['id']}"


def add(tester, path, offset, piece):
    """Returns the status, and the bytes received or the refusal's code."""
    status, reply = call(tester, "PUT", f"{path}?offset={offset}", piece)
    return status, reply["received"] if status == 200 else reply


def add_half(tester, path, offset, piece):
    connection = put_part(tester, f"{path}?offset={offset}", piece, len(piece) // 2)
    time.sleep(0.5)
    return connection


def finish(tester, path):
    return call(tester, "POST", f"{path}/finish")


def send_in_pieces(tester, name, contents):
    path = begin(tester, name, contents)
    for offset in range(0, len(contents), MIB):
        assert add(tester, path, offset, contents[offset : offset + MIB]) == (200, offset + MIB)
    assert finish(tester, path)[0] == 201


def wait_for_copies(server, contents, count):
    deadline = time.monotonic() + 60
    while True:
        try:
            paths = [path for path in server.data.rglob("*") if path.is_file()]
            copies = {path.stat().st_ino for path in paths if contents in path.read_bytes()}
            if len(copies) == count:
                return
        except FileNotFoundError:
            pass  # The server has just deleted it.
        assert time.monotonic() < deadline, f"the disk never came to have {count} copies"
        time.sleep(0.1)


# One upload, from its beginning to its finish.
with Server(delay=0) as server:
    _, acme = server.open_contract("acme")
    path = begin(acme, "a.exe", A)
    assert add(acme, path, 0, A[:MIB]) == (200, 1_048_576)
    assert add(acme, path, 0, A[:MIB]) == (409, "wrong_offset")
    assert finish(acme, path) == (409, "incomplete")
    _, usage = call(acme, "GET", "/usage")
    assert (usage["files"], usage["bytes"]) == (0, 0)
    assert declare(acme, "/challenges", "a.exe", A) == UPLOAD
    assert add(acme, path, MIB, A)[0] == 400
    assert add(acme, path, MIB, A[MIB:]) == (200, 4_194_304)
    assert [finish(acme, path)[0] for _ in range(2)] == [201, 404]
    assert download(acme, "a.exe") == A
    assert send(acme, io.BytesIO(A), "b.exe") == "skipped"
    assert call(acme, "DELETE", "/files/a.exe", None, {"If-Match": '"x"'})[0] == 400
    assert download(acme, "a.exe") == A

# A colleague carries on after a crash.
with Server(delay=0) as server:
    client, asha = server.open_contract("acme")
    keys = f"/clients/{client}/keys"
    (key,) = call(server.operator, "GET", keys)[1]["items"]
    ravi = Caller(server.url, server.operator.post(keys, {"tester": "ravi"})["token"])
    path = begin(asha, "a.exe", A)
    assert add(asha, path, 0, A[:MIB]) == (200, MIB)
    cut_off = add_half(asha, path, MIB, A[MIB : 2 * MIB])
    server.kill()
    server.start()
    assert call(server.operator, "DELETE", f"{keys}/{key['id']}")[0] == 204
    status, reply = declare(ravi, "/uploads", "a.exe", A)
    assert (status, f"/uploads/{reply['id']}", reply["received"]) == (200, path, MIB)
    assert add(ravi, path, MIB, A[MIB:]) == (200, 4 * MIB)
    assert finish(ravi, path)[0] == 201 and download(ravi, "a.exe") == A
    assert server.set_aside() == []

# Declaring another client's file gains nothing.
with Server(delay=0) as server:
    (_, acme), (_, bolt) = server.open_contract("acme"), server.open_contract("bolt")
    upload(bolt, "a.exe", A)
    upload(acme, "a.exe", B)
    path = begin(acme, "a.exe", A)
    assert call(bolt, "GET", "/uploads") == (200, {"items": [], "next": None})
    assert call(bolt, "GET", path)[0] == add(bolt, path, 0, A)[0] == 404
    assert finish(bolt, path)[0] == call(bolt, "DELETE", path)[0] == 404
    assert add(acme, path, 0, B) == (200, 4 * MIB)
    assert finish(acme, path) == (422, "wrong_checksum")
    assert call(acme, "GET", path)[0] == 404 and download(acme, "a.exe") == B
    assert declare(acme, "/challenges", "a.exe", A) == UPLOAD

# The quota.
with Server(delay=0) as server:
    _, acme = server.open_contract("acme", quota_bytes=6 * MIB)
    path = begin(acme, "a.exe", A)
    assert add(acme, path, 0, A) == (200, 4 * MIB)
    assert declare(acme, "/uploads", "b.exe", B) == (429, "too_many_uploads")
    assert call(acme, "PUT", "/files/b.exe", B)[0] == 201
    assert finish(acme, path) == (409, "over_quota")
    assert call(acme, "DELETE", "/files/b.exe")[0] == 204
    assert finish(acme, path)[0] == 201

# A stalled piece doesn't hold up its retry.
with Server(delay=0) as server:
    _, acme = server.open_contract("acme")
    path = begin(acme, "a.exe", A)
    stalled = add_half(acme, path, 0, B[:MIB])
    began = time.monotonic()
    assert add(acme, path, 0, A[:MIB]) == (200, MIB) and time.monotonic() - began < 5
    stalled.send(B[MIB // 2 : MIB])
    refusal = stalled.getresponse()
    assert (refusal.status, json.load(refusal)["error"]) == (409, "wrong_offset")
    assert add(acme, path, MIB, A[MIB:]) == (200, 4 * MIB)
    assert finish(acme, path)[0] == 201 and download(acme, "a.exe") == A

# Pieces mend a damaged file, and are shared.
with Server(delay=0) as server:
    (_, acme), (_, bolt) = server.open_contract("acme"), server.open_contract("bolt")
    upload(acme, "a.exe", A)
    damage(server.stored_copy(A))
    assert download(acme, "a.exe") is None
    send_in_pieces(acme, "a.exe", A)
    assert download(acme, "a.exe") == A
    assert send(acme, io.BytesIO(A), "b.exe") == "skipped"
    send_in_pieces(bolt, "a.exe", A)
    wait_for_copies(server, A, 1)

# The end of a contract. src/pieces.tests has the expiry, on a clock that it controls.
with Server(delay=0) as server:
    client, acme = server.open_contract("acme")
    assert add(acme, begin(acme, "a.exe", A), 0, A[:MIB]) == (200, MIB)
    wait_for_copies(server, A[:MIB], 1)
    server.end_contract(client)
    wait_for_copies(server, A[:MIB], 0)

# The largest piece, and one that's too large, with a length and without.
with Server(delay=0) as server:
    _, acme = server.open_contract("acme")
    largest = A * 16
    path = begin(acme, "a.exe", largest * 2)
    for offset in [0, 5]:
        assert add(acme, path, offset, largest + b"x")[0] == 413
        assert add(acme, path, offset, iter([largest, b"x"]))[0] == 413
    assert add(acme, path, 0, largest) == (200, 64 * MIB)
    assert add(acme, path, 64 * MIB, iter([largest])) == (200, 128 * MIB)
    assert finish(acme, path)[0] == 201 and download(acme, "a.exe") == largest * 2
