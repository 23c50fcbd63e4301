#!/usr/bin/env python3
"""Spoils a stored file under the built server, in each way, and mends it by sending it again."""
import hashlib
import io
import os
import shutil
import tempfile
from http.client import IncompleteRead
from urllib.error import HTTPError

from support.server import Server
from send import is_granted, send

A, B = os.urandom(4 << 20), os.urandom(4 << 20)
UPLOAD = {"next": "upload"}


def declare(tester, name, contents):
    checksum = hashlib.sha256(contents).hexdigest()
    return tester.post("/challenges", {"name": name, "sha256": checksum, "size": len(contents)})


def download(tester, name):
    """Returns none if it breaks off."""
    try:
        return tester.open("GET", f"/files/{name}/content").read()
    except (IncompleteRead, ConnectionResetError):
        return None


def stored_copy(server, contents):
    (path,) = [path for path in server.stored_files() if path.read_bytes() == contents]
    return path


def damage(server, contents):
    with stored_copy(server, contents).open("r+b") as file:
        file.seek(3_000_000)
        file.write(bytes([contents[3_000_000] ^ 1]))


with Server(delay=0) as server:
    _, acme = server.open_contract("acme")
    assert send(acme, io.BytesIO(A), "a.exe") == "uploaded"
    assert send(acme, io.BytesIO(A), "b.exe") == "skipped"
    damage(server, A)
    assert download(acme, "a.exe") is None
    server.kill()
    server.start()
    assert declare(acme, "a.exe", A) == UPLOAD
    acme.open("PUT", "/files/z.exe", A).close()
    assert is_granted(acme, declare(acme, "a.exe", A), io.BytesIO(A))
    assert download(acme, "a.exe") == A

    assert download(acme, "b.exe") is None
    send(acme, io.BytesIO(A), "b.exe")
    assert download(acme, "b.exe") == A

with Server(delay=0) as server:
    (_, acme), (_, bolt) = server.open_contract("acme"), server.open_contract("bolt")
    server.operator.open("PUT", "/public/a.exe", A).close()
    for tester in [acme, bolt]:
        assert send(tester, io.BytesIO(A), "a.exe") == "skipped"
    damage(server, A)
    assert download(acme, "a.exe") is None
    assert declare(acme, "a.exe", A) == UPLOAD
    assert declare(bolt, "a.exe", A)["next"] == "answer"

with Server(delay=0) as server:
    _, acme = server.open_contract("acme")
    acme.open("PUT", "/files/a.exe", A).close()
    acme.open("PUT", "/files/b.exe", B).close()
    stored_copy(server, A).unlink()
    assert declare(acme, "c.exe", B) == UPLOAD
    assert declare(acme, "a.exe", A) == UPLOAD
    acme.open("PUT", "/files/a.exe", A).close()
    assert download(acme, "a.exe") == A

# Something that can't be opened as a file is in a stored file's place.
with tempfile.TemporaryDirectory() as elsewhere:
    for take_place in [
        lambda path, _: path.mkdir(),
        lambda path, _: path.symlink_to(path),
        lambda path, moved: path.symlink_to(moved),
        lambda path, _: os.mkfifo(path),
    ]:
        with Server(delay=0) as server:
            _, acme = server.open_contract("acme")
            acme.timeout = 20
            acme.open("PUT", "/files/x", A).close()
            acme.open("PUT", "/files/y", B).close()
            path = stored_copy(server, A)
            take_place(path, shutil.move(path, elsewhere))
            try:
                assert download(acme, "x") is None
            except HTTPError as refusal:
                assert refusal.code == 500
            assert declare(acme, "y2", B) == UPLOAD

            server.stop()
            server.start()
            assert send(acme, io.BytesIO(A), "x") == "uploaded" and download(acme, "x") == A
            assert declare(acme, "y2", B)["next"] == "answer"
