#!/usr/bin/env python3
"""Spoils a stored file under the built server, in each way, and mends it by sending it again."""
import io
import os
import shutil
import tempfile

from support.calls import TIMEOUT, declaration, download, download_fails, upload
from support.server import Server, damage
from send import send, submit_answer

A, B = os.urandom(4 << 20), os.urandom(4 << 20)
UPLOAD = {"next": "upload"}


def declare(tester, name, contents):
    return tester.post("/challenges", declaration(name, contents), TIMEOUT)


with Server(delay=0) as server:
    _, acme = server.open_contract("acme")
    assert send(acme, io.BytesIO(A), "a.exe") == "uploaded"
    assert send(acme, io.BytesIO(A), "b.exe") == "skipped"
    damage(server.stored_copy(A))
    assert download(acme, "a.exe") is None
    server.kill()
    server.start()
    assert declare(acme, "a.exe", A) == UPLOAD
    upload(acme, "z.exe", A)
    assert submit_answer(acme, declare(acme, "a.exe", A), io.BytesIO(A))
    assert download(acme, "a.exe") == A

    assert download(acme, "b.exe") is None
    send(acme, io.BytesIO(A), "b.exe")
    assert download(acme, "b.exe") == A

with Server(delay=0) as server:
    (_, acme), (_, bolt) = server.open_contract("acme"), server.open_contract("bolt")
    server.operator.open("PUT", "/public/a.exe", A).close()
    for tester in [acme, bolt]:
        assert send(tester, io.BytesIO(A), "a.exe") == "skipped"
    damage(server.stored_copy(A))
    assert download(acme, "a.exe") is None
    assert declare(acme, "a.exe", A) == UPLOAD
    assert declare(bolt, "a.exe", A)["next"] == "answer"

with Server(delay=0) as server:
    _, acme = server.open_contract("acme")
    upload(acme, "a.exe", A)
    upload(acme, "b.exe", B)
    server.stored_copy(A).unlink()
    assert declare(acme, "c.exe", B) == UPLOAD
    assert declare(acme, "a.exe", A) == UPLOAD
    upload(acme, "a.exe", A)
    assert download(acme, "a.exe") == A

# Something that can't be opened as a file is in a stored file's place.
with tempfile.TemporaryDirectory() as elsewhere:
    for take_place in [
        lambda path, _: path.mkdir(),
        lambda path, _: path.symlink_to(path),
        lambda path, moved: path.symlink_to(moved),
        lambda path, _: os.mkfifo(path),
    ]:
        with Server(delay=0) as server:
            _, acme = server.open_contract("acme")
            upload(acme, "x", A)
            upload(acme, "y", B)
            path = server.stored_copy(A)
            take_place(path, shutil.move(path, elsewhere))
            assert download_fails(acme, "x")
            assert declare(acme, "y2", B) == UPLOAD

            server.stop()
            server.start()
            assert send(acme, io.BytesIO(A), "x") == "uploaded" and download(acme, "x") == A
            assert declare(acme, "y2", B)["next"] == "answer"
