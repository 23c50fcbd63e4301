#!/usr/bin/env python3
"""Starts the built server with no store, with an older one, and after a crash."""
import json
import os
import shutil
import subprocess
import tempfile
import time
from pathlib import Path

from support.calls import download, put_part, upload
from support.server import Server

A, B = os.urandom(4 << 20), os.urandom(4 << 20)


def store_in(folder):
    return [path for path in Path(folder).iterdir() if path.is_file()]


def everything_in(folder):
    paths = [Path(folder), *Path(folder).rglob("*")]
    return {path: (path.stat().st_mtime_ns, path.is_file() and path.read_bytes()) for path in paths}


def set_aside(server):
    return [path.read_bytes() for path in Path(server.data.name).glob("set-aside/*")]


with Server(delay=0) as server, tempfile.TemporaryDirectory() as elsewhere:
    _, acme = server.open_contract("acme")
    upload(acme, "a.exe", A)
    server.stop()
    for path in store_in(server.data.name):
        shutil.move(path, elsewhere)

    before = everything_in(server.data.name)
    for settings in [{}, {}, {"DATA_THERE": "1"}]:
        ended = subprocess.run(
            [os.environ["PROGRAM"]],
            env={**server.environment(), **settings},
            capture_output=True,
            timeout=10,
        )
        assert ended.returncode > 0 and b"the store is missing" in ended.stderr, ended
        assert everything_in(server.data.name) == before

    for path in store_in(elsewhere):
        shutil.move(path, server.data.name)
    server.start()
    assert download(acme, "a.exe") == A

with Server(delay=0) as server, tempfile.TemporaryDirectory() as backup:
    _, acme = server.open_contract("acme")
    upload(acme, "a.exe", A)
    server.stop()
    for path in store_in(server.data.name):
        shutil.copy(path, backup)
    server.start()
    upload(acme, "b.exe", B)
    server.stop()
    for path in store_in(server.data.name):
        path.unlink()
    for path in store_in(backup):
        shutil.move(path, server.data.name)

    for _ in range(2):
        server.start()
        assert [item["name"] for item in json.load(acme.open("GET", "/files"))["items"]] == ["a.exe"]
        usage = json.load(acme.open("GET", "/usage"))
        assert (usage["files"], usage["bytes"]) == (1, 4_194_304)
        assert set_aside(server) == [B]
        server.stop()

with Server(delay=0) as server:
    _, acme = server.open_contract("acme")
    cut_off = put_part(acme, "/files/a.exe", A, 3 << 20)
    deadline = time.monotonic() + 30
    while sum(path.stat().st_size for path in server.stored_files()) < 2 << 20:
        assert time.monotonic() < deadline, "the upload never reached the disk"
        time.sleep(0.1)

    server.kill()
    server.start()
    assert server.stored_files() == [] and set_aside(server) == []

# Equal uploads take up the disk once, each can be set aside and moved back, and nothing stays of
# them when their contracts end, even if a crash has left a link half made.
with Server(delay=0) as server, tempfile.TemporaryDirectory() as older:
    data = Path(server.data.name)

    def swap_stores():
        server.stop()
        with tempfile.TemporaryDirectory() as spare:
            for source, target in [(data, spare), (older, data), (spare, older)]:
                for path in store_in(source):
                    shutil.move(path, target)
        for path in data.glob("set-aside/*"):
            shutil.move(path, data / "files")
        server.start()

    (acme_id, acme), (bolt_id, bolt) = server.open_contract("acme"), server.open_contract("bolt")
    upload(acme, "a", A)
    server.stop()
    for path in store_in(data):
        shutil.copy(path, older)
    server.start()
    upload(bolt, "b", A)
    server.wait_for_stored_files(1)

    swap_stores()
    acme.open("DELETE", "/files/a").close()
    server.wait_for_stored_files(0)
    swap_stores()
    assert download(bolt, "b") == A

    server.kill()
    (stored,) = server.stored_files()
    os.link(stored, f"{stored}.link")
    server.start()
    for client in [acme_id, bolt_id]:
        server.end_contract(client)
    server.wait_for_stored_files(0)
    assert set_aside(server) == []
