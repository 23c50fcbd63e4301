#!/usr/bin/env python3
"""Starts the built server with no store, with an older one, and after a crash."""
import json
import os
import subprocess
import time

from support.calls import download, put_part, upload
from support.server import Server

A, B = os.urandom(4 << 20), os.urandom(4 << 20)


def everything_in(folder):
    paths = [folder, *folder.rglob("*")]
    return {path: (path.stat().st_mtime_ns, path.is_file() and path.read_bytes()) for path in paths}


with Server(delay=0) as server:
    _, acme = server.open_contract("acme")
    upload(acme, "a.exe", A)
    server.stop()
    store = server.replace_store({})

    before = everything_in(server.data)
    for settings in [{}, {}, {"DATA_THERE": "1"}]:
        ended = subprocess.run(
            [os.environ["PROGRAM"]],
            env={**server.environment(), **settings},
            capture_output=True,
            timeout=10,
        )
        assert ended.returncode > 0 and b"the store is missing" in ended.stderr, ended
        assert everything_in(server.data) == before

    server.replace_store(store)
    server.start()
    assert download(acme, "a.exe") == A

with Server(delay=0) as server:
    _, acme = server.open_contract("acme")
    upload(acme, "a.exe", A)
    older = server.copy_store()
    upload(acme, "b.exe", B)
    server.stop()
    server.replace_store(older)

    for _ in range(2):
        server.start()
        assert [item["name"] for item in json.load(acme.open("GET", "/files"))["items"]] == ["a.exe"]
        usage = json.load(acme.open("GET", "/usage"))
        assert (usage["files"], usage["bytes"]) == (1, 4_194_304)
        assert server.set_aside() == [B]
        server.stop()

with Server(delay=0) as server:
    _, acme = server.open_contract("acme")
    cut_off = put_part(acme, "/files/a.exe", A, 3 << 20)
    deadline = time.monotonic() + 30
    while sum(path.stat().st_size for path in server.stored_files()) < 2 << 20:
        assert time.monotonic() < deadline, "the upload never reached the disk"
        time.sleep(0.1)

    server.kill()
    server.start()
    assert server.stored_files() == [] and server.set_aside() == []

# Equal uploads take up the disk once, each can be set aside and moved back, and nothing stays of
# them when their contracts end, even if a crash has left a link half made.
with Server(delay=0) as server:
    (acme_id, acme), (bolt_id, bolt) = server.open_contract("acme"), server.open_contract("bolt")
    upload(acme, "a", A)
    older = server.copy_store()
    upload(bolt, "b", A)
    server.wait_for_stored_files(1)

    newer = server.restart_with(older)
    acme.open("DELETE", "/files/a").close()
    server.wait_for_stored_files(0)
    server.restart_with(newer)
    assert download(bolt, "b") == A

    server.kill()
    (stored,) = server.stored_files()
    os.link(stored, f"{stored}.link")
    server.start()
    for client in [acme_id, bolt_id]:
        server.end_contract(client)
    server.wait_for_stored_files(0)
    assert server.set_aside() == []
