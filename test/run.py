#!/usr/bin/env python3
"""Takes one installer through its whole life on the built server. MIB sets its size."""
import os
import tempfile
import time

from support.server import Server
from send import checksum, put, send


def timed(step, work):
    began = time.monotonic()
    result = work()
    print(f"{step}: {time.monotonic() - began:.1f} s", flush=True)
    return result


with Server() as server, tempfile.TemporaryFile() as installer:
    for _ in range(int(os.environ.get("MIB", 128))):
        installer.write(os.urandom(768 << 10) + bytes(256 << 10))
    installer.seek(0)
    expected = checksum(installer)

    def has_installer(tester, name):
        return checksum(tester.open("GET", f"/files/{name}/content")) == expected

    acme_id, acme = server.open_contract("acme")
    bolt_id, bolt = server.open_contract("bolt")
    size = installer.tell()
    installer.seek(0)
    assert timed("upload", lambda: put(acme, "/files/setup.exe", installer, size)).status == 201
    assert timed("upload in pieces", lambda: send(bolt, installer, "setup.exe")) == "uploaded"

    # This download is under way while the upload comes to be shared.
    download = bolt.open("GET", "/files/setup.exe/content")
    timed("share", lambda: server.wait_for_stored_files(1))
    assert timed("download", lambda: checksum(download)) == expected

    def get_range(first):
        asked = {"Range": f"bytes={first}-{first + 999}"}
        return bolt.open("GET", "/files/setup.exe/content", headers=asked).read()

    for first in [0, size // 2 - 500, size - 1000]:
        installer.seek(first)
        assert timed(f"1,000 bytes from {first}", lambda: get_range(first)) == installer.read(1000)

    installer.seek(1)
    rest = bolt.open("GET", "/files/setup.exe/content", headers={"Range": "bytes=1-"})
    assert timed("all but a byte", lambda: checksum(rest)) == checksum(installer)

    assert timed("skip", lambda: send(bolt, installer, "again.exe")) == "skipped"
    server.kill()
    server.start()
    server.end_contract(acme_id)
    assert has_installer(bolt, "again.exe")

    server.end_contract(bolt_id)
    server.wait_for_stored_files(0)
    server.stop()
