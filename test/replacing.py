#!/usr/bin/env python3
"""One tester keeps replacing a file while three download it, on all of the machine's cores."""
import os
import time
from concurrent.futures import ThreadPoolExecutor
from http.client import IncompleteRead

from support.server import Server

A, B = os.urandom(1 << 20), os.urandom(1 << 20)

with Server(delay=3) as server, ThreadPoolExecutor(3) as pool:
    _, acme = server.open_contract("acme")
    acme.open("PUT", "/files/a", A).close()
    deadline = time.monotonic() + 20

    def keep_downloading():
        finished = 0
        while time.monotonic() < deadline:
            try:
                assert acme.open("GET", "/files/a/content").read() in (A, B)
                finished += 1
            except (IncompleteRead, ConnectionResetError):
                pass  # It may break off, but any refusal fails the script.
        return finished

    downloaders = [pool.submit(keep_downloading) for _ in range(3)]
    while time.monotonic() < deadline:
        for contents in [B, A]:
            acme.open("PUT", "/files/a", contents).close()
    assert all(downloader.result() > 0 for downloader in downloaders)
