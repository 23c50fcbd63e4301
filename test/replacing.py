#!/usr/bin/env python3
"""One tester keeps replacing a file while three download it, on all of the machine's cores."""
import io
import os
import random
import time
from concurrent.futures import ThreadPoolExecutor
from http.client import IncompleteRead

from support.calls import upload
from support.server import Server
from send import send

A, B = os.urandom(1 << 20), os.urandom(1 << 20)

with Server(delay=3) as server, ThreadPoolExecutor(3) as pool:
    _, acme = server.open_contract("acme")
    upload(acme, "a", A)
    upload(acme, "b", B)  # So B is skipped, and A is uploaded.
    deadline = time.monotonic() + 20

    def keep_downloading():
        """Asks for the whole file, or a range that begins shortly before a block's end."""
        finished = 0
        while time.monotonic() < deadline:
            first = random.choice([0, (random.randint(1, 4) << 18) - random.randint(1, 100_000)])
            headers = {"Range": f"bytes={first}-"} if first else {}
            try:
                reply = acme.open("GET", "/files/a/content", headers=headers)
                assert reply.read() in (A[first:], B[first:])
                finished += 1
            except (IncompleteRead, ConnectionResetError):
                pass  # It may break off, but any refusal fails the script.
        return finished

    downloaders = [pool.submit(keep_downloading) for _ in range(3)]
    while time.monotonic() < deadline:
        for contents in [B, A]:
            send(acme, io.BytesIO(contents), "a")
    assert all(downloader.result() > 0 for downloader in downloaders)
