#!/usr/bin/env python3
"""Fills a client with 10,000 similar files, skips an upload among them, and ends the contract.

Usage: PROGRAM=tmp/main PORT=8099 slow/most_files.py
"""
import io
import os
import sys
import time
from concurrent.futures import ThreadPoolExecutor
from pathlib import Path

sys.path.insert(0, str(Path(__file__).resolve().parents[1] / "test"))
from support.server import Server
from send import send

BUILD = os.urandom(512 << 10)

with Server() as server:
    client, tester = server.open_contract("acme")

    def upload_variant(number):
        variant = bytearray(BUILD)
        variant[number * 52] ^= 1
        tester.open("PUT", f"/files/{number}", variant).close()

    assert send(tester, io.BytesIO(BUILD), "build") == "uploaded"
    with ThreadPoolExecutor(8) as pool:
        list(pool.map(upload_variant, range(9_998)))

    began = time.monotonic()
    assert send(tester, io.BytesIO(BUILD), "again") == "skipped"
    skipped = time.monotonic()
    server.end_contract(client)
    print(f"skip: {skipped - began:.1f} s, end the contract: {time.monotonic() - skipped:.1f} s")
    server.wait_for_stored_files(0)
