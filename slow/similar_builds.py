#!/usr/bin/env python3
"""Declares a file among builds that differ from it only in padding.

It takes ten minutes, and needs 35 GB of temporary space.
Usage: PROGRAM=tmp/main PORT=8099 slow/similar_builds.py
"""
import io
import os
import random
import sys
import time
from pathlib import Path

sys.path.insert(0, str(Path(__file__).resolve().parents[1] / "test"))
from support.calls import declaration
from support.server import Server
from send import checksum, put, send, submit_answer

KIB, MIB, GIB = 1 << 10, 1 << 20, 1 << 30
CONTENT = os.urandom(16 * MIB)


class Build(io.RawIOBase):
    """Each 64 KiB has 60 KiB that the builds share, and then 4 KiB of this build's own pattern."""

    def __init__(self, size, number):
        self.size, self.at = size, 0
        self.fill = bytes([number]) * 4096 if number < 256 else number.to_bytes(4, "big") * 1024

    def seek(self, offset, whence=os.SEEK_SET):
        self.at = offset + (self.size if whence == os.SEEK_END else 0)
        return self.at

    def read(self, count):
        end = min(self.at + count, self.size)
        parts = [self.part(index) for index in range(self.at >> 16, (end + 65_535) >> 16)]
        wanted = b"".join(parts)[self.at % 65_536 :][: end - self.at]
        self.at = end
        return wanted

    def part(self, index):
        start = index * 61_441 % (15 * MIB)
        return CONTENT[start : start + 60 * KIB] + self.fill


def check(size, steps):
    """Each step has a count of builds, and the next step that a declaration should then get."""
    with Server(delay=3600) as server:
        _, acme = server.open_contract("acme")
        declared, stored = declaration("again", sha256=checksum(Build(size, 0)), size=size), 0
        for count, expected in steps:
            for number in range(stored, count):
                put(acme, f"/files/{number}", Build(size, number), size).close()
            stored = count

            rivals = range(1, count) if count <= 10 else random.sample(range(1, count), 2)
            for rival in [0, *rivals]:
                began = time.monotonic()
                step = acme.post("/challenges", declared)
                print(f"{count} of {size} bytes: {step['next']}, {time.monotonic() - began:.1f} s")
                assert step["next"] == expected
                if step["next"] == "answer":
                    assert submit_answer(acme, step, Build(size, rival)) == (rival == 0)

        send(acme, Build(size, 0), "sent")
        assert checksum(acme.open("GET", "/files/sent/content")) == declared["sha256"]


check(256 * KIB, [(9_990, "answer")])
check(256 * MIB, [(10, "answer"), (49, "answer"), (50, "upload"), (96, "upload")])
check(8 * GIB, [(2, "answer"), (3, "upload")])
