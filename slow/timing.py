#!/usr/bin/env python3
"""Bolt tries to tell by the clock whether Acme has a file, on a server that's otherwise idle.

Bolt times its own calls straight after uploading the file, and straight after deleting it. This
fails if either gives the secret away. It also reports what Bolt learns by timing calls all through
the housekeeping in between, which README.md says isn't hidden. It takes ten minutes.

Usage: PROGRAM=tmp/main PORT=8099 slow/timing.py
"""
import os
import random
import statistics
import sys
import time
from pathlib import Path

sys.path.insert(0, str(Path(__file__).resolve().parents[1] / "test"))
from support.server import Server

TRIES = 60
MOST_BY_CHANCE = 45  # The best threshold beats this by luck in fewer than 1 of 1,000 runs.
DELAY = 1
BODY = os.urandom(64 << 20)


def watch(tester, seconds):
    """Calls for that long, and returns the milliseconds that the 20 slowest calls took in all."""
    deadline = time.monotonic() + seconds
    times = []
    while (began := time.monotonic()) < deadline:
        tester.open("GET", "/usage").read()
        times.append((time.monotonic() - began) * 1000)
    return sum(sorted(times)[-20:])


def try_once(is_held):
    with Server(delay=DELAY) as server:
        _, acme = server.open_contract("acme")
        _, bolt = server.open_contract("bolt")
        acme.open("PUT", "/files/a", (b"a" if is_held else b"b") + BODY).close()
        time.sleep(2 * DELAY + 1)

        bolt.open("PUT", "/files/a", b"a" + BODY).close()
        after_upload = watch(bolt, 0.33)
        during_housekeeping = watch(bolt, 4 * DELAY + 1)
        bolt.open("DELETE", "/files/a").close()
        return after_upload, during_housekeeping, watch(bolt, 0.33)


def report(moment, held, not_held):
    """Returns how many tries the best threshold gets right."""
    scores = [
        sum(ms >= threshold for ms in held) + sum(ms < threshold for ms in not_held)
        for threshold in held + not_held
    ]
    right = max(max(scores), TRIES - min(scores))
    print(
        f"{moment}: {statistics.median(held):.1f} ms if Acme has it, "
        f"{statistics.median(not_held):.1f} ms if not, and {right} of {TRIES} guessed right"
    )
    return right


times = {True: [], False: []}
for is_held in random.sample([True, False] * (TRIES // 2), TRIES):
    times[is_held].append(try_once(is_held))

moments = ["after the upload", "during housekeeping", "after the deletion"]
after_upload, _, after_deletion = map(report, moments, zip(*times[True]), zip(*times[False]))
assert max(after_upload, after_deletion) <= MOST_BY_CHANCE, "the clock gives Acme's file away"
