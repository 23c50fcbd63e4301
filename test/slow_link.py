#!/usr/bin/env python3
"""client/send.py over slow links. They and the script's waits run at SPEED times the real speed."""
import io
import os
import time
from concurrent.futures import ThreadPoolExecutor

from support.link import SlowLink
from support.server import Server
import send

KIB, MIB = 1 << 10, 1 << 20
SPEED = int(os.environ.get("SPEED", 10))
send.SILENCE_SECONDS /= SPEED
send.PATIENCE_SECONDS /= SPEED
send.SLOWEST_BYTES_PER_SECOND *= SPEED


def link_of(kib_per_second, **options):
    return SlowLink(kib_per_second * KIB * SPEED, **options)


def stores(tester, link, size):
    """Returns whether one run stores a new file of that size."""
    build, name = os.urandom(size), os.urandom(8).hex()
    try:
        with link:
            caller = send.Caller(link.url, tester.token)
            assert send.send(caller, io.BytesIO(build), name) == "uploaded"
    except OSError:
        return False
    return tester.open("GET", f"/files/{name}/content").read() == build


def seconds_since(moment):
    return (time.monotonic() - moment) * SPEED


def steady(tester, size, kib_per_second, buffered=0):
    link = link_of(kib_per_second, buffered=buffered)
    assert stores(tester, link, size) and link.carried <= size * 1.25, link.carried


def breaks(tester, after_seconds, times, down_seconds):
    """The last break keeps the link down for a while."""

    def fate(_):
        is_down = link.breaks == 0 and seconds_since(link.broken_at) < down_seconds
        return "lose request" if is_down else None

    link = link_of(50, drops_after=after_seconds * 50 * KIB, breaks=times, fate=fate)
    is_stored = stores(tester, link, 9 * MIB)
    assert link.breaks == 0 and is_stored == (down_seconds < 120)
    assert is_stored or 120 < seconds_since(link.broken_at) < 150


def passes_no_piece(tester, size, faults):
    began = time.monotonic()
    assert not stores(tester, link_of(50, **faults), size)
    assert 120 < seconds_since(began) < 450


CASES = [
    (steady, 24 * MIB, 64),
    *[
        (steady, size, kib_per_second, buffered)
        for size in [8 * MIB, 9 * MIB]
        for kib_per_second in [32, 100, 300]
        for buffered in [0, 2 * MIB, 6 * MIB]
    ],
    *[
        (breaks, after_seconds, times, down_seconds)
        for after_seconds, times in [(5, 1), (130, 1), (30, 3)]
        for down_seconds in [0, 110, float("inf")]
    ],
    (breaks, 130, 2, 0),
    *[(passes_no_piece, 9 * MIB, {"drops_after": seconds * 50 * KIB}) for seconds in [5, 60]],
    *[(passes_no_piece, size, {"fate": lambda _: "hold request"}) for size in [MIB, 9 * MIB]],
]

with Server() as server, ThreadPoolExecutor(len(CASES)) as pool:
    _, acme = server.open_contract("acme")
    runs = {f"{check.__name__}{terms}": pool.submit(check, acme, *terms) for check, *terms in CASES}
    failures = {case: run.exception() for case, run in runs.items() if run.exception()}
    assert not failures, failures
