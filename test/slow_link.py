#!/usr/bin/env python3
"""client/send.py over slow links. The links and the script's waits are SPEED times as fast as real."""
import io
import os
from concurrent.futures import ThreadPoolExecutor

from support.link import SlowLink
from support.server import Server
import send

KIB, MIB = 1 << 10, 1 << 20
SPEED = int(os.environ.get("SPEED", 10))
send.SILENCE_SECONDS /= SPEED
send.PATIENCE_SECONDS /= SPEED


def link_of(kib_per_second, **options):
    return SlowLink(kib_per_second * KIB * SPEED, **options)


def stores(tester, link, size):
    """Returns whether one run stores a new file of that size."""
    build, name = os.urandom(size), os.urandom(8).hex()
    try:
        with link:
            assert send.send(send.Caller(link.url, tester.token), io.BytesIO(build), name) == "uploaded"
    except OSError:
        return False
    return tester.open("GET", f"/files/{name}/content").read() == build


def steady(tester, size, kib_per_second):
    link = link_of(kib_per_second)
    assert stores(tester, link, size) and link.carried <= size * 1.25, (size, link.carried)


def breaks_late(tester):
    link = link_of(50, drops_after=130 * 50 * KIB, breaks=1)
    assert stores(tester, link, 9 * MIB) and link.breaks == 0


CASES = [(steady, 24 * MIB, 64), (steady, 9 * MIB, 32), (breaks_late,)]

with Server() as server, ThreadPoolExecutor(len(CASES)) as pool:
    _, acme = server.open_contract("acme")
    runs = [(case, pool.submit(case[0], acme, *case[1:])) for case in CASES]
    failures = [(case, run.exception()) for case, run in runs if run.exception()]
    assert not failures, failures
