#!/usr/bin/env python3
"""client/send.py outlasts two silences of a minute each, and gives up on one that doesn't end.

It takes five minutes. Usage: PROGRAM=tmp/main PORT=8099 slow/dead_link.py
"""
import io
import os
import sys
import time
from pathlib import Path

sys.path.insert(0, str(Path(__file__).resolve().parents[1] / "test"))
from support.link import Link
from support.server import Server
from send import Caller, send

first_tried = {}


def fate(line):
    if "offset=" not in line:
        return None
    offset = int(line.split("offset=")[1].split()[0]) >> 20
    waited = time.monotonic() - first_tried.setdefault(offset, time.monotonic())
    return "hold request" if waited < 60 or offset == 16 else None


with Server() as server, Link(fate) as link:
    _, acme = server.open_contract("acme")
    try:
        send(Caller(link.url, acme.token), io.BytesIO(os.urandom(17 << 20)), "a.exe")
    except OSError:
        print(f"gave up after {time.monotonic() - first_tried[16]:.0f} s without progress")
    assert 119 < time.monotonic() - first_tried[16] < 130
