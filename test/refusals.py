#!/usr/bin/env python3
"""What the command client/send.py prints and does when a proxy or the server refuses a request."""
import json
import os
import tempfile
from pathlib import Path

from support.calls import download, run_script
from support.link import Link, once
from support.server import Server

MIB = 1 << 20
UPLOADED = (0, "uploaded\n", "")


def write_installer(folder, size):
    path = Path(folder, "setup.exe")
    path.write_bytes(os.urandom(size))
    return path


def stopped_with(status, ended):
    exit_code, printed, complaint = ended
    return (exit_code, printed) == (1, "") and complaint.startswith(f"{status} ")


# Some statuses are how a proxy reports a break, so a piece is sent again. A whole file never is.
for status in [408, 502, 503, 504, 500]:
    for size in [9 * MIB, MIB]:
        with Server() as server, tempfile.TemporaryDirectory() as folder:
            _, acme = server.open_contract("acme")
            installer = write_installer(folder, size)
            with Link(once("PUT ", status)) as link:
                ended = run_script(acme, link.url, installer)
            if size == 9 * MIB and status != 500:
                assert ended == UPLOADED and link.offsets() == [0, 0, 8_388_608], (status, ended)
                assert download(acme, "setup.exe") == installer.read_bytes()
            else:
                assert stopped_with(status, ended), (status, size, ended)
                assert sum(line.startswith("PUT ") for line in link.requests) == 1

# A colleague drops the upload just before its second piece, so the next run starts over.
with Server() as server, tempfile.TemporaryDirectory() as folder:
    _, acme = server.open_contract("acme")
    installer = write_installer(folder, 9 * MIB)

    def drop_before_second_piece(line):
        if "?offset=8388608" in line:
            acme.open("DELETE", line.split()[1].split("?")[0]).close()

    with Link(drop_before_second_piece) as link:
        assert stopped_with(404, run_script(acme, link.url, installer))
    assert json.load(acme.open("GET", "/files"))["items"] == []

    with Link() as link:
        assert run_script(acme, link.url, installer) == UPLOADED
    assert link.offsets() == [0, 8_388_608]
    assert download(acme, "setup.exe") == installer.read_bytes()
