#!/usr/bin/env python3
"""When a skip is refused, client/send.py uploads the file instead."""
import io
import os

from support.server import Server
from send import Caller, send

INSTALLER = os.urandom(10_000)


class Interrupted(Caller):
    """A tester to whom something happens between a challenge and its answer."""

    def __init__(self, tester, mishap):
        super().__init__(tester.url, tester.token)
        self.mishap = mishap

    def post(self, path, value):
        return super().post(path, self.mishap(path, value) if path.endswith("/answer") else value)


with Server() as server:
    _, tester = server.open_contract("acme")

    def file_goes(_path, answer):
        tester.open("DELETE", "/files/setup.exe").close()
        return answer

    for mishap in [file_goes]:
        tester.open("PUT", "/files/setup.exe", INSTALLER).close()
        assert send(Interrupted(tester, mishap), io.BytesIO(INSTALLER), "again.exe") == "uploaded"
        assert tester.open("GET", "/files/again.exe/content").read() == INSTALLER
        tester.open("DELETE", "/files/again.exe").close()
