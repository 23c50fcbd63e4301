#!/usr/bin/env python3
"""When a skip is refused, client/send.py uploads the file instead."""
import io
import os

from support.calls import download, upload
from support.server import Server
from send import Caller, send

INSTALLER = os.urandom(10_000)


class Interrupted(Caller):
    """A tester to whom something happens between a challenge and its answer."""

    def __init__(self, tester, mishap):
        super().__init__(tester.url, tester.token)
        self.mishap = mishap

    def post(self, path, value, timeout=None):
        sent = self.mishap(path, value) if path.endswith("/answer") else value
        return super().post(path, sent, timeout)


with Server() as server:
    _, tester = server.open_contract("acme")

    def file_goes(_path, answer):
        tester.open("DELETE", "/files/setup.exe").close()
        return answer

    def challenge_goes(path, answer):
        tester.post(path, answer)
        return answer

    # A damaged copy on the server has this effect.
    def answer_differs(_path, _answer):
        return {"sha256": "0" * 64}

    for mishap in [answer_differs, challenge_goes, file_goes]:
        upload(tester, "setup.exe", INSTALLER)
        assert send(Interrupted(tester, mishap), io.BytesIO(INSTALLER), "again.exe") == "uploaded"
        assert download(tester, "again.exe") == INSTALLER
        tester.open("DELETE", "/files/again.exe").close()
