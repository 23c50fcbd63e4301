#!/usr/bin/env python3
"""Stores a file, and skips the transfer if the server allows it.

Usage: TOKEN=... client/send.py URL FILE [NAME]
"""
import hashlib
import json
import os
import sys
from urllib.error import HTTPError
from urllib.parse import quote
from urllib.request import Request, urlopen


class Caller:
    def __init__(self, url, token):
        self.url, self.token = url, token

    def open(self, method, path, body=None, headers=None):
        headers = {"Authorization": f"Bearer {self.token}", **(headers or {})}
        return urlopen(Request(self.url + path, body, headers, method=method))

    def post(self, path, value):
        body = json.dumps(value).encode()
        return json.load(self.open("POST", path, body, {"Content-Type": "application/json"}))


def checksum(stream):
    digest = hashlib.sha256()
    while chunk := stream.read(1 << 20):
        digest.update(chunk)
    return digest.hexdigest()


def answer_to(challenge, file):
    digest = hashlib.sha256(challenge["id"].encode())
    for asked in challenge["ranges"]:
        file.seek(asked["offset"])
        digest.update(file.read(asked["length"]))
    return {"sha256": digest.hexdigest()}


def is_granted(tester, challenge, file):
    try:
        tester.post(f"/challenges/{challenge['id']}/answer", answer_to(challenge, file))
    except HTTPError as refusal:
        if refusal.code in (403, 404, 409):
            return False
        raise
    return True


def send(tester, file, name):
    """Returns "skipped" or "uploaded"."""
    size = file.seek(0, os.SEEK_END)
    file.seek(0)
    step = tester.post("/challenges", {"name": name, "sha256": checksum(file), "size": size})
    if step["next"] == "answer" and is_granted(tester, step, file):
        return "skipped"

    file.seek(0)
    headers = {"Content-Length": str(size), "Content-Type": "application/octet-stream"}
    tester.open("PUT", f"/files/{quote(name, safe='')}", file, headers).close()
    return "uploaded"


def main(url, path, name=None):
    with open(path, "rb") as file:
        print(send(Caller(url, os.environ["TOKEN"]), file, name or os.path.basename(path)))


if __name__ == "__main__":
    if len(sys.argv) not in (3, 4) or "TOKEN" not in os.environ:
        sys.exit(__doc__)
    try:
        main(*sys.argv[1:])
    except HTTPError as refusal:
        sys.exit(f"{refusal.code} {refusal.read().decode()}")
    except OSError as failure:
        sys.exit(str(failure))
