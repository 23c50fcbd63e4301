#!/usr/bin/env python3
"""Stores a file, and skips the transfer if the server allows it.

A large file goes in pieces. If that's interrupted, run this again to carry on.

Usage: TOKEN=... client/send.py URL FILE [NAME]
"""
import copy
import hashlib
import io
import json
import os
import socket
import sys
import time
from contextlib import suppress
from http.client import HTTPException
from urllib.error import HTTPError
from urllib.parse import quote
from urllib.request import HTTPHandler, HTTPSHandler, Request, build_opener

PIECE_BYTES = 8 << 20
SILENCE_SECONDS = 20
PATIENCE_SECONDS = 120
SLOWEST_BYTES_PER_SECOND = 32 << 10

# How many breaks of one piece may each begin those two minutes afresh.
MOST_BREAKS = 3

# The server says nothing while it checks a finished file, which is taken to go at least this fast.
CHECKED_BYTES_PER_SECOND = 16 << 20


class Piece(io.BytesIO):
    """`timings` has the seconds that the file's pieces have taken to leave this program."""

    def __init__(self, contents, timings):
        super().__init__(contents)
        self.timings, self.began = timings, time.monotonic()

    def seconds_to_drain(self):
        """Call this once it has left. Up to seven eighths may still be in a tunnel's buffers."""
        self.timings.append(time.monotonic() - self.began)
        return min(7 * max(self.timings), self.tell() / SLOWEST_BYTES_PER_SECOND)


class ForSlowLinks:
    """Changes one of urllib's handlers, so that it doesn't take a slow link for a silent one."""

    def do_open(self, usual_connection, request, **options):
        class Connection(usual_connection):
            def connect(self):
                super().connect()

                # Otherwise the system takes megabytes at once, and then nothing for minutes.
                with suppress(AttributeError, OSError):
                    self.sock.setsockopt(socket.IPPROTO_TCP, socket.TCP_NOTSENT_LOWAT, 128 << 10)

            def getresponse(self):
                if isinstance(request.data, Piece):
                    self.sock.settimeout(self.timeout + request.data.seconds_to_drain())
                return super().getresponse()

        return super().do_open(Connection, request, **options)


class Http(ForSlowLinks, HTTPHandler):
    pass


class Https(ForSlowLinks, HTTPSHandler):
    pass


urlopen = build_opener(Http, Https).open


class Caller:
    def __init__(self, url, token):
        self.url, self.token, self.timeout = url, token, None

    def open(self, method, path, body=None, headers=None):
        headers = {"Authorization": f"Bearer {self.token}", **(headers or {})}
        return urlopen(Request(self.url + path, body, headers, method=method), timeout=self.timeout)

    def post(self, path, value):
        body = json.dumps(value).encode()
        return json.load(self.open("POST", path, body, {"Content-Type": "application/json"}))


class Retries:
    """Tries a step again after a broken or silent connection, until it stops making progress."""

    def __init__(self, tester):
        self.tester = copy.copy(tester)

    def note_progress(self, extra_seconds=0):
        self.patience, self.breaks = PATIENCE_SECONDS + extra_seconds, 0
        self.tester.timeout = SILENCE_SECONDS

    def note_failure(self, began, ended):
        """A try that fails at once is part of the last break, and doesn't put off the deadline."""
        if self.breaks == 0 or (ended - began > SILENCE_SECONDS and self.breaks < MOST_BREAKS):
            self.breaks += 1
            self.deadline = ended + self.patience

    def run(self, step):
        self.note_progress()
        while True:
            began = time.monotonic()
            try:
                return step(self.tester)
            except (OSError, HTTPException, json.JSONDecodeError) as failure:
                silence = self.tester.timeout if is_silence(failure) else 0
                self.note_failure(began, time.monotonic() - silence)
                seconds_left = self.deadline - time.monotonic()
                if is_refusal(failure) or seconds_left <= 0:
                    raise

                # What seemed to be silence may have been a slow reply, so wait longer next time.
                longer = min(self.tester.timeout + silence, seconds_left + 1)
                self.tester.timeout = max(longer, SILENCE_SECONDS)
                time.sleep(1)


def is_silence(failure):
    return isinstance(getattr(failure, "reason", failure), socket.timeout)


def is_refusal(failure):
    """The statuses that are left out are how a server or a proxy reports a broken connection."""
    return isinstance(failure, HTTPError) and failure.code not in (408, 502, 503, 504)


def checksum(stream):
    digest = hashlib.sha256()
    while chunk := stream.read(1 << 20):
        digest.update(chunk)
    return digest.hexdigest()


def answer_to(challenge, file):
    digest = hashlib.sha256(challenge["id"].encode())
    for asked in challenge["ranges"]:
        file.seek(asked["offset"])
        digest.update(file.read(asked["length"]))
    return {"sha256": digest.hexdigest()}


def submit_answer(tester, challenge, file):
    """Returns whether the client now has the file."""
    try:
        tester.post(f"/challenges/{challenge['id']}/answer", answer_to(challenge, file))
    except HTTPError as refusal:
        if refusal.code in (403, 404, 409):
            return False
        raise
    return True


def try_skipping(tester, file, declared):
    """Stores the file without sending it. Returns False if it has to be uploaded."""
    step = tester.post("/challenges", declared)
    return step["next"] == "answer" and submit_answer(tester, step, file)


def look_up(tester, path):
    try:
        return json.load(tester.open("GET", path))
    except HTTPError as refusal:
        if refusal.code == 404:
            return None
        raise


def require_live_link(tester, file_path):
    """Makes a request that's quick to answer, and so fails only if the link does or it's refused."""
    look_up(tester, file_path)


def try_skipping_with_retries(retries, file, declared, file_path):
    """Returns False too if the link is alive, but the server is too slow to make a challenge."""
    try:
        return retries.run(lambda tester: try_skipping(tester, file, declared))
    except OSError as failure:
        if not is_silence(failure):
            raise
    retries.note_progress()
    require_live_link(retries.tester, file_path)
    return False


def put(tester, path, stream, size):
    """The body is a stream, or a timeout would be for all of it and not for each silence."""
    headers = {"Content-Length": str(size), "Content-Type": "application/octet-stream"}
    return tester.open("PUT", path, stream, headers)


def add_piece(tester, file, path, offset, timings):
    """Returns the count of bytes received."""
    file.seek(offset)
    piece = file.read(PIECE_BYTES)
    try:
        reply = put(tester, f"{path}?offset={offset}", Piece(piece, timings), len(piece))
    except HTTPError as refusal:
        if refusal.code != 409:
            raise
        reply = tester.open("GET", path)  # An earlier try or a colleague got there first.
    return json.load(reply)["received"]


def begin(tester, declared):
    """Returns None if the client has too many unfinished uploads."""
    try:
        return tester.post("/uploads", declared)
    except HTTPError as refusal:
        body = io.BytesIO(refusal.read())
        if refusal.code == 429 and b'"too_many_uploads"' in body.getvalue():
            return None

        # A refusal's body can be read only once, and it's still to be printed, so this has a copy.
        raise HTTPError(refusal.url, refusal.code, refusal.reason, refusal.headers, body)


def try_sending_in_pieces(retries, file, declared, file_path):
    """Returns False if the upload can't begin, so that the file has to go whole."""
    earlier = retries.run(lambda tester: look_up(tester, file_path))
    upload = retries.run(lambda tester: begin(tester, declared))
    if upload is None:
        return False
    path, size, received = f"/uploads/{upload['id']}", upload["size"], None
    timings = []

    def advance_to(count):
        nonlocal received
        if count != received:
            received = count
            retries.note_progress(size / CHECKED_BYTES_PER_SECOND if received == size else 0)

    def carry_on(tester):
        advance_to(json.load(tester.open("GET", path))["received"])
        while received < size:
            advance_to(add_piece(tester, file, path, received, timings))
        json.load(tester.open("POST", f"{path}/finish"))

    try:
        retries.run(carry_on)
    except HTTPError as refusal:
        if refusal.code != 404:
            raise

        # A finish whose reply was lost has ended the upload, but so has a drop or an expiry. A file
        # that was there before proves nothing, since it may be the damaged one that this replaces.
        saved = retries.run(lambda tester: look_up(tester, file_path))
        if saved in (None, earlier) or saved["sha256"] != declared["sha256"]:
            raise
    return True


def send(tester, file, name):
    """Returns "skipped" or "uploaded"."""
    size = file.seek(0, os.SEEK_END)
    file.seek(0)
    declared = {"name": name, "sha256": checksum(file), "size": size}
    file_path = f"/files/{quote(name, safe='')}"

    # A file that goes whole gets one try, so that waits as long as the slowest link could need.
    tester = copy.copy(tester)
    seconds_to_drain = min(size, PIECE_BYTES) / SLOWEST_BYTES_PER_SECOND
    tester.timeout = PATIENCE_SECONDS + seconds_to_drain + size / CHECKED_BYTES_PER_SECOND
    if size > PIECE_BYTES:
        retries = Retries(tester)
        if try_skipping_with_retries(retries, file, declared, file_path):
            return "skipped"
        if try_sending_in_pieces(retries, file, declared, file_path):
            return "uploaded"
    elif try_skipping(tester, file, declared):
        return "skipped"

    file.seek(0)
    put(tester, file_path, file, size).close()
    return "uploaded"


def main(url, path, name=None):
    with open(path, "rb") as file:
        print(send(Caller(url, os.environ["TOKEN"]), file, name or os.path.basename(path)))


if __name__ == "__main__":
    if len(sys.argv) not in (3, 4) or "TOKEN" not in os.environ:
        sys.exit(__doc__)
    try:
        main(*sys.argv[1:])
    except HTTPError as refusal:
        sys.exit(f"{refusal.code} {refusal.read().decode()}")
    except (OSError, HTTPException) as failure:
        sys.exit(str(failure))
