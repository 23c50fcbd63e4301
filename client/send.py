#!/usr/bin/env python3
"""Stores a file, and skips the transfer if the server allows it.

A large file goes in pieces. If that's interrupted, run this again to carry on.

Usage: TOKEN=... client/send.py URL FILE [NAME]
"""
import hashlib
import io
import json
import os
import socket
import sys
import time
from contextlib import suppress
from http.client import HTTPConnection, HTTPException, HTTPSConnection
from urllib.error import HTTPError
from urllib.parse import quote
from urllib.request import HTTPHandler, HTTPSHandler, Request, build_opener

PIECE_BYTES = 8 << 20

# How long a request waits.
#
# Each request is given a timeout, which is the longest that it may go without a byte moving. For a
# file that goes whole, that's `timeout_for_one_try`. For one in pieces it's `Retries.timeout`, and
# the reply to a piece gets `seconds_to_drain` on top.

SILENCE_SECONDS = 20
PATIENCE_SECONDS = 120
SLOWEST_BYTES_PER_SECOND = 32 << 10

# How many breaks of one piece may each begin those two minutes afresh.
MOST_BREAKS = 3

# The server says nothing while it checks a finished file, which is taken to go at least this fast.
CHECKED_BYTES_PER_SECOND = 16 << 20


def seconds_to_check(size):
    return size / CHECKED_BYTES_PER_SECOND


def seconds_to_drain(size, seconds_to_send=float("inf")):
    """How long a body may still be on its way once it has left this program.

    Up to seven eighths of a piece may then be in a tunnel's buffers. Those bytes go on at the speed
    of the rest, if that has been timed, and at worst at the slowest link's.
    """
    return min(7 * seconds_to_send, min(size, PIECE_BYTES) / SLOWEST_BYTES_PER_SECOND)


def timeout_for_one_try(size):
    """Nothing is tried again, so this is as long as the slowest link could need."""
    return PATIENCE_SECONDS + seconds_to_drain(size) + seconds_to_check(size)


class Retries:
    """Tries a step again after a broken or silent connection, until it stops making progress."""

    def __init__(self):
        self.timeout = SILENCE_SECONDS  # for the step's next request
        self.patience = PATIENCE_SECONDS  # how long to keep trying after a break
        self.breaks = 0  # since the last progress
        self.deadline = None  # when to give up, once there has been a break

    def note_progress(self, extra_seconds=0):
        self.timeout, self.patience = SILENCE_SECONDS, PATIENCE_SECONDS + extra_seconds
        self.breaks, self.deadline = 0, None

    def note_failure(self, began, ended):
        """A try that fails at once is part of the last break, and doesn't put off the deadline."""
        if self.breaks == 0 or (ended - began > SILENCE_SECONDS and self.breaks < MOST_BREAKS):
            self.breaks += 1
            self.deadline = ended + self.patience

    def run(self, step):
        """Returns what `step` does. Each of its requests should wait for `self.timeout`."""
        self.note_progress()
        while True:
            began = time.monotonic()
            try:
                return step()
            except (OSError, HTTPException, json.JSONDecodeError) as failure:
                silence = self.timeout if is_silence(failure) else 0
                self.note_failure(began, time.monotonic() - silence)
                seconds_left = self.deadline - time.monotonic()
                if is_refusal(failure) or seconds_left <= 0:
                    raise

                # What seemed to be silence may have been a slow reply, so wait longer next time.
                self.timeout = max(min(self.timeout + silence, seconds_left + 1), SILENCE_SECONDS)
                time.sleep(1)


def is_silence(failure):
    return isinstance(getattr(failure, "reason", failure), socket.timeout)


def is_refusal(failure):
    """The statuses that are left out are how a server or a proxy reports a broken connection."""
    return isinstance(failure, HTTPError) and failure.code not in (408, 502, 503, 504)


# Making a request.


class Piece(io.BytesIO):
    """`timings` has the seconds that each of the file's pieces has taken to leave this program."""

    def __init__(self, contents, timings):
        super().__init__(contents)
        self.timings = timings


class ForSlowLinks:
    """Changes a connection, so that it doesn't take a slow link for a silent one."""

    def connect(self):
        super().connect()

        # Otherwise the system takes megabytes at once, and then nothing for minutes.
        with suppress(AttributeError, OSError):
            self.sock.setsockopt(socket.IPPROTO_TCP, socket.TCP_NOTSENT_LOWAT, 128 << 10)

    def request(self, method, url, body, headers, **options):
        began = time.monotonic()
        super().request(method, url, body, headers, **options)
        if isinstance(body, Piece):
            body.timings.append(time.monotonic() - began)
            self.sock.settimeout(self.timeout + seconds_to_drain(body.tell(), max(body.timings)))


class HttpConnection(ForSlowLinks, HTTPConnection):
    pass


class HttpsConnection(ForSlowLinks, HTTPSConnection):
    pass


class Http(HTTPHandler):
    def do_open(self, _usual_connection, request, **options):
        return super().do_open(HttpConnection, request, **options)


class Https(HTTPSHandler):
    def do_open(self, _usual_connection, request, **options):
        return super().do_open(HttpsConnection, request, **options)


urlopen = build_opener(Http, Https).open


class Caller:
    def __init__(self, url, token):
        self.url, self.token = url, token

    def open(self, method, path, body=None, headers=None, timeout=None):
        headers = {"Authorization": f"Bearer {self.token}", **(headers or {})}
        return urlopen(Request(self.url + path, body, headers, method=method), timeout=timeout)

    def get(self, path, timeout=None):
        return json.load(self.open("GET", path, timeout=timeout))

    def post(self, path, value, timeout=None):
        body, headers = json.dumps(value).encode(), {"Content-Type": "application/json"}
        return json.load(self.open("POST", path, body, headers, timeout))


def put(tester, path, stream, size, timeout=None):
    """The body is a stream, or the timeout would be for all of it and not for each silence."""
    headers = {"Content-Length": str(size), "Content-Type": "application/octet-stream"}
    return tester.open("PUT", path, stream, headers, timeout)


def look_up(tester, path, timeout):
    try:
        return tester.get(path, timeout)
    except HTTPError as refusal:
        if refusal.code == 404:
            return None
        raise


def require_live_link(tester, file_path):
    """Makes a request that's quick to answer, and so fails only if the link does or it's refused."""
    look_up(tester, file_path, SILENCE_SECONDS)


# Skipping the transfer.


def checksum(stream):
    digest = hashlib.sha256()
    while chunk := stream.read(1 << 20):
        digest.update(chunk)
    return digest.hexdigest()


def answer_to(challenge, file):
    digest = hashlib.sha256(challenge["id"].encode())
    for asked in challenge["ranges"]:
        file.seek(asked["offset"])
        digest.update(file.read(asked["length"]))
    return {"sha256": digest.hexdigest()}


def submit_answer(tester, challenge, file, timeout=None):
    """Returns whether the client now has the file."""
    try:
        tester.post(f"/challenges/{challenge['id']}/answer", answer_to(challenge, file), timeout)
    except HTTPError as refusal:
        if refusal.code in (403, 404, 409):
            return False
        raise
    return True


def try_skipping(tester, file, declared, timeout):
    """Stores the file without sending it. Returns False if it has to be uploaded."""
    step = tester.post("/challenges", declared, timeout)
    return step["next"] == "answer" and submit_answer(tester, step, file, timeout)


def try_skipping_with_retries(tester, file, declared, file_path):
    """Returns False too if the link is alive, but the server is too slow to make a challenge."""
    retries = Retries()
    try:
        return retries.run(lambda: try_skipping(tester, file, declared, retries.timeout))
    except OSError as failure:
        if not is_silence(failure):
            raise
    require_live_link(tester, file_path)
    return False


# Sending the file.


def begin(tester, declared, timeout=None):
    """Returns None if the client has too many unfinished uploads."""
    try:
        return tester.post("/uploads", declared, timeout)
    except HTTPError as refusal:
        body = io.BytesIO(refusal.read())
        if refusal.code == 429 and b'"too_many_uploads"' in body.getvalue():
            return None

        # A refusal's body can be read only once, and it's still to be printed, so this has a copy.
        raise HTTPError(refusal.url, refusal.code, refusal.reason, refusal.headers, body)


def add_piece(tester, file, path, offset, timings, timeout):
    """Returns the count of bytes received."""
    file.seek(offset)
    piece = file.read(PIECE_BYTES)
    try:
        reply = put(tester, f"{path}?offset={offset}", Piece(piece, timings), len(piece), timeout)
    except HTTPError as refusal:
        if refusal.code != 409:
            raise

        # An earlier try or a colleague got there first.
        reply = tester.open("GET", path, timeout=timeout)
    return json.load(reply)["received"]


def try_sending_in_pieces(tester, file, declared, file_path):
    """Returns False if the upload can't begin, so that the file has to go whole."""
    retries = Retries()
    earlier = retries.run(lambda: look_up(tester, file_path, retries.timeout))
    upload = retries.run(lambda: begin(tester, declared, retries.timeout))
    if upload is None:
        return False
    path, size, received = f"/uploads/{upload['id']}", upload["size"], None
    timings = []

    def advance_to(count):
        nonlocal received
        if count != received:
            received = count
            retries.note_progress(seconds_to_check(size) if received == size else 0)

    def carry_on():
        advance_to(tester.get(path, retries.timeout)["received"])
        while received < size:
            advance_to(add_piece(tester, file, path, received, timings, retries.timeout))
        json.load(tester.open("POST", f"{path}/finish", timeout=retries.timeout))

    try:
        retries.run(carry_on)
    except HTTPError as refusal:
        if refusal.code != 404:
            raise

        # A finish whose reply was lost has ended the upload, but so has a drop or an expiry. A file
        # that was there before proves nothing, since it may be the damaged one that this replaces.
        saved = retries.run(lambda: look_up(tester, file_path, retries.timeout))
        if saved in (None, earlier) or saved["sha256"] != declared["sha256"]:
            raise
    return True


def send(tester, file, name):
    """Returns "skipped" or "uploaded"."""
    size = file.seek(0, os.SEEK_END)
    file.seek(0)
    declared = {"name": name, "sha256": checksum(file), "size": size}
    file_path = f"/files/{quote(name, safe='')}"

    if size > PIECE_BYTES:
        if try_skipping_with_retries(tester, file, declared, file_path):
            return "skipped"
        if try_sending_in_pieces(tester, file, declared, file_path):
            return "uploaded"
    elif try_skipping(tester, file, declared, timeout_for_one_try(size)):
        return "skipped"

    file.seek(0)
    put(tester, file_path, file, size, timeout_for_one_try(size)).close()
    return "uploaded"


def main(url, path, name=None):
    with open(path, "rb") as file:
        print(send(Caller(url, os.environ["TOKEN"]), file, name or os.path.basename(path)))


if __name__ == "__main__":
    if len(sys.argv) not in (3, 4) or "TOKEN" not in os.environ:
        sys.exit(__doc__)
    try:
        main(*sys.argv[1:])
    except HTTPError as refusal:
        sys.exit(f"{refusal.code} {refusal.read().decode()}")
    except (OSError, HTTPException) as failure:
        sys.exit(str(failure))
