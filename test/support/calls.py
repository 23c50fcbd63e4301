"""What a tester does, for the scripts to share."""
import hashlib
import os
import subprocess
import sys
from http.client import HTTPConnection, IncompleteRead
from urllib.error import HTTPError

import send

# So a server that hangs fails the script.
TIMEOUT = 20


def declaration(name, contents=b"", **instead):
    """The body that asks to skip these bytes, or begins to send them in pieces."""
    checksum = hashlib.sha256(contents).hexdigest()
    return {"name": name, "sha256": checksum, "size": len(contents), **instead}


def upload(tester, name, contents):
    tester.open("PUT", f"/files/{name}", contents).close()


def put_part(tester, path, body, count):
    """Sends just the first `count` bytes of the body, and returns the open connection."""
    connection = HTTPConnection("127.0.0.1", int(os.environ["PORT"]))
    headers = {"Authorization": f"Bearer {tester.token}", "Content-Length": str(len(body))}
    connection.request("PUT", path, body[:count], headers)
    return connection


def download(tester, name):
    """Returns None if it breaks off."""
    try:
        return tester.open("GET", f"/files/{name}/content", timeout=TIMEOUT).read()
    except (IncompleteRead, ConnectionResetError):
        return None


def download_fails(tester, name):
    """Whether it breaks off, or gets 500 before any of it is sent."""
    try:
        return download(tester, name) is None
    except HTTPError as refusal:
        return refusal.code == 500


def run_script(tester, url, *arguments):
    """Runs client/send.py as a command. Returns its exit code, standard output and standard error."""
    command = [sys.executable, send.__file__, url, *arguments]
    environment = {**os.environ, "TOKEN": tester.token}
    ran = subprocess.run(command, env=environment, capture_output=True, text=True)
    return ran.returncode, ran.stdout, ran.stderr
