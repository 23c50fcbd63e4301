#!/usr/bin/env python3
"""Resumes downloads, as README.md shows, over a link that drops and as their files are replaced."""
import hashlib
import os
import re
import subprocess
import tempfile
from pathlib import Path

from support.calls import upload
from support.link import Link
from support.server import Server

MIB = 1 << 20
README = (Path(__file__).resolve().parents[1] / "README.md").read_text()
COMMANDS = re.search(r"^    fetch\(\).*?\n\n", README, re.M | re.S)[0]

with Server(delay=0) as server, tempfile.TemporaryDirectory() as folder:
    _, acme = server.open_contract("acme")
    part, fetched = Path(folder, "setup.part"), Path(folder, "setup.exe")

    def upload_new_build(size):
        contents = os.urandom(size)
        upload(acme, "setup.exe", contents)
        return contents

    def fetch(url):
        """Returns whether the commands report success, and curl's complaint."""
        environment = {"PATH": os.environ["PATH"], "URL": url, "TOKEN": acme.token}
        ran = subprocess.run(COMMANDS, shell=True, cwd=folder, env=environment, capture_output=True)
        assert (ran.returncode == 0) == (ran.stdout == b"setup.part: OK\n")
        return ran.returncode == 0, "".join(re.findall(r"curl: .*", ran.stderr.decode()))

    def fetch_a_part():
        """Returns the file that it's a part of."""
        contents = upload_new_build(4 * MIB)
        fetched.unlink()
        with Link(drops_after=MIB) as link:
            assert not fetch(link.url)[0] and part.stat().st_size > 0
        return contents

    # Four runs fetch 300 MiB over a link that drops after every 100.
    installer, done = upload_new_build(300 * MIB), (True, "")
    with Link(drops_after=100 * MIB) as link:
        assert [fetch(link.url)[0] for _ in range(4)] == [False, False, False, True]
    assert fetched.read_bytes() == installer and 300 * MIB < link.carried < 350 * MIB

    # If the file is replaced, none of the new one is added, and the part isn't taken for a file.
    for is_as_long_as_part in [False, True]:
        fetch_a_part()
        held = part.read_bytes()
        next_build = upload_new_build(len(held) if is_as_long_as_part else 4 * MIB)
        is_done, complaint = fetch(server.url)
        assert not is_done and ("resume" in complaint) != is_as_long_as_part, complaint
        assert part.read_bytes() == held and not fetched.exists()
        part.unlink()
        assert fetch(server.url) == done and fetched.read_bytes() == next_build

    # It was stopped just after the last byte.
    installer = fetch_a_part()
    part.write_bytes(installer)
    assert fetch(server.url)[0] and fetched.read_bytes() == installer

    # It's replaced while a range is on its way, one too long for the sockets' buffers to hold.
    for is_same_file in [True, False]:
        installer = upload_new_build(64 * MIB)
        tag = f'"{hashlib.sha256(installer).hexdigest()}"'
        asked = {"Range": "bytes=1000-", "If-Range": tag}
        with acme.open("GET", "/files/setup.exe/content", headers=asked) as reply:
            assert reply.status == 206
            got = reply.read(MIB)
            next_build = installer if is_same_file else os.urandom(64 * MIB)
            upload(acme, "setup.exe", next_build)
            while more := reply.read(MIB):
                got += more
        assert installer[1000:].startswith(got)
        assert (len(got) == len(installer) - 1000) == is_same_file
