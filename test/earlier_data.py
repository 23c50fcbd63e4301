#!/usr/bin/env python3
"""Restores stores that were written when uploads shared storage by having one file's name.

That version wrote earlier_data.tar.gz. Acme uploaded an installer as a, and then Bolt did as b. The
archive has a copy of the store from each stage, and DATA/files from the last.
"""
import json
import shutil
import tempfile
from pathlib import Path

from support.calls import download
from support.server import Server, read_store
from send import Caller

INSTALLER = b"an installer"


for older in ["acme_alone", "not_yet_shared"]:
    with Server(delay=0) as server, tempfile.TemporaryDirectory() as folder:
        earlier = Path(folder)
        shutil.unpack_archive(Path(__file__).parent / "support/earlier_data.tar.gz", earlier)
        tokens = json.loads((earlier / "clients.json").read_text())
        acme, bolt = [Caller(server.url, token) for token in tokens.values()]
        shutil.copytree(earlier / "files", server.data / "files", dirs_exist_ok=True)
        server.restart_with(read_store(earlier / "shared"))
        assert len(server.stored_files()) == 1

        server.restart_with(read_store(earlier / older))
        assert acme.open("DELETE", "/files/a").status == 204
        if older == "acme_alone":
            server.wait_for_stored_files(0)
        else:
            assert download(bolt, "b") == INSTALLER

        server.restart_with(read_store(earlier / "shared"))
        assert download(bolt, "b") == INSTALLER

        for client in tokens:
            server.end_contract(client)
        server.wait_for_stored_files(0)
