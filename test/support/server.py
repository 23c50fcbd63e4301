"""Runs the built server for a script. PROGRAM is its path, and PORT is a free port."""
import os
import subprocess
import tempfile
import time
from pathlib import Path

from send import Caller

OPERATOR_TOKEN = "an-operator-token-for-scripts"


def damage(path, offset=3_000_000):
    """Changes one byte of a stored file. Doing it again doesn't change it back."""
    with path.open("r+b") as file:
        file.seek(offset)
        (byte,) = file.read(1)
        file.seek(offset)
        file.write(bytes([(byte + 1) % 256]))


def read_store(folder):
    """The store alone, as an operator would copy it: the name and the bytes of each of its files."""
    return {path.name: path.read_bytes() for path in folder.iterdir() if path.is_file()}


class Server:
    def __init__(self, delay=1):
        """`delay` is the shortest wait for housekeeping, in seconds."""
        self.delay = delay

    def __enter__(self):
        self.folder = tempfile.TemporaryDirectory()
        self.data = Path(self.folder.name)
        self.url = f"http://127.0.0.1:{os.environ['PORT']}"
        self.operator = Caller(self.url, OPERATOR_TOKEN)
        self.start()
        return self

    def __exit__(self, *_):
        self.kill()
        self.folder.cleanup()

    def environment(self):
        return {
            **os.environ,
            "DATA": str(self.data),
            "OPERATOR_TOKENS": f"olga:{OPERATOR_TOKEN}",
            "HOUSEKEEPING_DELAY": f"{self.delay}s",
        }

    def start(self):
        self.process = subprocess.Popen(
            [os.environ["PROGRAM"]], env=self.environment(), stdout=subprocess.PIPE
        )
        assert self.process.stdout.readline().startswith(b"ready"), "the server didn't start"

    def kill(self):
        self.process.kill()
        self.process.wait()

    def stop(self):
        self.process.terminate()
        assert self.process.wait(30) == 0

    def open_contract(self, name, **terms):
        """Returns the client's id and a tester."""
        client = self.operator.post("/clients", {"name": name, **terms})["id"]
        key = self.operator.post(f"/clients/{client}/keys", {"tester": "asha"})
        return client, Caller(self.url, key["token"])

    def end_contract(self, client):
        self.operator.open("DELETE", f"/clients/{client}").close()

    def stored_files(self):
        """Has just one path for files that share storage."""
        with os.scandir(self.data / "files") as entries:
            return list({entry.inode(): Path(entry) for entry in entries}.values())

    def stored_copy(self, contents):
        (path,) = [path for path in self.stored_files() if path.read_bytes() == contents]
        return path

    def wait_for_stored_files(self, count):
        deadline = time.monotonic() + 120
        while len(self.stored_files()) != count:
            assert time.monotonic() < deadline, f"the disk never came to have {count} files"
            time.sleep(0.1)

    def set_aside(self):
        return [path.read_bytes() for path in self.data.glob("set-aside/*")]

    def copy_store(self):
        self.stop()
        store = read_store(self.data)
        self.start()
        return store

    def replace_store(self, store):
        """Returns the one that was there. Stop the server first."""
        replaced = read_store(self.data)
        for name in replaced:
            (self.data / name).unlink()
        for name, contents in store.items():
            (self.data / name).write_bytes(contents)
        return replaced

    def restart_with(self, store):
        """Follows README.md's steps for putting a store back, and returns the one that was there."""
        self.stop()
        replaced = self.replace_store(store)
        for path in self.data.glob("set-aside/*"):
            path.rename(self.data / "files" / path.name)
        self.start()
        return replaced
