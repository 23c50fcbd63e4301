"""A bad link to the server: a proxy on the loopback address, which breaks when it's told to."""
import os
import socket
import threading
import time
from collections import deque
from itertools import islice


def once(request, fate):
    """Gives that fate to the first request whose line has that text."""
    fates = [fate]
    return lambda line: fates.pop() if request in line and fates else None


def body_length(lines):
    lengths = [line for line in lines if line.lower().startswith(b"content-length:")]
    return int(lengths[0].split(b":")[1]) if lengths else 0


class Link:
    """`fate` is given each request's first line, and returns what becomes of its connection.

    That's None for nothing, "lose request", "lose reply" or "cut reply" to break it, and "hold
    request" or "hold reply" to fall silent. A number is a status with which the proxy answers by
    itself. It also breaks after every `drops_after` bytes.
    """

    def __init__(self, fate=lambda _: None, drops_after=float("inf")):
        self.fate, self.drops_after = fate, drops_after
        self.carried, self.next_drop, self.requests = 0, drops_after, []

    def __enter__(self):
        self.listener = socket.create_server(("127.0.0.1", 0))
        self.url = f"http://127.0.0.1:{self.listener.getsockname()[1]}"
        threading.Thread(target=self.accept, daemon=True).start()
        return self

    def __exit__(self, *_):
        self.listener.shutdown(socket.SHUT_RDWR)
        self.listener.close()

    def offsets(self):
        """The offset of each piece that it has been sent, in order."""
        pieces = [line for line in self.requests if "offset=" in line]
        return [int(line.split("offset=")[1].split()[0]) for line in pieces]

    def accept(self):
        while True:
            try:
                client, _ = self.listener.accept()
            except OSError:
                return
            threading.Thread(target=self.carry, args=[client], daemon=True).start()

    def carry(self, client):
        try:
            with client, client.makefile("rb") as incoming:
                lines = [incoming.readline()]
                while lines[-1].strip():
                    lines.append(incoming.readline())
                self.requests.append(lines[0].decode())
                fate = self.fate(self.requests[-1])
                if isinstance(fate, int):
                    incoming.read(body_length(lines))
                    client.sendall(b"HTTP/1.1 %d Refused\r\nContent-Length: 0\r\n\r\n" % fate)
                    return
                arrives = fate not in ("lose request", "hold request")
                reply = self.ask(lines, incoming) if arrives else b""
                if fate in ("hold request", "hold reply"):
                    incoming.read()
                elif fate != "lose reply":
                    client.sendall(reply[:30] if fate == "cut reply" else reply)
        except OSError:
            pass  # One end has hung up.

    def ask(self, lines, incoming):
        """Returns as much of the server's reply as gets through before the link drops."""
        left = body_length(lines)
        with socket.create_connection(("127.0.0.1", int(os.environ["PORT"]))) as server:
            server.sendall(b"".join([lines[0], b"Connection: close\r\n", *lines[1:]]))
            for chunk in self.chunks(incoming, left):
                left -= len(chunk)
                if self.drops_at(chunk):
                    return b""
                server.sendall(chunk)
            reply = bytearray()
            while not left and (chunk := server.recv(1 << 16)) and not self.drops_at(chunk):
                reply += chunk
            return reply

    def chunks(self, incoming, length):
        while length and (chunk := incoming.read(min(length, 1 << 16))):
            length -= len(chunk)
            yield chunk

    def drops_at(self, chunk):
        self.carried += len(chunk)
        if self.carried < self.next_drop:
            return False
        self.next_drop += self.drops_after
        return True


class SlowLink(Link):
    """Carries requests at a steady speed, and breaks the first `breaks` times that it would drop.

    Its receive buffer is 64 KiB, and it holds `buffered` bytes more, as a tunnel may.
    """

    def __init__(self, bytes_per_second, buffered=0, breaks=float("inf"), **faults):
        super().__init__(**faults)
        self.bytes_per_second, self.buffered, self.breaks = bytes_per_second, buffered, breaks

    def __enter__(self):
        super().__enter__()
        self.listener.setsockopt(socket.SOL_SOCKET, socket.SO_RCVBUF, 64 << 10)
        return self

    def chunks(self, incoming, length):
        arriving = super().chunks(incoming, length)
        due, waiting = time.monotonic(), deque(islice(arriving, 1 + (self.buffered >> 16)))
        while waiting:
            due += len(waiting[0]) / self.bytes_per_second
            time.sleep(max(due - time.monotonic(), 0))
            yield waiting.popleft()
            waiting.extend(islice(arriving, 1))

    def drops_at(self, chunk):
        if super().drops_at(chunk) and self.breaks > 0:
            self.breaks, self.broken_at = self.breaks - 1, time.monotonic()
            return True
        return False
