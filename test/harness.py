"""Starts the built server and talks to it. PROGRAM is its path, and PORT is a free port."""
import os
import socket
import subprocess
import time
from contextlib import contextmanager

PORT = int(os.environ["PORT"])


class Terminal:
    def __init__(self, technician):
        self.socket = socket.create_connection(("127.0.0.1", PORT), timeout=120)
        self.lines = self.socket.makefile("r")
        self.ask(f"HELLO {technician}")

    def send(self, *requests):
        self.socket.sendall("".join(f"{request}\n" for request in requests).encode())

    def read_line(self):
        return self.lines.readline().strip()

    def read_reply(self):
        """Returns the lines after the next reply's OK."""
        reply = self.read_line()
        assert reply.startswith("OK"), reply
        return [self.read_line() for _ in range(int(reply[3:] or 0))]

    def ask(self, *requests):
        """Expects every request to be accepted, and returns the last one's lines."""
        self.send(*requests)
        return [self.read_reply() for _ in requests][-1]

    def expect_error(self, request, code):
        self.send(request)
        reply = self.read_line()
        assert reply.startswith(f"ERR {code} "), reply


@contextmanager
def server():
    command = [os.environ["PROGRAM"], "--listen", f"127.0.0.1:{PORT}", "--data", "data"]
    with subprocess.Popen(command, stdout=subprocess.PIPE, text=True) as process:
        try:
            with timed("start"):
                assert process.stdout.readline().startswith("listening on ")
            yield process
        finally:
            process.kill()


@contextmanager
def timed(label):
    start = time.monotonic()
    yield
    print(f"{label}: {time.monotonic() - start:.2f} s", flush=True)
