"""Starts, fills and talks to the built server. PROGRAM is its path, and PORT is a free port."""
import os
import shutil
import socket
import string
import subprocess
import time
from concurrent.futures import ThreadPoolExecutor
from contextlib import contextmanager

PORT = int(os.environ["PORT"])
TERMINALS = 50

# Names of two characters, so that a line holds as many parts as it can. Those that are just digits
# are left out, because the server refuses them as counts that have lost their star.
SYMBOLS = string.ascii_lowercase + string.digits + "-_."
SHORT_PARTS = [a + b for a in SYMBOLS for b in SYMBOLS if not (a + b).isdigit()]


def parts_that_fit_after(start):
    """Returns as many parts as there's room for on a line that starts that way."""
    return SHORT_PARTS[: (4_096 - len(start)) // len(" ab")]


class Terminal:
    def __init__(self, technician):
        self.socket = socket.create_connection(("127.0.0.1", PORT), timeout=120)
        self.lines = self.socket.makefile("r")
        self.ask(f"HELLO {technician}")

    def send(self, *requests):
        self.socket.sendall("".join(f"{request}\n" for request in requests).encode())

    def read_line(self):
        return self.lines.readline().strip()

    def read_reply(self):
        """Returns the lines after the next reply's OK."""
        reply = self.read_line()
        assert reply.startswith("OK"), reply
        return [self.read_line() for _ in range(int(reply[3:] or 0))]

    def ask(self, *requests):
        """Expects every request to be accepted, and returns the last one's lines."""
        self.send(*requests)
        return [self.read_reply() for _ in requests][-1]

    def expect_error(self, request, code):
        self.send(request)
        reply = self.read_line()
        assert reply.startswith(f"ERR {code} "), reply

    def park_new(self, ticket, condition, description="phone", replies=()):
        """Adds a job, sends its replies, takes it and parks it. Returns its line."""
        [line] = self.ask(
            f"ADD {ticket} {description}",
            *(f"REPLY {ticket} {reply}" for reply in replies),
            f"TAKE {ticket}",
            f"PARK {ticket} {condition}",
        )
        return line

    def all_pages(self, query):
        lines = self.ask(query)
        while page := self.ask(f"{query} {lines[-1].split()[0]}"):
            lines += page
        return lines


def at_every_terminal(work, numbers, name=str):
    """Deals the numbers out among many technicians, who all call `work(terminal, share)` at once.
    `name` may lengthen their names.
    """

    def run(at):
        work(Terminal(name(f"tech{at}")), numbers[at::TERMINALS])

    with ThreadPoolExecutor(TERMINALS) as pool:
        list(pool.map(run, range(TERMINALS)))


@contextmanager
def server():
    command = [os.environ["PROGRAM"], "--listen", f"127.0.0.1:{PORT}", "--data", "data"]
    with subprocess.Popen(command, stdout=subprocess.PIPE, text=True) as process:
        try:
            with timed("start"):
                assert process.stdout.readline().startswith("listening on ")
            yield process
        finally:
            process.kill()


@contextmanager
def shop_with(deliveries, conditions):
    """Starts a server, makes those deliveries and parks a job on each condition, as t0, t1 and so
    on. Yields their technician's terminal, and afterwards removes the data.
    """
    with server():
        ann = Terminal("ann")
        for number, parts in enumerate(deliveries):
            ann.ask(f"DELIVER stock{number} {parts}")
        for number, condition in enumerate(conditions):
            ann.park_new(f"t{number}", condition)
        yield ann
    shutil.rmtree("data")


@contextmanager
def timed(label):
    start = time.monotonic()
    yield
    print(f"{label}: {time.monotonic() - start:.2f} s", flush=True)
