#!/usr/bin/env python3
"""Fills the built server with ordinary jobs whose shopping list takes a round for each of them. It
has to answer in seconds, and serve other terminals while many wait for the list.
"""
from harness import Terminal, at_every_terminal, server, timed

OLDER = 9_999
CONDITION = "screen & (bat-a | bat-b) & (glue | tape) & (4*screw | 6*clip) & (lens | cover)"


def park_jobs(terminal, numbers):
    for number in numbers:
        terminal.park_new(f"t{number}", CONDITION)


with server():
    ann = Terminal("ann")
    ann.ask(f"DELIVER n1 {OLDER}*bat-b")
    at_every_terminal(park_jobs, range(OLDER))

    # Each round adds a bat-a for this job, and in the next an older one takes it.
    ann.park_new("last", "bat-a")
    ann.socket.settimeout(10)
    with timed("the shopping list"):
        assert ann.ask("SHOPPING") == [
            f"bat-a quantity={OLDER + 1}",
            *(f"{part} quantity={OLDER}" for part in ["glue", "lens", "screen"]),
            f"screw quantity={4 * OLDER}",
        ]

    buyers = [Terminal("buyer") for _ in range(300)]
    for buyer in buyers:
        buyer.send("SHOPPING")

    for request in ["ORDER po1 2*fan", "RECEIVE n2 po1 fan", "STOCK", "CANCEL last"]:
        with timed(request):
            ann.ask(request)
