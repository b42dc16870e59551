#!/usr/bin/env python3
"""Fills the built server with ordinary jobs whose shopping list takes a round for each of them. It
has to answer in seconds, and serve other terminals while many wait for the list.
"""
from concurrent.futures import ThreadPoolExecutor

from harness import Terminal, server, timed

OLDER = 9_999
TERMINALS = 50
CONDITION = "screen & (bat-a | bat-b) & (glue | tape) & (4*screw | 6*clip) & (lens | cover)"


def park_jobs(first):
    terminal = Terminal(f"tech{first}")
    for number in range(first, OLDER, TERMINALS):
        terminal.ask(f"ADD t{number} phone", f"TAKE t{number}", f"PARK t{number} {CONDITION}")


with server():
    ann = Terminal("ann")
    ann.ask(f"DELIVER n1 {OLDER}*bat-b")
    with ThreadPoolExecutor(TERMINALS) as pool:
        list(pool.map(park_jobs, range(TERMINALS)))

    # Each round adds a bat-a for this job, and in the next an older one takes it.
    ann.ask("ADD last phone", "TAKE last", "PARK last bat-a")
    ann.socket.settimeout(10)
    with timed("the shopping list"):
        assert ann.ask("SHOPPING") == [
            f"bat-a quantity={OLDER + 1}",
            *(f"{part} quantity={OLDER}" for part in ["glue", "lens", "screen"]),
            f"screw quantity={4 * OLDER}",
        ]

    buyers = [Terminal("buyer") for _ in range(300)]
    for buyer in buyers:
        buyer.send("SHOPPING")

    for request in ["ORDER po1 2*fan", "RECEIVE n2 po1 fan", "STOCK", "CANCEL last"]:
        with timed(request):
            ann.ask(request)
