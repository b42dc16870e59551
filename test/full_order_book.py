#!/usr/bin/env python3
"""Fills the built server to its limit of open orders from many terminals at once, kills it, and
then makes room for more.

With the argument "largest", every order names as many parts as a RECEIVE has room for.
"""
import string
import sys
from concurrent.futures import ThreadPoolExecutor

from harness import Terminal, server, timed

ORDERS = 10_000
TERMINALS = 50
SYMBOLS = string.ascii_lowercase + string.digits + "-_."
KINDS = (4_096 - len("RECEIVE n1 po0")) // 3 if sys.argv[1:] == ["largest"] else 3
PARTS = [a + b for a in SYMBOLS for b in SYMBOLS if not (a + b).isdigit()][:KINDS]
LIST = " ".join(PARTS)


def place_orders(first):
    terminal = Terminal("buyer")
    for number in range(first, ORDERS, TERMINALS):
        terminal.ask(f"ORDER po{number} {LIST}")


with server(), timed("place every order"), ThreadPoolExecutor(TERMINALS) as pool:
    list(pool.map(place_orders, range(TERMINALS)))

with server():
    desk = Terminal("desk")
    with timed("list every order"):
        listed = desk.ask("ORDERS")
        while page := desk.ask(f"ORDERS {listed[-1].split()[0]}"):
            listed += page
    assert sorted(int(line.split()[0][2:]) for line in listed) == list(range(ORDERS))
    assert {line.split()[2] for line in listed} == {"owed=" + ",".join(sorted(PARTS))}

    desk.expect_error(f"ORDER po0 {LIST}", "duplicate")
    desk.expect_error("ORDER po0 fan", "conflict")
    for number, request in enumerate([f"RECEIVE n1 po0 {LIST}", "DROP po1"]):
        desk.expect_error(f"ORDER new{number} fan", "too_many_orders")
        with timed(f"close an order with {request.split()[0]}"):
            desk.ask(request)
        desk.ask(f"ORDER new{number} fan")
    assert desk.ask("STOCK")[0] == f"{min(PARTS)} free=1 reserved=0 ordered={ORDERS - 2}"
