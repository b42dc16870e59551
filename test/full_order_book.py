#!/usr/bin/env python3
"""Fills the built server to its limit of open orders from many terminals at once, kills it, and
then makes room for more.

With the argument "largest", every order names as many parts as a RECEIVE has room for.
"""
import sys

from harness import SHORT_PARTS, Terminal, at_every_terminal, parts_that_fit_after, server, timed

ORDERS = 10_000
PARTS = parts_that_fit_after("RECEIVE n1 po0") if sys.argv[1:] == ["largest"] else SHORT_PARTS[:3]
LIST = " ".join(PARTS)


def place_orders(terminal, numbers):
    for number in numbers:
        terminal.ask(f"ORDER po{number} {LIST}")


with server(), timed("place every order"):
    at_every_terminal(place_orders, range(ORDERS))

with server():
    desk = Terminal("desk")
    with timed("list every order"):
        listed = desk.all_pages("ORDERS")
    assert sorted(int(line.split()[0][2:]) for line in listed) == list(range(ORDERS))
    assert {line.split()[2] for line in listed} == {"owed=" + ",".join(sorted(PARTS))}

    desk.expect_error(f"ORDER po0 {LIST}", "duplicate")
    desk.expect_error("ORDER po0 fan", "conflict")
    for number, request in enumerate([f"RECEIVE n1 po0 {LIST}", "DROP po1"]):
        desk.expect_error(f"ORDER new{number} fan", "too_many_orders")
        with timed(f"close an order with {request.split()[0]}"):
            desk.ask(request)
        desk.ask(f"ORDER new{number} fan")
    assert desk.ask("STOCK")[0] == f"{min(PARTS)} free=1 reserved=0 ordered={ORDERS - 2}"
