#!/usr/bin/env python3
"""Fills the built server to its limit of open jobs from many terminals at once, and wakes every job
with one delivery. The server is killed before that delivery, and after it.

With the argument "largest", every name and condition is as large as is allowed, and every job has as
many replies as it can hold.
"""
import sys

from harness import Terminal, at_every_terminal, server, timed

JOBS = 10_000
LARGEST = sys.argv[1:] == ["largest"]


def name(text):
    return text.ljust(64, "_") if LARGEST else text


SCREEN, GLUE = name("screen"), name("glue")
CHOICES = [(name(f"a{i}"), name(f"b{i}")) for i in range(6 if LARGEST else 1)]
EXTRAS = [name(f"extra{i}") for i in range(2 if LARGEST else 0)]
CONDITION = " & ".join([SCREEN, GLUE, *EXTRAS, *(f"({a} | {b})" for a, b in CHOICES)])
REPLIES = [name(f"reply{i}") for i in range(100 if LARGEST else 0)]
DESCRIPTION = "x" * 500 if LARGEST else "phone"


def park(terminal, numbers):
    for number in numbers:
        ticket = name(f"t{number}")
        line = terminal.park_new(ticket, CONDITION, DESCRIPTION, REPLIES)
        assert line.startswith(f"{ticket} parked "), line


def finish(terminal, numbers):
    tickets = set()
    for _ in numbers:
        [line] = terminal.ask("WAIT")
        tickets.add(line.split()[0])
        terminal.ask(f"DONE {line.split()[0]}")
    assert tickets == {name(f"t{number}") for number in numbers}, "jobs went to other technicians"


with server():
    desk = Terminal("desk")
    in_stock = [GLUE, *EXTRAS, *(part for pair in CHOICES for part in pair)]
    desk.ask("DELIVER n1 " + " ".join(f"{JOBS}*{part}" for part in in_stock))
    with timed("park every job"):
        at_every_terminal(park, range(JOBS), name)
    desk.expect_error("ADD one-more phone", "too_many_jobs")

with server():
    desk = Terminal("desk")
    with timed("list every job"):
        listed = desk.all_pages("JOBS parked")
    assert len(listed) == JOBS

    with timed("advise"):
        assert desk.ask("ADVISE") == [f"{SCREEN} quantity={JOBS} wakes={JOBS}"]
    with timed("the shopping list"):
        assert desk.ask("SHOPPING") == [f"{SCREEN} quantity={JOBS}"]
    with timed("look for unanswered jobs"):
        assert desk.ask("JOBS unanswered") == []
    with timed("a delivery that every job names, and that wakes none"):
        assert desk.ask(f"DELIVER n2 {GLUE}") == []
    with timed("a delivery that wakes every job"):
        assert len(desk.ask(f"DELIVER n3 {JOBS}*{SCREEN}")) == JOBS

with server() as process:
    desk = Terminal("desk")
    assert f"{GLUE} free=1 reserved={JOBS}" in desk.ask("STOCK")

    with timed("finish every job"):
        at_every_terminal(finish, range(JOBS), name)
    assert desk.ask("JOBS") == []
    assert f"{SCREEN} free=0 reserved=0" in desk.ask("STOCK")
    desk.ask("ADD one-more phone")

    process.terminate()
    assert process.wait(20) == 0
