#!/usr/bin/env python3
"""Sends the built server the longest note that fits on a line, and a RETURN from a parked job that
wakes a full shop. Each of those jobs has a 64-way condition that names as many replies as it can.
It then scraps as many parts as one request can.
"""
from harness import SHORT_PARTS, Terminal, at_every_terminal, parts_that_fit_after, server, timed

JOBS = 10_000
REPLIES = [f"reply{i}".ljust(64, "_") for i in range(15)]
CHOICES = [f"(@{a} | @{b})" for a, b in zip(REPLIES[:6], REPLIES[6:12])]
CONDITION = " & ".join(["screen", *CHOICES, *(f"@{reply}" for reply in REPLIES[12:])])
NOTE = parts_that_fit_after("DELIVER long")

# A job can be parked while it holds 99 kinds of part, and may then wake with 16 more.
HELD = [f"10000*{part}" for part in SHORT_PARTS[:115]]


def park_jobs(terminal, numbers):
    for number in numbers:
        terminal.park_new(f"t{number}", CONDITION, replies=REPLIES)


with server():
    ann = Terminal("ann")
    ann.ask("DELIVER long " + " ".join(NOTE))
    ann.ask(f"DELIVER n1 {JOBS}*screen")
    ann.park_new("holder", f"{JOBS}*screen")
    ann.ask("TAKE", "PARK holder frame")
    at_every_terminal(park_jobs, range(1, JOBS))

    with timed("a RETURN that wakes every other job"):
        assert len(ann.ask(f"RETURN holder {JOBS}*screen")) == JOBS - 1

with server():
    ann = Terminal("ann")
    [line] = ann.ask("SHOW t1")
    fields = dict(word.split("=") for word in line.split() if "=" in word)
    assert sorted(fields["used_replies"].split(",")) == sorted(REPLIES) and "replies" not in fields

    with timed("reuse the longest note's reference"):
        ann.expect_error("DELIVER long " + " ".join(reversed(NOTE)), "duplicate")
        ann.expect_error("DELIVER long " + " ".join(NOTE[:-1] + SHORT_PARTS[-1:]), "conflict")

    ann.ask("DELIVER n2 " + " ".join(HELD))
    for items in [HELD[at : at + 11] for at in range(0, 99, 11)] + [HELD[99:]]:
        ann.ask("PARK holder " + " & ".join(items), "TAKE holder")

    with timed("the longest SCRAP, which is refused, and the largest that isn't"):
        ann.expect_error("SCRAP s holder " + " ".join(NOTE[:-1]), "short")
        ann.ask("SCRAP s holder " + " ".join(HELD))

    ann.expect_error("SCRAP s holder " + " ".join(reversed(HELD)), "duplicate")
    assert " parts=" not in ann.ask("SHOW holder")[0]
