#!/usr/bin/env python3
"""Fills the built server with jobs that make advice as costly as it can be, and expects the right
answer before ADVISE runs out of time. Run it in an empty folder, with PROGRAM and PORT set.
"""
import sys
from pathlib import Path

sys.path.append(str(Path(__file__).parent.parent / "test"))
from harness import shop_with, timed

# Behind the other jobs, these give every quantity of screens a different outcome. At best 13 wake,
# with 8,191 screens.
LAST = [f"{2**i}*screen" for i in range(13, -1, -1)]
FIRST = range(10_000 - len(LAST))


def choices(count, model=""):
    return " & ".join(f"({model}a{i} | {model}b{i})" for i in range(count))


def check(label, stock, conditions, wakes):
    """The stock is enough to wake that many of these jobs, which each lack one screen."""
    with shop_with(stock, conditions + LAST) as ann, timed(label):
        assert ann.ask("ADVISE") == [f"screen quantity={8191 + wakes} wakes={13 + wakes}"]


PLENTY = [f"10000*a{i} 10000*b{i}" for i in range(6)]

check(
    "every way needs the part that runs out",
    [*PLENTY, "glue"],
    [f"screen & {choices(6)} & glue" for _ in FIRST],
    wakes=1,
)
check(
    "the last choice is between two parts that run out",
    [*PLENTY, "glue tape"],
    [f"screen & {choices(5)} & (glue | tape)" for _ in FIRST],
    wakes=2,
)
check(
    "each job has parts of its own",
    ["glue", *(" ".join(f"{job}a{i} {job}b{i}" for i in range(6)) for job in FIRST)],
    [f"screen & {choices(6, job)} & glue" for job in FIRST],
    wakes=1,
)
check(
    "each way needs different counts",
    ["63*a 63*b"],
    ["screen & " + " & ".join(f"({2**i}*a | {2**i}*b)" for i in range(6)) for _ in FIRST],
    wakes=2,
)
