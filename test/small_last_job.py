#!/usr/bin/env python3
"""Fills the built server with jobs that can make do with clips but prefer screws, and then parks a
small job that needs a screw. The shopping list takes a round for each screw, and has to come in
seconds.
"""
import shutil
from contextlib import contextmanager

from harness import Terminal, server, timed


def repair(fixings, model=""):
    return (
        f"screen{model} & (bat-a{model} | bat-b{model}) & (glue | tape) & ({fixings})"
        f" & (lens{model} | cover{model})"
    )


def screws(count):
    return f"{count}*screw | {count}*clip"


@contextmanager
def shop(label, stock, conditions):
    with server():
        ann = Terminal("ann")
        for number, parts in enumerate(stock):
            ann.ask(f"DELIVER n{number} {parts}")
        for number, condition in enumerate(conditions):
            ann.ask(f"ADD t{number} phone", f"TAKE t{number}", f"PARK t{number} {condition}")
        ann.socket.settimeout(10)
        with timed(label):
            yield ann
    shutil.rmtree("data")


CLIPS = ["10000*clip"] * 16

older = [repair(screws(count)) for count in [16] * 9_995 + [8, 4, 2, 1]]
with shop("one model", CLIPS, older + ["screw"]) as ann:
    assert ann.ask("SHOPPING") == [
        *(f"{part} quantity=9999" for part in ["bat-a", "glue", "lens", "screen"]),
        "screw quantity=159936",
    ]

older = [repair(screws(1 + 7 * i % 30), f"-{i % 300}") for i in range(9_999)]
with shop("300 models", CLIPS, older + ["screw"]) as ann:
    assert ann.ask("SHOPPING screen-99") == ["screw quantity=154379"]
