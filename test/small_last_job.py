#!/usr/bin/env python3
"""Fills the built server with jobs that can make do with clips but prefer screws, and then parks a
small job that needs a screw. The shopping list takes a round for each screw, and has to come in
seconds. It then draws other full shops of that kind, from any seeds that are given as arguments.
"""
import random
import sys

from harness import shop_with, timed


def repair(fixings, model=""):
    return (
        f"screen{model} & (bat-a{model} | bat-b{model}) & (glue | tape) & ({fixings})"
        f" & (lens{model} | cover{model})"
    )


def screws(count):
    return f"{count}*screw | {count}*clip"


def shopping_list(label, stock, conditions, after=""):
    """Returns a page of that shop's list, which has to come within ten seconds."""
    with shop_with(stock, conditions) as ann, timed(label):
        ann.socket.settimeout(10)
        return ann.ask(f"SHOPPING {after}")


CLIPS = ["10000*clip"] * 16

older = [repair(screws(count)) for count in [16] * 9_995 + [8, 4, 2, 1]]
assert shopping_list("one model", CLIPS, older + ["screw"]) == [
    *(f"{part} quantity=9999" for part in ["bat-a", "glue", "lens", "screen"]),
    "screw quantity=159936",
]

older = [repair(screws(1 + 7 * i % 30), f"-{i % 300}") for i in range(9_999)]
page = shopping_list("300 models", CLIPS, older + ["screw"], after="screen-99")
assert page == ["screw quantity=154379"]

PREFER_SCREWS = ["{0}*screw | {0}*clip", "{0}*screw | {1}*clip", "{0}*screw | {1}*bolt | {0}*clip"]

# These jobs never take screws, though the number that's left for them keeps changing.
PASS_SCREWS_ON = ["{}*clip | {}*screw", "({1}*screw & bracket) | {0}*clip"]


def check_drawn_shop(seed):
    """The older jobs lack only screens. The youngest of them want one screw each, so no screw
    reaches the small jobs until every job that prefers screws has them.
    """
    rng = random.Random(seed)
    most = rng.randint(10, 60)
    least = rng.choice([1, most // 2, most])
    models = [f"-{i}" for i in range(rng.choice([1, 30, 300, 3_000]))]
    stock = ["10000*clip 10000*tape"] * most + [f"10000*bat-b{it} 10000*cover{it}" for it in models]

    def draw(forms, count):
        return repair(rng.choice(forms).format(count, rng.randint(1, count)), rng.choice(models))

    last_screws = rng.randint(1, 2)
    small = [f"{last_screws}*screw"] + [
        rng.choice(["glue", "bolt", "bat-a{}", "lens{}"]).format(rng.choice(models))
        for _ in range(rng.randint(0, 20))
    ]
    others = [draw(PASS_SCREWS_ON, most) for _ in range(rng.choice([0, 3_000]))]
    counts = [rng.randint(least, most) for _ in range(10_000 - len(others) - most - len(small))]
    older = others + [draw(PREFER_SCREWS, count) for count in counts]
    rng.shuffle(older)
    older += [draw(PREFER_SCREWS, 1) for _ in range(most)]
    page = shopping_list(f"seed {seed}", stock, older + small, after="screen-z")
    assert page == [f"screw quantity={sum(counts) + most + last_screws}"]


for seed in sys.argv[1:] or range(5):
    check_drawn_shop(int(seed))
