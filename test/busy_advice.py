#!/usr/bin/env python3
"""Has many terminals ask the built server for advice that's costly to work out, and expects it to
serve the others meanwhile.
"""
from harness import Terminal, shop_with, timed

CHOICES = " & ".join(f"(a{i} | b{i})" for i in range(6))
STOCK = "glue " + " ".join(f"10000*a{i} 10000*b{i}" for i in range(6))

# The first job takes the only glue. Thanks to the last 14, every quantity of screens has a different
# outcome.
CONDITIONS = [f"screen & {CHOICES} & glue"] * 5_000 + [f"{2**i}*screen" for i in range(13, -1, -1)]

# Every command but ADVISE and SHOPPING, in an order in which all are accepted.
REQUESTS = [
    "HELLO bob", "ADD new phone", "REPLY new approved", "TAKE", "PARK new 2*lens & @approved",
    "DELIVER n1 3*lens", "WITHDRAW w1 lens", "WAIT", "RETURN new lens", "RELEASE new", "TAKE new",
    "SCRAP s1 new lens", "DONE new", "CANCEL t2", "STOCK", "JOBS", "SHOW t1", "ORDER po1 2*lens",
    "RECEIVE n2 po1 lens", "ORDERS", "DROP po1", "JOBS unanswered",
]

with shop_with([STOCK], CONDITIONS):
    buyers = [Terminal("buyer") for _ in range(300)]
    for buyer in buyers:
        buyer.send("ADVISE")

    bob = Terminal("bob")
    bob.socket.settimeout(10)
    for request in REQUESTS:
        with timed(request):
            bob.ask(request)

    with timed("a change that's sent together with ADVISE"):
        bob.send("ADD last phone", "ADVISE")
        bob.read_reply()
