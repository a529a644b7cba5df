#!/usr/bin/env python3
"""Idle sessions don't slow a load, wherever the counter stands and whatever goes on beside it."""
import itertools

import costs

READERS = 50_000

# What's done after each of the load's first writes.
COMPANY = {
    "nothing": lambda turn: [],
    "deletes": lambda turn: [f"w: delete t key{turn}", "delete t missing"],
    "short readers": lambda turn: ["short: begin", "short: get t a", "short: commit"],
    "the first leave": lambda turn: [f"r{turn}: commit"],
    "the last leave": lambda turn: [f"r{READERS - 1 - turn}: rollback"],
}

# The numbers that are burned before the first reader, after it, and after the rest. So all of them
# postpone freezing, with 0 or 10 numbers to free or with no headroom, or else only the first does.
BURNS = [(0, 0, 64), (10, 0, 64), (0, 0, 126), (0, 64, 0)]


def seconds(burns, company):
    lines = ["create t", f"burn {burns[0]}", "first: begin", f"burn {burns[1]}"]
    lines += [f"r{number}: begin" for number in range(READERS)]
    lines += [f"burn {burns[2]}", "w: begin"]
    for turn in range(200_000):
        lines.append(f"w: put t key{turn} value{turn}")
        lines += company(turn) if turn < READERS else []
    replies, cost = costs.run(costs.new_database("--page-rows", "256"), [*lines, "w: commit"])
    assert f"w: committed as {sum(burns)}\n" in replies
    return cost.seconds


quick = {name: seconds((0, 0, 0), company) for name, company in COMPANY.items()}
for name, burns in itertools.product(COMPANY, BURNS):
    slow = seconds(burns, COMPANY[name])

    # The quick run is so short that a second is allowed for noise.
    assert slow <= 3 * quick[name] + 1, f"{name}, {burns}: {slow:.1f} s against {quick[name]:.1f} s"
