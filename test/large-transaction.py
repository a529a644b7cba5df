#!/usr/bin/env python3
"""A large transaction writes its pages about once, in any order, from a file or from a pipe."""
import random
import shutil

import costs


def transaction(keys, value, ending="commit"):
    return ["w: begin", *(f"w: put t key{key} {value}" for key in keys), f"w: {ending}"]


ordered = range(200_000)
shuffled = random.Random(1).sample(ordered, len(ordered))
loaded = costs.new_database()
costs.run(loaded, ["create t", *transaction(ordered, "old", "commit frozen")])


def bytes_to_update(keys, piped, other_commits=0):
    database = shutil.copytree(loaded, "copy")
    lines = transaction(keys, "new")
    for count in range(other_commits):
        lines.insert(count * len(keys) // other_commits, f"put t other {count}")
    _, cost = costs.run(database, lines, piped)
    assert costs.run(database, ["scan t"])[0].count(" = new\n") == len(keys)
    shutil.rmtree(database)
    return cost.written


quick = bytes_to_update(ordered, piped=False)
for piped in [False, True]:
    slow = bytes_to_update(shuffled, piped)
    assert slow <= 3 * quick, f"{slow:,} bytes when shuffled, and {quick:,} in order"

    # These come to 200 MB.
    database = costs.new_database()
    _, cost = costs.run(database, ["create t", *transaction(range(2000), "x" * 100_000)], piped)
    assert cost.written < 10**9, f"{cost.written:,} bytes for large values"
    shutil.rmtree(database)

slow = bytes_to_update(shuffled, piped=False, other_commits=100)
assert slow <= 3 * quick, f"{slow:,} bytes beside other commits, and {quick:,} in order"
