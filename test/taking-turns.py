#!/usr/bin/env python3
"""Sessions that overlap for longer, but leave headroom, don't make the same writes much dearer."""
import costs

ROWS = 5000


def writers(count):
    for key in range(ROWS + count):
        name = f"s{key % count}"
        if key >= count:
            yield f"{name}: commit"
        if key < ROWS:
            yield from [f"{name}: begin", f"{name}: put t key{key} v"]


def readers(stay):
    for key in range(ROWS):
        if key >= stay:
            yield f"r{key - stay}: commit"
        yield from [f"r{key}: begin", f"put t key{key} v"]


def bytes_written(lines):
    database = costs.new_database()
    _, cost = costs.run(database, ["create t", *lines])
    assert costs.run(database, ["scan t"])[0].startswith(f"{ROWS:,} rows in t\n")
    return cost.written


for sessions, few, many in [(writers, 24, 40), (readers, 10, 70)]:
    quick, slow = bytes_written(sessions(few)), bytes_written(sessions(many))
    assert slow <= 3 * quick, f"{sessions.__name__}: {slow:,} bytes at {many}, {quick:,} at {few}"
