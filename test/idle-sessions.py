#!/usr/bin/env python3
"""Idle sessions don't slow a load once they hold freezing back."""
import costs


def seconds(burned):
    readers = [f"r{number}: begin" for number in range(50_000)]
    puts = [f"w: put t key{key} value{key}" for key in range(200_000)]
    lines = ["create t", *readers, f"burn {burned}", "w: begin", *puts, "w: commit"]
    replies, cost = costs.run(costs.new_database(), lines)
    assert f"w: committed as {burned}\n" in replies
    return cost.seconds


quick, slow = seconds(0), seconds(64)
# The quick run is so short that a second is allowed for noise.
assert slow <= 3 * quick + 1, f"{slow:.1f} s after burn 64, and {quick:.1f} s after burn 0"
