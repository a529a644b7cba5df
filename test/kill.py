#!/usr/bin/env python3
"""Kills the built program while it commits and freezes, and checks what the next run finds."""
import os
import random
import subprocess
import time

PROGRAM = os.environ["PROGRAM"]
TABLES = ["t", "u"]
KEYS = ["a", "b", "c"]


def run(script):
    return subprocess.run(
        [PROGRAM, "run", "db"], input=script, text=True, capture_output=True, check=True
    ).stdout


def set_all(value):
    puts = "".join(f"w: put {table} {key} {value}\n" for table in TABLES for key in KEYS)
    return f"w: begin\n{puts}w: commit\n"


def rows_with(value):
    rows = "".join(f"  {key} = {value}\n" for key in KEYS)
    return "".join(f"4 rows in {table}\n{rows}  old = kept\n" for table in TABLES)


def temporary_files():
    return [name for name in os.listdir("db/pages") if name.startswith(".")]


subprocess.run([PROGRAM, "init", "db", "--bits", "4", "--page-rows", "2"], check=True)
run("".join(f"create {table}\nput {table} old kept\n" for table in TABLES) + set_all(0))

delays = random.Random(1)
current = 0
for _ in range(40):
    # With a 4-bit counter, nearly all of the time is spent freezing.
    with open("script", "w") as script:
        script.writelines(set_all(current + step) for step in range(1, 3000))
    with open("replies", "w+") as replies:
        process = subprocess.Popen([PROGRAM, "run", "db", "script"], stdout=replies)
        time.sleep(delays.uniform(0.01, 0.15))
        process.kill()
        process.wait()
        replies.seek(0)
        reported = current + replies.read().count("committed")

    current = int(run("get t a").removeprefix("a = "))
    assert current >= reported, f"commit {reported} was reported, but only {current} was kept"
    assert run("scan t\nscan u") == rows_with(current)

assert run("burn 40\nscan t\nscan u") == "burned 40\n" + rows_with(current)

# A kill in the middle of a large save leaves temporary files, which the next run removes.
with open("script", "w") as script:
    script.write("w: begin\n")
    script.writelines(f"w: put t key{number} lost\n" for number in range(50_000))
process = subprocess.Popen([PROGRAM, "run", "db", "script"], stdout=subprocess.DEVNULL)
while process.poll() is None and len(temporary_files()) < 2:
    pass
process.kill()
process.wait()
assert run("scan t\nscan u") == rows_with(current)
assert temporary_files() == []
