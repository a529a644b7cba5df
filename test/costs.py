"""Measures runs of the built program, by what a busy or a slow machine doesn't change much."""
import collections
import os
import resource
import subprocess
import tempfile

PROGRAM = os.environ["PROGRAM"]

# `written` is in bytes, and `seconds` is processor time outside the kernel.
Cost = collections.namedtuple("Cost", "written seconds")


def children_so_far():
    with open("/proc/self/io") as counters:
        written = int(dict(line.split(":") for line in counters)["wchar"])
    return Cost(written, resource.getrusage(resource.RUSAGE_CHILDREN).ru_utime)


def new_database(*options):
    folder = tempfile.mkdtemp(dir=".")
    subprocess.run([PROGRAM, "init", folder, *options], check=True)
    return folder


def run(database, lines, piped=False):
    """Runs a script, of which nothing may be refused. Returns its replies and its cost."""
    with open("script", "w") as script:
        script.writelines(f"{line}\n" for line in lines)
    with open("script") as script:
        text = script.read() if piped else ""

    before = children_so_far()
    replies = subprocess.run(
        [PROGRAM, "run", database] + ([] if piped else ["script"]),
        input=text, stdout=subprocess.PIPE, text=True, check=True, timeout=300,
    ).stdout
    after = children_so_far()
    written = after.written - before.written - len(text) - len(replies)
    return replies, Cost(written, after.seconds - before.seconds)
