# wrapdb

A versioned store whose transaction numbers wrap around like an odometer. It runs scripted sessions
over several tables, tracks each page's oldest stamp, and freezes old rows before their stamps could
seem to come from the future. Then it trims its file of outcomes, and uses the numbers again.

## Running it

    stet build
    tmp/main init data --bits 4
    tmp/main run data examples/forgotten-session.txt

That script wraps the counter twice, and then leaves a session open until a writer is refused:

    created accounts
    put alice, committed as 0
    put bob, committed as 1
    burned 40
    1 page in accounts
      page 0: frozen
        alice = 100  [frozen]
        bob = 50  [frozen]
    audit: began
    put alice, committed as 10
    burned 6
    refused: out of transaction numbers, and freezing is blocked by audit
    headroom: 0 of 7, or 0 after a freeze
    blocked by: audit, at 10 (age 7)
    counter: next 1 of 0..15, wrapped 3 times
    outcomes: 7 kept, from 10
    table accounts: 1 page, 1 unfrozen, oldest stamp 10 (age 7)
    session audit: reading, needs outcomes from 10 (age 7)
    audit: alice = 100
    audit: committed, with nothing written
    froze 1 page: 1 frozen, 1 removed, 7 outcomes trimmed, headroom 7
    put bob, committed as 1

- `init FOLDER` makes a database. `--bits` is the counter's width, from 4 to 16 (default 8), and
  `--page-rows` is how many row versions fit on a page (default 64).
- `run FOLDER [SCRIPT]` runs a script, or standard input. With `--manual-freeze`, it freezes only
  when the script says to.

The exit code is 0 if all went well, 1 if a statement was refused (as above), 2 for a bad command
line or script, and 3 if the database or the output failed.

| Statement | What it does |
|-|-|
| `create TABLE` | Makes a table |
| `put TABLE KEY VALUE`, `delete TABLE KEY` | Writes a row. The value is the rest of the line |
| `get TABLE KEY`, `scan TABLE` | Reads a row, or all of them in order |
| `NAME: begin`, `NAME: commit`, `NAME: rollback` | Starts or ends a session's transaction |
| `NAME: put …`, and the same with `delete`, `get` and `scan` | Works in that session. With no name, each is a transaction of its own |
| `burn N` | Uses up N transaction numbers |
| `freeze`, `freeze N` | Freezes every page that it can, or the N oldest, and trims the outcomes |
| `status` | Shows the headroom, and the sessions that hold freezing back |
| `pages TABLE` | Shows each page's oldest stamp, and every version on it |

A line that starts with `#` is a comment. *Headroom* is how many more writers can get a number before
a freeze, and a stamp's *age* is how many numbers have been given out from it on.

## How it works
Start with src/ring.stet for the numbers, src/engine.stet for freezing, and src/database.stet for the
files. A run holds the whole database in memory, about 250 MB for a million short rows, and rewrites
only the pages that changed. Each snapshot lists the writers that were open, so the most that there
can be, 32,767 at once, take 2 GB.

## What's proved
- Every stamp on a page, and the bounds of every open snapshot, are among the numbers whose outcomes
  are kept, or the next one. That holds after every call of the engine, and after loading. Those
  numbers compare in the order they were given out, wherever the counter stands.
- A new writer is refused a number exactly when one more would stretch them to half the counter.
- A new snapshot sees exactly the transactions that have committed.
- A row is frozen only if it was committed and every open snapshot sees its creation.
- Freezing and trimming change neither which versions are committed nor which an open session sees,
  whatever pages are chosen. The committed ones are also the same if only some pages are frozen and
  nothing is trimmed, which is what a kill leaves.
- A save writes the outcomes only after its steps for the pages and the catalog have succeeded, and
  a freeze has a save before it and after it.

## What's only tested
- That those saves reach the disk, so that no reported commit is lost or half done. Simulated kills,
  power cuts and disk errors are tried at each file operation, and test/kill.py kills the real program.
- Reads and writes themselves, conflicts, the headroom after a freeze and the blocking sessions.
  Replies are compared with a model whose numbers never wrap.
- That freezing comes in time, the choice of pages, the rest of the reports, and the script's syntax.

Each file's checksum is checked when a database is opened, and so is that every stamp fits the
outcomes. That can't catch every mix of files from different backups, so copy the folder as a whole.
