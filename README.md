# wrapdb

wrapdb is a small database that keeps tables of keys and values in a folder, and runs scripts of
transactions on them. It shows how a database can go on for ever with only a few transaction numbers.
Its counter is deliberately small, and wraps around like an odometer, yet no committed row is lost
when a number is used again.

## A first example
Build the program with `stet build`. Then make a database in the folder `data`, and run a script on it:

```sh
tmp/main init data
tmp/main run data <<'END'
create accounts
put accounts alice 100
audit: begin
put accounts alice 90
audit: get accounts alice
audit: commit
burn 1000
get accounts alice
END
```

It prints a reply for each statement:

```text
created accounts
put alice, committed as 0
audit: began
put alice, committed as 1
audit: alice = 100
audit: committed, with nothing written
burned 1000
alice = 90
```

The session named `audit` still reads 100, because it began before the second `put`. Then `burn` uses
up 1,000 transaction numbers, though the counter has only 256, and the row is still there afterward.

## How the numbers are used again
A *session* is a name under which a script runs one transaction at a time. It reads from a *snapshot*,
which is the rows that had been committed when it began. A transaction gets a number at its first
write, so readers use none.

Each `put` adds a new *version* of its row to one of the table's *pages*. A version carries a *stamp*,
which is the number of the transaction that created it, and gets another if it's replaced or deleted.
The database also keeps each number's *outcome*, which is whether that transaction committed. The
stamps and the outcomes decide who sees a version.

A number can't be used again while a version still carries it. So the database *freezes* old pages: it
marks the versions that everyone sees as *frozen*, which takes their creator's stamp off, and removes
those that nobody can see. Then it *trims* the outcomes that nothing needs any more, which frees their
numbers. This happens automatically.

The *headroom* is how many more writers can get a number before a freeze. A stamp's *age* is how many
numbers have been given out from it on. A session's age is that of the oldest number that was running
when it began and hasn't been rolled back since, or else of the number that was next.

Freezing can't pass an open session's snapshot. So the oldest sessions *hold freezing back*, and the
reports name them as its *blockers*. If one stays open until the headroom is gone, new writers are
refused. To see that happen, run examples/forgotten-session.txt on a database that was made with
`--bits 4`.

## Commands and statements
- `init FOLDER` makes a database. `--bits` is the counter's width, from 4 to 16 (default 8), and
  `--page-rows` is how many versions fit on a page, each in a *slot* (default 64).
- `run FOLDER [SCRIPT]` runs a script, or standard input. With `--manual-freeze`, it freezes only
  when the script says to.

The exit code is 0 if all went well, 1 if a statement was refused, 2 for a bad command line or script,
and 3 if the database or the output failed.

A script has a statement on each line, and a line that starts with `#` is a comment.

| Statement | What it does |
|-|-|
| `create TABLE` | Makes a table |
| `put TABLE KEY VALUE`, `delete TABLE KEY` | Writes or deletes a row |
| `get TABLE KEY`, `scan TABLE` | Reads a row, or all of them in order |
| `NAME: begin`, `NAME: commit`, `NAME: rollback` | Starts or ends a session's transaction |
| `NAME: commit frozen` | Commits, freezes the pages that the transaction wrote on, and trims the outcomes |
| `NAME: begin protected` | Starts a session that only reads, and that the limit never ends |
| `NAME: put …`, and the same with `delete`, `get` and `scan` | Works in that session. With no name, each is a transaction of its own |
| `end NAME` | Rolls that session back by force. Its later statements are refused, up to its `commit` or `rollback` |
| `warn N`, `warn off` | Sets or clears the age at which a session is warned, once for each transaction |
| `limit N`, `limit off` | Sets or clears the age at which a session is ended |
| `burn N` | Uses up N transaction numbers |
| `freeze`, `freeze N` | Freezes every page that it can, or the N oldest, and trims the outcomes |
| `status` | Shows the headroom, and the sessions that hold freezing back |
| `pages TABLE` | Shows each page's oldest stamp, and every version on it |

A value is the rest of its line, except that spaces and tabs at either end of it are dropped.

### Freezing a load as it commits
After a large load, some later write has to wait while all of it is frozen. To have the load pay for
that instead, end it with `commit frozen`. The reply then says what was frozen:

    load: committed as 3; froze 2 pages: 5 frozen, 1 removed, 1 outcome trimmed, headroom 7

That freezes each page on which the transaction created or deleted a version, earlier rows included,
and no other page. If it wrote nothing, nothing is frozen or trimmed.

**Finish the other sessions first.** One that's still open mustn't see the load, so the load's own rows
are then left to a later freeze. The commit goes through, and the reply counts only what was done.

### Sessions that stay open too long
One forgotten session can stop every writer. To prevent that, set a limit, and run backups in
protected sessions, which are then the only ones that can keep freezing from making room. The warning
age and the limit are off at first, go from 2 to the largest headroom, and are kept in the database.
Here `>` marks the statements:

    > warn 3
    ages: warn 3, limit off
    > limit 5
    ages: warn 3, limit 5
    > audit: begin
    audit: began
    > burn 20
    burned 20
    audit: warning: age 3
    audit: ended at age 5; rolled back

Sessions are checked after every statement and each burned number, in the order that they began. One
whose age comes from a writer that's still open isn't warned, since that writer is to blame.

A database from before these settings opens with both off. Once this version of wrapdb has written the
file named `catalog`, one from before them reports that file as damaged.

## Backing up
Copy the folder as a whole, while no run has it open. On Linux, for a database in `data`:

`mkdir -m 700 backup && flock data cp -r data/. backup && sync -f backup`

That waits for any run, keeps others out, and makes a separate copy that only you can read. Keep the
`/.`, or if `data` is a symbolic link, you'd copy just the link. Use a new name each time, since the
command refuses one that's taken. If it fails or is stopped, what it leaves isn't a backup.

## Costs and limits

### Memory and open files
- A run holds the whole database in memory, which takes about 250 MB for a million short rows.
- A large save needs many open files. Saving 3,000 new pages fails at `ulimit -n 128`, and works at
  256.

### Writing and reading
- Only the pages that changed are saved, but each is rewritten whole. So a large value makes writes to
  its neighbours costly: 10,000 tiny `put`s of one key beside a 20 MB value wrote 6.4 GB.
- For the same reason, scattered updates are far quicker in one transaction than in many. A million
  take seconds in one, and minutes in a thousand.
- Writes may stay in memory until they commit, or until a freeze or the end of the script saves every
  page. While many are waiting, each save for another commit looks through their pages, which takes
  about 15 ms for a million rows.
- `commit frozen` finds its pages by looking through those that can be frozen, which takes about 5 ms
  for a million unfrozen rows.
- A write may go through every slot of its page, so keep `--page-rows` to a few thousand.
- Reading a key goes through the versions that are newer than the session's snapshot or were rolled
  back, which is at most one for each number in use.

### How large a table grows
**Refreshing a table makes it grow for good.** Each `put` adds a version, only a freeze removes the old
ones, and a table never loses pages. Automatic freezing waits for a quarter of the counter, so a table
whose keys are all put once in each transaction grows to about 64 times its size at 8 bits. The limit
is 128 times if a session holds freezing back or with `--manual-freeze`, and both double with each
further bit. For 100,000 short rows, 64 refreshes take the folder from 6 MB to 387 MB, and the run to
800 MB of memory. `freeze` then frees the room for new rows, but doesn't shrink the folder.

To keep a table to twice its size, end each refresh with `commit frozen`, or follow it with `freeze`,
while no other session is open. To shrink one that has grown, `scan` it, and `put` its rows in a new
database.

### Many sessions
- **Sessions that leave almost no headroom make writes slow,** since each freeze then frees only a few
  numbers. At 8 bits, 60 writers that take turns need about four times as long as 24, and 63 over ten
  times. If `status` keeps showing less than an eighth of the headroom "after a freeze", choose a wider
  counter with `init --bits`, though that also lets a refreshed table grow more.
- Each snapshot lists the writers that were open. The most that there can be, 32,767 at once, take
  1 GB, and each session that begins then takes 64 KB more. Rolling a writer back goes through
  every open session, so undoing all of those, the oldest first, takes about ten seconds.
- While an age is set, giving out a number or finishing a writer goes through every open session too.

## What's proved
The proofs are about the *engine*, which is the database in memory, and about the order of its saves.
**That rows survive a kill or a power cut is only tested,** and so is most of the way from a script's
line to the engine, and back to its reply. The proofs don't rule out a panic, and say nothing of speed.

A *row* below is one version of a key, in one slot of a page. The *catalog* is the file that has the
settings, and says how many pages each table has.

**Numbers**
- An outcome is kept for as long as a page or an open session needs it. The numbers whose outcomes
  are kept compare in the order they were given out, wherever the counter stands.
- The oldest stamp that's tracked for a page is on that page, and none there is older.
- A new writer is refused a number exactly when that would put half of the counter in use. No two
  open sessions have the same number.

**Sessions**
- A new session sees exactly the committed rows. It goes on seeing the same ones, apart from its own
  writes, whoever else gets a number, writes, commits, rolls back or freezes.
- Only a commit changes which rows are committed. It adds those that its session created, takes away
  those that it deleted, and leaves the rest.
- A write touches only its own key in its own table, and the writer then sees the value that it put.
  A refused write stores nothing. It also rolls back its whole transaction, which is only tested.
- A scan gives all the rows that its session sees, and no others. A value that `get` gives is one that
  its session sees under that key, but that `no row` is right is only tested. The engine refuses
  neither if the session is open and the table exists.

**Sessions that stay open too long**
- A session needs outcomes from the oldest number that was running when it began and hasn't been
  rolled back since, or else from the number that was next.
- With a limit set and automatic freezing on, a writer runs out of numbers only while a protected
  session needs the oldest outcome that's kept. After each statement, only protected sessions are
  open at or past the limit.
- A session ends only by one of its own statements, by `end`, or by reaching the limit while it isn't
  protected. The end of the script is the one exception.
- Ending a session changes neither which rows are committed nor which another session sees. It's
  marked as rolled back, and none of its statements is carried out while it's marked. That the mark
  stays until its `commit` or `rollback` is only tested.
- The engine refuses every write of a protected session, and never gives it a number.

**Freezing**
- A row is frozen only if it was committed and every open snapshot sees its creation.
- Freezing and trimming change neither which rows are committed nor which an open session sees,
  whatever pages are chosen. The committed rows are also the same if a freeze stops partway, before
  it trims.
- A freeze that's due frees at least one number, and while there's headroom, at least one less than
  an eighth of the counter. With automatic freezing on, a writer runs out of numbers only while one
  of the script's open sessions needs the oldest outcome that's kept.
- The blockers are exactly the open sessions with the greatest age, unless that's 0. There are none
  only if no session holds freezing back.

**`commit frozen`**
- It leaves the same rows committed as `commit` would, and every other session sees what it saw.
- It changes only pages that its transaction wrote on. If no other session is open, it leaves all of
  those wholly frozen.
- The counts that it reports are exactly the pages that it changed, the versions that it froze and
  removed, and the outcomes that it trimmed. Putting them into words is only tested, as is how far
  it trims.

**Saving and loading**
- A page that's new or has changed stays marked as unsaved until its mark is cleared. A save for a
  reply leaves a marked page out only if it records no new commit, or if the page is in the saved
  catalog and has no stamp of such a commit. A full save leaves none out.
- A save writes a new commit to the outcomes only after its steps for the pages and the catalog have
  succeeded, and a freeze has a full save before it and after it. Replies are printed only after a
  save has succeeded, and has recorded every commit.
- Loading keeps every saved outcome, and counts any other stamp that it finds as rolled back. Each
  table gets as many pages as the catalog says, and each page that's read keeps its file's slots.

## What's only tested
Tests cover the following, and no proof does:

- That a save writes each marked page to the right file, that loading reads it from there, and that
  saves reach the disk, so that no reported commit is lost or half done. Simulated kills, power cuts
  and disk errors are tried at each file operation, and test/kill.py kills the real program.
- That a session sees at most one row for a key, that `get` and a write find it, and which writes
  are refused as conflicts. Replies are compared with a model whose numbers never wrap, with
  automatic freezing on and off. So are the headroom and the blockers' names in reports and refusals.
- When a session is warned, the order of the check's lines, and that the ages are durable before
  their reply. The model covers the first two, and simulated failures the last.
- How early freezing is due, which pages it leaves alone or takes first, and that slots are used again.
- How large a refreshed table grows, and what overlapping sessions, idle ones and large transactions
  cost.
- How many versions a read goes through, and that `init` keeps what's left of a database.
- That the first example prints what's shown, and that the backup command makes a separate copy.
  test/first-example.sh and test/backup.sh run them as they're written here.
- That each statement makes the right calls of the engine, what a session may do after a refusal, the
  rest of the reports, and the script's syntax.

## What's checked at run time
When a database is opened, it's checked that each file's checksum is right, that every stamp fits the
outcomes, that the ages fit the counter, and that no key has two committed rows. That can't catch every
mix of files from different backups, and a copy that's made during a run is such a mix.

## Reading the code
Start with src/ring.stet for the numbers, src/engine.stet for freezing, and src/database.stet for the
files. NOTES.md has the rules that must always hold, and the finer points of each statement.
