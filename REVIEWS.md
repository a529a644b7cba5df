# Reviews

## 2027-01-07, of 01f79f2
A second look, where the review below didn't go. I found two bugs about time, and one in README.md's
advice. I found no way for the program to lose a row or give a wrong answer. Bug 1 of the review of
1880a8a is still open.

### Bugs
**1. Forty sessions that take turns writing need minutes, where 24 need seconds.**

    pool() { echo 'create t'; seq 100000 | awk -v n=$1 '{ s = "s" $1 % n ": "
      if ($1 > n) print s "commit"; print s "begin\n" s "put t key" $1 " v" }'; }
    pool 24 > few; pool 40 > many
    tmp/main init a; time tmp/main run a few > /dev/null
    tmp/main init b; time tmp/main run b many > /dev/null

- Right answer: both take seconds. Each is 100,000 transactions of one row, at the default settings.
  No session is forgotten, nothing conflicts or is refused, and the rows take only 1,563 pages.
- What it did: 24 sessions took 11 s and wrote 0.1 GB, and 32 took 92 s. Forty took **192 s and wrote
  1.7 GB**, though the same script takes 3 s at `--bits 10`, and leaves the same rows.
- Readers do it too. With a new one beginning before each of 20,000 `put`s, the run took 1.3 s if each
  stayed for 10 writes, and 37 s if each stayed for 70.

**2. README.md's backup command makes no backup if the database is reached through a link.**

    tmp/main init disk/real; ln -s disk/real data
    printf 'create t\nput t a 1\n' | tmp/main run data
    flock data cp -r data backup
    echo 'delete t a' | tmp/main run data
    echo 'get t a' | tmp/main run backup

- Right answer: `a = 1`, since the backup was made before the `delete`.
- What it did: `no row a`, with no warning. `backup` is just another link to the live database, so it
  looks right whenever it's checked, and is lost with it. Only the advice is at fault.

**3. Idle sessions make every `put` slow, once a quarter of the counter is in use.**

    load() { echo 'create t'; seq 50000 | sed 's/.*/r&: begin/'; echo "burn $1"; echo 'w: begin'
      seq 1000000 | sed 's/.*/w: put t key& value&/'; echo 'w: commit'; }
    load 0 > fresh; load 64 > later
    tmp/main init c; time tmp/main run c fresh > /dev/null
    tmp/main init d; time tmp/main run d later > /dev/null

- Right answer: both take seconds. The load needs one number, and 63 are left. The owner chose to have
  no cap on sessions, and none of the costs in README.md applies, since no age is set and the other
  sessions only read.
- What it did: `fresh` took 3 s, and `later` took **227 s**. It takes many sessions to matter: with
  10,000 it took 35 s, and with 1,000 it took 6 s.

### Known gaps, for the owner to decide
- **Refreshing a table makes it up to 64 times as large, for good.** NOTES.md says when freezing runs
  and that a table never loses pages, but not what the two cost together. I put the same 100,000 keys
  in each of 64 transactions, at the default settings. The files went from 6 MB to 387 MB, and the run
  from 25 MB of memory to 784 MB. After a `freeze`, the files were no smaller, and one `get` still
  took 372 MB. README.md gives 250 MB for ten times as many rows. Ending each transaction with
  `commit frozen` kept it to 13 MB of files and 44 MB of memory.
- **A large value makes writes to its neighbours costly.** After one `put` of 20 MB, 10,000 `put`s of
  another, tiny row in that table wrote 6.4 GB in 9 s.
- **Spaces at either end of a value are dropped,** though README.md calls it the rest of the line.

### What I tried, and found right
- 10,655 power cuts, rebuilt from traces of the built program's writes, syncs and renames, with a
  random part of the unsynced renames kept. They fell among commits, `commit frozen`, partial freezes
  and ended sessions, and some followed an earlier cut. No reported commit was lost or half kept, even
  after the counter then wrapped. These were small saves: a large one syncs the whole file system
  instead, and I didn't cut that.
- 609 failed system calls, one to a run: syncs, writes, renames, closes, opens, reads and the lock.
  Every database then opened with whole transactions, including all that had been reported.
- Databases made by the builds of 37d0a4e, 592928e and c8fc320, each with a session rolled back, open
  in this one. Once it has written the catalog, the first two report it as damaged, as README.md says,
  and their `init` refuses the folder. The third still reads it.
- A terminal, streams that don't block, and SIGINT, SIGTERM and SIGHUP during a `burn`.
- Folder names with a newline, an escape or bytes that aren't UTF-8, a path of 4,000 bytes, and `init`
  in a folder whose `pages` holds someone's own files.
- At a million rows: 15,625 of `freeze 1` (8 s), a load over 10,000 tables (14 s), and a transaction
  for each row (45 s).

## 2027-01-07, of 1880a8a
I found one bug in the program, which is about time, and one in README.md's advice. I found no way for
wrapping, freezing or a kill to lose a row or give a wrong answer.

### Bugs
**1. Updating a large table takes minutes if the keys don't come in the order they were loaded.**

    rows() { echo 'w: begin'; sed 's/.*/w: put t key& value&/'; echo "w: $1"; }
    { echo 'create t'; seq 1000000 | rows 'commit frozen'; } > load
    seq 1000000 | rows commit > ordered
    seq 1000000 | shuf | rows commit > shuffled
    tmp/main init a; tmp/main run a load > /dev/null; cp -r a b
    time tmp/main run a ordered > /dev/null
    time tmp/main run b shuffled > /dev/null

- Right answer: both take seconds. Each is one transaction with the same writes, at the default
  settings, and of a size that the owner uses. They leave the same rows, in about 70 MB of files.
- What it did: `ordered` took 8 s and wrote 0.4 GB to the disk. `shuffled` took **260 s and wrote
  13.7 GB**. Ending with `commit frozen`, they took 15 s and 264 s. The rows were right.
- A milder case: loading 2,000 values of 100 KB in one transaction, 200 MB in all, took 18 s and wrote
  6.5 GB.

**2. README.md's backup command, run a second time, leaves the old backup in place.** Run
`flock data cp -r data backup`, commit `put t e 1` in `data`, run the command again, and then run
`get t e` in `backup`.

- Right answer: `e = 1`, since the backup was made after that commit.
- What it did: `no row e`, with no warning. The new copy had gone to `backup/data`. Only the advice is
  at fault, so the next commit corrects it.

### Known gaps, for the owner to decide
- **One idle session defeats `commit frozen`** (the open question in NOTES.md). With a protected
  session open that had read nothing, a load of a million rows left all 15,625 pages unfrozen. The
  64th small write after it took 3.5 s, which is the ticket's complaint. In such a case the reply says
  `froze 0 pages` but names no session, and the exit code is 0.
- **An older `catalog` or `outcomes` among newer files loses committed rows silently.** With
  `--page-rows 1`, put `a`, copy the catalog, put `b` and put the copy back: `scan` shows only `a`,
  and exits with 0. An older `outcomes` brought a replaced value back. An earlier ticket accepted this.
- **Large settings are costly,** as that ticket also accepted. Loading 160,000 rows at
  `--page-rows 1000000` took 58 s, and 32,767 open writers took 1 GB.
- **A run that exits with 3 may have committed,** as NOTES.md says. With its output on a full disk, a
  `put` was kept and never reported.

### What I tried, and found right
- 1.5 million random statements on 2,000 databases, each over six runs, against a model of my own
  whose numbers never wrap. They covered every statement, 4 to 6 bits, and both ways of freezing.
  Every reply and exit code matched, including all of `pages`, `status` and the freezes' counts.
- 600 kills among commits, `commit frozen`, `freeze 1` and ended sessions. No reported commit was
  lost, and none was half kept.
- Each kind of file cut short at every length, a failed write, closed standard streams, links, private
  permissions, one database inside another, a folder moved or replaced during a run, six runs at once,
  and piping the program into itself. A large save fails with an error at `ulimit -n 128`, and works
  at 256.
- CR LF, a byte-order mark, NUL, names that look like statements, a 300 MB value, 10,000 tables, a
  page of 100,000 emptied slots, and the largest counter, age and page size.
