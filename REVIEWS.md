# Reviews

## 2027-01-07, of 1880a8a
I found one bug in the program, which is about time, and one in README.md's advice. I found no way for
wrapping, freezing or a kill to lose a row or give a wrong answer.

### Bugs
**1. Updating a large table takes minutes if the keys don't come in the order they were loaded.**

    rows() { echo 'w: begin'; sed 's/.*/w: put t key& value&/'; echo "w: $1"; }
    { echo 'create t'; seq 1000000 | rows 'commit frozen'; } > load
    seq 1000000 | rows commit > ordered
    seq 1000000 | shuf | rows commit > shuffled
    tmp/main init a; tmp/main run a load > /dev/null; cp -r a b
    time tmp/main run a ordered > /dev/null
    time tmp/main run b shuffled > /dev/null

- Right answer: both take seconds. Each is one transaction with the same writes, at the default
  settings, and of a size that the owner uses. They leave the same rows, in about 70 MB of files.
- What it did: `ordered` took 8 s and wrote 0.4 GB to the disk. `shuffled` took **260 s and wrote
  13.7 GB**. Ending with `commit frozen`, they took 15 s and 264 s. The rows were right.
- A milder case: loading 2,000 values of 100 KB in one transaction, 200 MB in all, took 18 s and wrote
  6.5 GB.

**2. README.md's backup command, run a second time, leaves the old backup in place.** Run
`flock data cp -r data backup`, commit `put t e 1` in `data`, run the command again, and then run
`get t e` in `backup`.

- Right answer: `e = 1`, since the backup was made after that commit.
- What it did: `no row e`, with no warning. The new copy had gone to `backup/data`. Only the advice is
  at fault, so the next commit corrects it.

### Known gaps, for the owner to decide
- **One idle session defeats `commit frozen`** (the open question in NOTES.md). With a protected
  session open that had read nothing, a load of a million rows left all 15,625 pages unfrozen. The
  64th small write after it took 3.5 s, which is the ticket's complaint. In such a case the reply says
  `froze 0 pages` but names no session, and the exit code is 0.
- **An older `catalog` or `outcomes` among newer files loses committed rows silently.** With
  `--page-rows 1`, put `a`, copy the catalog, put `b` and put the copy back: `scan` shows only `a`,
  and exits with 0. An older `outcomes` brought a replaced value back. An earlier ticket accepted this.
- **Large settings are costly,** as that ticket also accepted. Loading 160,000 rows at
  `--page-rows 1000000` took 58 s, and 32,767 open writers took 1 GB.
- **A run that exits with 3 may have committed,** as NOTES.md says. With its output on a full disk, a
  `put` was kept and never reported.

### What I tried, and found right
- 1.5 million random statements on 2,000 databases, each over six runs, against a model of my own
  whose numbers never wrap. They covered every statement, 4 to 6 bits, and both ways of freezing.
  Every reply and exit code matched, including all of `pages`, `status` and the freezes' counts.
- 600 kills among commits, `commit frozen`, `freeze 1` and ended sessions. No reported commit was
  lost, and none was half kept.
- Each kind of file cut short at every length, a failed write, closed standard streams, links, private
  permissions, one database inside another, a folder moved or replaced during a run, six runs at once,
  and piping the program into itself. A large save fails with an error at `ulimit -n 128`, and works
  at 256.
- CR LF, a byte-order mark, NUL, names that look like statements, a 300 MB value, 10,000 tables, a
  page of 100,000 emptied slots, and the largest counter, age and page size.
