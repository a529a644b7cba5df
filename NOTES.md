# Notes

## Open questions
None.

## Rules that must always hold
1. A committed row never disappears because the counter wrapped, and a deleted or rolled back one
   never comes back.
2. A kill or a power cut, even during freezing, loses no commit that was reported, and leaves no
   transaction half done.
3. New writers are refused before any stamp could become ambiguous.
4. A row is frozen only when every open snapshot sees its creation, so freezing never changes what
   a session reads.
5. An outcome is trimmed only when no page and no open session needs it.
6. With automatic freezing on, a writer runs out of numbers only while an open session prevents
   freezing, and the report names that session.
7. With a limit set and automatic freezing on, a writer runs out of numbers only while a protected
   session is in the way.
8. A session is ended by force only by `end`, or by reaching the limit while it isn't protected.
9. An ended transaction leaves no write behind and never reads again, and ending it changes nothing
   that another session reads.
10. `commit frozen` commits exactly what `commit` would.
11. `commit frozen` freezes no page that its transaction didn't write on.
12. The counts in the reply to `commit frozen` say what was really done.
13. A backup that's made as README.md says keeps the rows of that moment, whatever later happens to
    the database.

## Other rules that a user would notice
- A snapshot is taken at `begin`. A transaction gets its number at its first write, so readers use
  none, though their snapshots hold freezing back.
- Sessions get snapshot isolation. A script can't wait, so the second writer of a key is refused at
  once.
- A session needs outcomes from the oldest number that was running when it began and hasn't since
  been rolled back, or else from the number that was next. Its age is that number's.
- At most half the counter, less one, is in use at once. With no headroom, reads, freezes and writers
  that already have a number go on.
- Automatic freezing runs before a write, once a quarter of the counter is in use. It prints nothing,
  and skips pages whose stamps are all within the last eighth. A `put` or `delete` that's refused
  still starts a freeze that's due, also in a protected session.
- Automatic freezing is put off while a session keeps it from freeing a quarter of the largest
  headroom, rounded down: 31 numbers at 8 bits, and 1 at 4. With no headroom left, one is enough.
- `commit frozen` takes the pages on which its transaction created or deleted a version, in every
  table. With no other session open, it leaves them wholly frozen, earlier rows included. It then
  trims as `freeze` does, even if it froze no page. It needs no headroom, and `--manual-freeze` makes
  no difference.
- While another session is open, rule 4 wins: `commit frozen` commits, and freezes its pages only as
  far as `freeze` could, which leaves its own rows to a later freeze. The reply counts just that, and
  may say `froze 0 pages`.
- If its transaction wrote nothing, was refused or ended, or isn't open, `commit frozen` does just
  what `commit` does, and neither freezes nor trims.
- A freeze's reply counts each page that it changed, even if newer stamps are left on it. A version
  that it removes isn't also counted as frozen.
- `freeze N` takes equally old pages in the order that their tables were made, and then by number.
- Freezing a page also removes the versions on it that nobody can see. Their slots are used again,
  and a table never loses pages.
- `status` names a session as soon as its snapshot is behind the counter, however much headroom is
  left. If several need the same oldest number, it names them all. Its lines for the sessions begin
  with the one that needs the oldest number, and ties go by name.
- Any refusal in a session rolls back its whole transaction. Its later statements are refused, even
  a `begin`, up to its `commit` or `rollback`. So are those of a session that was ended.
- Ending a session freezes nothing, and doesn't make the exit code 1, though a later refused
  statement does. `end` is refused if the session has no open transaction, even one that was rolled
  back and still awaits its `commit` or `rollback`.
- The warning age and the limit are each off, as they are at first, or from 2 to the largest
  headroom. Other digits are refused, however many, and anything else is a bad line. Either age may
  be the larger. They're kept in the database, and `status` shows them while either is on.
- After every statement, and each number that `burn` uses, the open sessions are checked in the order
  that they began, each at the age that it has by then. One that has reached the limit is ended,
  unless it's protected. Otherwise one that has reached the warning age is warned. Those lines follow
  the statement's reply, and `--manual-freeze` makes no difference.
- A transaction is warned at most once, even if the warning age changes. It isn't warned while its
  age comes from a writer that was running when it began and is still open.
- A protected session is refused any `put` or `delete`, even of a missing row or table. It's warned,
  `end` ends it, and it holds freezing back as any reader does.
- Deleting a row that the transaction can't see isn't a write, and is never refused as a conflict.
- `create` isn't part of a transaction. Open sessions see the new table at once, and it's empty.
- Sessions that are open when a script ends are rolled back, in order of name. A line that can't be
  parsed ends the script, and what had committed is kept.
- A reply is printed only once its work is durable, except that a write which hasn't committed needn't
  be on disk. After a kill, `pages` may not list it, though its number stays used. A script that
  ends saves every page.
- Statements that arrive together share a save, so after a kill or a disk error, commits that weren't
  reported may have been kept, in order.
- One run has a database at a time. Another waits five seconds for it, and then fails.
- `init` refuses a folder that has any of a database's files, even just a page. `run` then names a
  file that's missing.
- Names and keys are single words, and a value can't be empty. Scans sort keys by their bytes.
