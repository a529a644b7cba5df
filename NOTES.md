# Notes

## Rules that must always hold
1. A committed row never disappears because the counter wrapped, and a deleted or rolled back one
   never comes back.
2. A kill or a power cut, even during freezing, loses no commit that was reported, and leaves no
   transaction half done.
3. New writers are refused before any stamp could become ambiguous.
4. A row is frozen only when every open snapshot sees its creation, so freezing never changes what
   a session reads.
5. An outcome is trimmed only when no page and no open session needs it.
6. With automatic freezing on, a writer runs out of numbers only while an open session prevents
   freezing, and the report names that session. With a limit set too, it's a protected session.
7. A session is ended by force only by `end`, or by reaching the limit while it isn't protected. Its
   transaction then leaves no write behind and never reads again, and nothing that another session
   reads is changed.
8. `commit frozen` commits exactly what `commit` would, freezes no page that its transaction didn't
   write on, and reports the counts of what it really did.
9. A backup that's made as README.md says keeps the rows of that moment, whatever later happens to
   the database.

## Other rules that a user would notice

### Transactions
- Sessions get snapshot isolation. A script can't wait, so the second writer of a key is refused at
  once.
- Deleting a row that the transaction can't see isn't a write, and is never refused as a conflict.
- At most half the counter, less one, is in use at once. With no headroom, reads, freezes (even by
  `commit frozen`) and writers that already have a number go on.
- Any refusal in a session rolls back its whole transaction. Its later statements are refused, even
  a `begin`, up to its `commit` or `rollback`.
- A protected session is refused any `put` or `delete`, even of a missing row or table.
- `create` isn't part of a transaction. Open sessions see the new table at once, and it's empty.

### Freezing
- Automatic freezing runs before a `put` or `delete`, even one that's then refused, and before each
  number that `burn` uses. It's due once a quarter of the counter is in use, prints nothing, and
  skips pages whose stamps are all within the last eighth. It's postponed while a session keeps it
  from freeing one less than an eighth of the counter: 31 numbers at 8 bits, and 1 at 4. With no
  headroom left, one is enough.
- `commit frozen` freezes its pages as far as `freeze` could, which may be not at all while another
  session is open, and then trims as `freeze` does, even if it froze no page. If its transaction was
  refused or ended, or isn't open, it does just what `commit` does.
- `freeze N` takes equally old pages in the order that their tables were made, and then by number.
- A freeze's reply counts each page that it changed, even if newer stamps are left on it. A version
  that it removes isn't also counted as frozen.
- `status` names a session as soon as its snapshot is behind the counter, however much headroom is
  left. If several need the same oldest number, it names them all. Its lines for the sessions begin
  with the one that needs the oldest number, and ties go by name.

### Ages
- Either of the two ages may be the larger, and `status` shows them while either is on. Digits that
  are out of range are refused, however many, and any other word but `off` is a bad line.
- Each session is checked at the age that it has when its turn comes, and the check's lines follow
  the statement's reply. A session that's ended isn't also warned. Any other is warned, even if it's
  protected, but at most once in a transaction, even if the warning age changes.
- Ending a session freezes nothing, and doesn't make the exit code 1, though a later refused
  statement does. `end` ends a protected session too. It's refused if the session has no open
  transaction, even one that was rolled back and still awaits its `commit` or `rollback`.

### Scripts and files
- Names and keys are single words, and a value can't be empty. Scans sort keys by their bytes.
- Sessions that are open when a script ends are rolled back, in order of name. A line that can't be
  parsed ends the script, and what had committed is kept.
- A reply is printed only once its work is durable, except that a write which hasn't committed needn't
  be on disk. After a kill, `pages` may not list it, though its number stays used.
- Statements that arrive together share a save, so after a kill or a disk error, commits that weren't
  reported may have been kept, in order.
- One run has a database at a time. Another waits five seconds for it, and then fails.
- `init` refuses a folder that has any of a database's files, even just a page. `run` then names a
  file that's missing.
