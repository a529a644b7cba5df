# Notes

## Open questions
SPEC.md is a short brief. These are the choices that its owner is likeliest to want changed.

- **How small is the counter?** It's chosen when a database is made, from 4 to 16 bits.
- **What happens to a session that prevents freezing?** Nothing. It's named in reports, and writers
  are refused until it ends. It's never ended by force.
- **Which isolation do sessions get?** Snapshot isolation. A script can't wait, so the second
  writer of a key is refused at once.
- **Must a mix of files from different times be refused?** Only some are. An older copy of a frozen
  page can lose rows, or bring deleted ones back, without a word. Catching them all needs a new
  format, in which each commit records a version for every page.
- **Should open sessions or the size of a page be limited?** Neither is. Tens of thousands of open
  writers take a gigabyte, and pages of 100,000 rows make writes slow.

## Rules that must always hold
1. A committed row never disappears because the counter wrapped, and a deleted or rolled back one
   never comes back.
2. A kill or a power cut, even during freezing, loses no commit that was reported, and leaves no
   transaction half done.
3. New writers are refused before any stamp could become ambiguous.
4. A row is frozen only when every open snapshot sees its creation, so freezing never changes what
   a session reads.
5. An outcome is trimmed only when no page and no open session needs it.
6. With automatic freezing on, a writer runs out of numbers only while an open session prevents
   freezing, and the report names that session.

## Other rules that a user would notice
- A snapshot is taken at `begin`. A transaction gets its number at its first write, so readers use
  none, though their snapshots hold freezing back.
- At most half the counter, less one, is in use at once. With no headroom, reads, freezes and writers
  that already have a number go on.
- Automatic freezing runs before a write, once a quarter of the counter is in use. It prints nothing,
  and skips pages whose stamps are all within the last eighth.
- `freeze N` takes equally old pages in the order that their tables were made, and then by number.
- Freezing a page also removes the versions on it that nobody can see. Their slots are used again,
  and a table never loses pages.
- `status` names a session as soon as its snapshot is behind the counter, however much headroom is
  left. If several need the same oldest number, it names them all. Its lines for the sessions begin
  with the one that needs the oldest number, and ties go by name.
- Any refusal in a session rolls back its whole transaction. Its later statements are refused, even
  a `begin`, up to its `commit` or `rollback`.
- Deleting a row that the transaction can't see isn't a write, and is never refused as a conflict.
- `create` isn't part of a transaction. Open sessions see the new table at once, and it's empty.
- Sessions that are open when a script ends are rolled back, in order of name. A line that can't be
  parsed ends the script, and what had committed is kept.
- A reply is printed only once its work is durable. Statements that arrive together share a save, so
  after a kill or a disk error, commits that weren't reported may have been kept, in order.
- One run has a database at a time. Another waits five seconds for it, and then fails.
- `init` refuses a folder that has any of a database's files, even just a page. `run` then names a
  file that's missing.
- Names and keys are single words, and a value can't be empty. Scans sort keys by their bytes.
