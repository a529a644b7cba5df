# Notes

## Open questions
SPEC.md is a short brief. These are the choices that its owner is likeliest to want changed.

- **How small is the counter?** It's chosen when a database is made, from 4 to 16 bits.
- **What happens to a session that prevents freezing?** Nothing. It's named in reports, and writers
  are refused until it ends. It's never ended by force.
- **Which isolation do sessions get?** Snapshot isolation. A script can't wait, so the second
  writer of a key is refused at once.

## Rules that must always hold
1. A committed row never disappears because the counter wrapped, and a deleted or rolled back one
   never comes back.
2. A kill or a power cut, even during freezing, loses no commit that was reported, and leaves no
   transaction half done.
3. New writers are refused before any stamp could become ambiguous.
4. A row is frozen only when every open snapshot sees its creation, so freezing never changes what
   a session reads.
5. An outcome is trimmed only when no page and no open session needs it.
6. With automatic freezing on, a writer runs out of numbers only while an open session prevents
   freezing, and the report names that session.
