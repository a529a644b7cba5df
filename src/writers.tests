// Helpers for the tests that write to an engine directly.
import ./engine { Engine }

// Begins a session and sets these keys in it, or deletes them if `value` is none.
pub fn begin_and_write(
  edit engine: Engine,
  session: Str,
  keys: [Str],
  value: Str?,
  table: Str = "t",
) {
  engine.begin(session)
  for key in keys { _ = engine.write(session, table, key, value) }
}

// The same, in a transaction that then commits.
pub fn commit_writes(edit engine: Engine, keys: [Str], value: Str?, table: Str = "t") {
  begin_and_write(edit engine, "writer", keys, value, table)
  _ = engine.finish("writer", true)
}
