import random
import ./engine { Engine }
import ./planner
import ./ring { Ring }

test "the key index forgets a key once its last version has been removed" {
  ledger = Ledger.restore(Ring(4), 0, [true, false], 0) else panic("it fits")
  var table = Table("t", 2)
  table.insert("kept", "1", 0, ledger)
  table.insert("undone", "1", 1, ledger)

  expect table.freeze([0], ledger.next(), ledger).removed_keys == ["undone"]
  expect table.key_index.keys() == ["kept"]
}

test "however a key is written, the counter limits the versions that a lookup goes through" (
  seed: u32,
) {
  var rng = random.new(seed), engine = Engine(Ring(4), 2)
  engine.create_table("t")
  for _ in 0..300 {
    session = if rng.below(3) == 0 { "ann" } else { "bob" }
    if not engine.sessions.has(session) { engine.begin(session) }
    match rng.below(10) {
      0 => _ = engine.freeze(planner.freezable_pages(engine).first_items(rng.below(4)))
      1 | 2 => _ = engine.finish(session, rng.below(2) == 0)
      else => {
        value = if rng.below(3) == 0 { none } else { some("1") }
        _ = engine.write(session, "t", "a", value) catch :conflict | :out_of_numbers { false }
      }
    }

    // One for each number in use, and the one from before them.
    expect engine.tables[0].key_index.all(
      (_, places) => places.size <= engine.ledger.committed.size + 1
    )
  }
}
