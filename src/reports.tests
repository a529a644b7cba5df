import ./ring { Ring }
import ./writers { begin_and_write, commit_writes }

// The counter has just wrapped. Ann reads from before that, and Bob is writing.
fn busy_engine() -> Engine {
  var engine = Engine(Ring(4), 2)
  for name in ["t", "empty"] { engine.create_table(name) }
  for count in 0..14 {
    commit_writes(edit engine, ["a"], "{count}")
    _ = engine.freeze(planner.freezable_pages(engine))
  }

  commit_writes(edit engine, ["b"], "1")
  engine.begin("ann")
  begin_and_write(edit engine, "undone", ["c"], "1")
  _ = engine.finish("undone", false)
  begin_and_write(edit engine, "bob", ["b"], none)
  engine
}

test "the status gives the headroom, and names the blocker" {
  expect status(busy_engine()) == """
    headroom: 4 of 7, or 5 after a freeze
    blocked by: ann, at 15 (age 2)
    counter: next 1 of 0..15, wrapped 1 time
    outcomes: 3 kept, from 14
    table t: 2 pages, 2 unfrozen, oldest stamp 14 (age 3)
    table empty: 0 pages, 0 unfrozen
    session ann: reading, needs outcomes from 15 (age 2)
    session bob: writing as 0, needs outcomes from 0 (age 1)
    """
}

test "the status goes by age across the wrap, and then by name" {
  var engine = Engine(Ring(4), 1)
  engine.create_table("t")
  for count in 0..15 {
    commit_writes(edit engine, ["a"], "{count}")
    _ = engine.freeze(planner.freezable_pages(engine))
  }

  // The first page gets the newer stamp, which is also the smaller number.
  for name in ["dan", "cat"] { engine.begin(name) }
  commit_writes(edit engine, ["b"], "1")
  commit_writes(edit engine, ["a"], none)
  for name in ["bob", "ann"] { engine.begin(name) }

  expect status(engine) == """
    headroom: 5 of 7, or 5 after a freeze
    blocked by: cat, dan, at 15 (age 2)
    counter: next 1 of 0..15, wrapped 1 time
    outcomes: 2 kept, from 15
    table t: 2 pages, 2 unfrozen, oldest stamp 15 (age 2)
    session cat: reading, needs outcomes from 15 (age 2)
    session dan: reading, needs outcomes from 15 (age 2)
    session ann: reading, needs outcomes from 1 (age 0)
    session bob: reading, needs outcomes from 1 (age 0)
    """
  expect engine.tables[0].pages.filter_map(page => page.oldest) == [0, 15]
}

test "the status of a new database" {
  expect status(Engine(Ring(8), 64)) == """
    headroom: 127 of 127, or 127 after a freeze
    blocked by: nobody
    counter: next 0 of 0..255, wrapped 0 times
    outcomes: 0 kept, from 0
    """
}

test "the pages show every stamp" {
  engine = busy_engine()
  expect pages(engine.tables[0], engine.ledger) == """
    2 pages in t
      page 0: oldest stamp 14 (age 3)
        b = 1  [created by 14; deleted by 0, running]
        a = 13  [frozen]
      page 1: oldest stamp 15 (age 2)
        c = 1  [created by 15, rolled back]
    """
}
