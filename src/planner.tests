import ./ring { Bits, Ring }
import ./writers { commit_writes }

// An engine with one row to a page, and the tables t and u.
fn two_tables(bits: Bits = 4) -> Engine {
  var engine = Engine(Ring(bits), 1)
  for name in ["t", "u"] {
    engine.create_table(name) catch _ { panic("the names differ") }
  }

  engine
}

fn id(table: Int, page: Int) -> PageId { PageId { table, page } }

test "pages are chosen by age, across tables, and young ones are left alone" {
  var engine = two_tables(), planner = Planner()
  commit_writes(edit engine, ["a"], "1", table: "u")
  commit_writes(edit engine, ["b"], "1")
  commit_writes(edit engine, ["c"], "1", table: "u")
  expect planner.due_pages(engine) is none

  commit_writes(edit engine, ["d"], "1")
  expect planner.due_pages(engine) is some(pages) and pages == [id(1, 0), id(0, 0)]
  expect freezable_pages(engine) == [id(1, 0), id(0, 0), id(1, 1), id(0, 1)]
}

test "equally old pages go by table, and then by number" {
  var engine = two_tables()
  engine.begin("writer")
  for key in ["a", "b"] {
    for table in ["u", "t"] { _ = engine.write("writer", table, key, "1") }
  }

  _ = engine.finish("writer", true)
  expect freezable_pages(engine) == [id(0, 0), id(0, 1), id(1, 0), id(1, 1)]
}

test "on a wider counter, freezing is still due at a quarter, and leaves the last eighth" {
  (bits, quarter) = each((5, 8), (8, 64))
  var engine = two_tables(bits), planner = Planner()
  for count in 0..quarter {
    expect planner.due_pages(engine) is none
    commit_writes(edit engine, ["{count}"], "1")
  }

  expect planner.due_pages(engine) is some(pages)
    and pages == List.filled_by(quarter / 2, page => id(0, page))
}

test "freezing when it's due keeps writers going" {
  var engine = two_tables(), planner = Planner()
  for count in 0..100 {
    if planner.due_pages(engine) is some(pages) { expect engine.freeze(pages).trimmed > 0 }
    commit_writes(edit engine, ["{count}"], "1")
    expect engine.ledger.headroom() >= 3
  }
}

test "a writer's pages are those where it created or deleted a version, if they can be frozen" {
  var engine = two_tables()
  for key in ["a", "b"] { commit_writes(edit engine, [key], "1") }
  engine.begin("load")
  _ = engine.write("load", "t", "b", none)
  _ = engine.write("load", "u", "a", "1")
  commit_writes(edit engine, ["b"], "1", table: "u")
  engine.begin("reader")
  expect engine.finish("load", true) == 2

  // While the reader is open, only the creation of t's b can be frozen.
  expect pages_written_by(2, engine) == [id(0, 1)]
  _ = engine.finish("reader", true)
  expect pages_written_by(2, engine) == [id(0, 1), id(1, 0)]
}

test "the sessions with the oldest snapshot are the blockers" {
  var engine = two_tables(), planner = Planner()
  engine.begin("bob")
  engine.begin("ann")
  expect blockers(engine).is_empty()

  commit_writes(edit engine, ["a"], "1")
  engine.begin("cat")
  for key in ["b", "c", "d"] { commit_writes(edit engine, [key], "1") }
  expect blockers(engine) == ["ann", "bob"]
  expect planner.due_pages(engine) is none and freezable_pages(engine).is_empty()

  for name in ["ann", "bob"] { _ = engine.finish(name, false) }
  expect blockers(engine) == ["cat"]
  expect planner.due_pages(engine) is some(pages) and pages == [id(0, 0)]
}

// Each session begins, sees `stay` numbers given out, and commits. Every length is tried that
// leaves a writer any headroom.
test "however long sessions overlap, a freeze lasts a tenth of the counter, or all the headroom" {
  set_time_limit(120s)
  run_as_written()
  var engine = two_tables(each(6, 8)), planner = Planner()
  ring = engine.ledger.ring
  sessions_write = each(true, false)
  stay = each(1..=(if sessions_write { ring.half / 2 } else { ring.capacity() }))

  var quiet_until = 0
  for turn in 0..2 * ring.size() {
    if turn >= stay { _ = engine.finish("s{turn - stay}", true) }
    engine.begin("s{turn}")
    if planner.due_pages(engine) is some(pages) {
      expect turn >= quiet_until
      _ = engine.freeze(pages)
      quiet_until = turn + min(ring.size() / 10, engine.ledger.headroom())
    }

    if sessions_write {
      _ = engine.write("s{turn}", "t", "{turn}", "1")
    } else {
      commit_writes(edit engine, ["{turn}"], "1")
    }
  }
}

test "a session that postponed freezing no longer does once it has begun again" {
  var engine = two_tables(8), planner = Planner()
  commit_writes(edit engine, ["first"], "1")
  engine.begin("ann")
  for count in 0..63 { commit_writes(edit engine, ["{count}"], "1") }
  expect planner.due_pages(engine) is none

  _ = engine.finish("ann", true)
  engine.begin("ann")
  expect planner.due_pages(engine) is some(pages) and pages.size == 32
}

test "freezing is postponed until it can free 31 of 256 numbers, or there's no headroom" {
  var engine = two_tables(8), planner = Planner()
  (freeable, due_at) = each((1, 127), (30, 127), (31, 64))
  for count in 0..due_at {
    if count == freeable { engine.begin("ann") }
    expect planner.due_pages(engine) is none
    commit_writes(edit engine, ["{count}"], "1")
  }

  expect planner.due_pages(engine) is some(pages) and pages.size == freeable
}
