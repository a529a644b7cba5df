import ./writers { commit_writes }

// An engine with a 4-bit counter, two rows to a page and one table, t.
fn small_engine() -> Engine {
  var engine = Engine(Ring(4), 2)
  engine.create_table("t") catch _ { panic("it has no tables yet") }
  engine
}

// What a session sees in t, as in "a=1 b=2".
fn Engine.seen_by(self, session: Str) -> Text {
  @scan(session, "t").map(((key, value)) => "{key}={value}").join(" ")
}

fn Engine.latest(edit self) -> Text {
  @begin("reader")
  rows = @seen_by("reader")
  _ = @finish("reader", true)
  rows
}

test "a session keeps its snapshot, and sees its own writes" {
  var engine = small_engine()
  commit_writes(edit engine, ["b"], "1")
  commit_writes(edit engine, ["a"], "1")
  engine.begin("ann")
  commit_writes(edit engine, ["a"], "2")
  commit_writes(edit engine, ["b"], none)
  _ = engine.write("ann", "t", "c", "3")

  expect engine.seen_by("ann") == "a=1 b=1 c=3" and engine.get("ann", "t", "b") == "1"
  expect engine.latest() == "a=2"
  expect engine.finish("ann", true) == 4
  expect engine.latest() == "a=2 c=3"
  expect engine.tables[0].pages.size == 2
}

test "the second writer of a key is refused, unless the first rolled back" {
  var engine = small_engine()
  if each(true, false) { commit_writes(edit engine, ["a"], "0") }
  engine.begin("ann")
  engine.begin("bob")
  _ = engine.write("ann", "t", "a", "1")
  expect engine.write("bob", "t", "a", "2") fails :conflict

  commits = each(true, false)
  _ = engine.finish("ann", commits)
  if commits {
    expect engine.write("bob", "t", "a", "2") fails :conflict
  } else {
    _ = engine.write("bob", "t", "a", "2")
    expect engine.seen_by("bob") == "a=2"
  }
}

test "with no headroom, new writers are refused, while readers and earlier writers go on" {
  var engine = small_engine()
  engine.begin("early")
  _ = engine.write("early", "t", "a", "1")
  for count in 0..6 { commit_writes(edit engine, ["b"], "{count}") }

  engine.begin("late")
  expect engine.write("late", "t", "c", "1") fails :out_of_numbers
  expect engine.seen_by("late") == "b=5"

  _ = engine.write("early", "t", "a", "2")
  expect engine.finish("early", true) == 0
  expect engine.latest() == "a=2 b=5"
}

test "deleting a row that isn't there takes no number" {
  var engine = small_engine()
  engine.begin("ann")
  expect not engine.write("ann", "t", "a", none)
  expect engine.finish("ann", true) is none
}

test "names are checked" {
  var engine = small_engine()
  engine.begin("ann")
  expect engine.create_table("t") fails :table_exists
  expect engine.begin("ann") fails :already_open
  expect engine.get("ann", "u", "a") fails :no_such_table
  expect engine.finish("bob", true) fails :not_open
}

fn Engine.freeze_pages(edit self, page_indexes: [Int]) -> FreezeCounts {
  @freeze(page_indexes.map(page => PageId { table: 0, page }))
}

test "a frozen row outlives many turns of the counter, and dead ones give up their slots" {
  var engine = small_engine()
  commit_writes(edit engine, ["old"], "1")
  for count in 0..100 {
    commit_writes(edit engine, ["busy"], "{count}")
    _ = engine.freeze_pages(List.filled_by(engine.tables[0].pages.size, page => page))
    expect engine.latest() == "busy={count} old=1"
  }

  expect engine.ledger.wraps() == 6 and engine.tables[0].pages.size == 2
}

test "a row isn't frozen or removed while an open snapshot could tell" {
  var engine = small_engine()
  commit_writes(edit engine, ["a"], "1")
  engine.begin("ann")
  commit_writes(edit engine, ["a"], "2")

  expect engine.freeze_pages([0]) == FreezeCounts { pages: 1, frozen: 1, trimmed: 1 }
  expect engine.seen_by("ann") == "a=1" and engine.latest() == "a=2"

  _ = engine.finish("ann", true)
  expect engine.freeze_pages([0]) == FreezeCounts { pages: 1, frozen: 1, removed: 1, trimmed: 1 }
  expect engine.latest() == "a=2"
}

test "a page that wasn't frozen keeps its outcomes" {
  var engine = small_engine()
  for key in ["a", "b", "c"] { commit_writes(edit engine, [key], "1") }
  expect engine.freeze_pages([1]).trimmed == 0
  expect engine.freeze_pages([0]).trimmed == 3
}

test "work that was rolled back stays undone when its number commits on a later turn" {
  var engine = small_engine()
  commit_writes(edit engine, ["kept"], "1")
  engine.begin("ann")
  _ = engine.write("ann", "t", "kept", none)
  _ = engine.write("ann", "t", "undone", "1")
  _ = engine.finish("ann", false)
  expect engine.freeze_pages([0]) == FreezeCounts { pages: 1, frozen: 1, removed: 1, trimmed: 2 }

  for _ in 0..20 {
    engine.begin("idle")
    _ = engine.writer_number("idle")
    _ = engine.finish("idle", true)
    expect engine.latest() == "kept=1"
    _ = engine.freeze([])
  }
}

test "a session needs the oldest writer that it began beside and that wasn't rolled back" {
  var engine = small_engine()
  for _ in 0..each(0, 14) {
    commit_writes(edit engine, ["old"], "1")
    _ = engine.freeze_pages([0])
  }

  writers: List<Text> = ["a", "b", "c"]
  var numbers = List<Stamp>()
  for name in writers {
    engine.begin(name)
    _ = engine.write(name, "t", name, "1")
    numbers.push(engine.writer_number(name))
  }

  commit_writes(edit engine, ["old"], "2")
  engine.begin("ann")
  next = engine.ledger.next()
  engine.begin("late")
  _ = engine.writer_number("late")
  _ = engine.finish("late", false)

  for at in each([0, 1, 2], [0, 2, 1], [1, 0, 2], [1, 2, 0], [2, 0, 1], [2, 1, 0]) {
    commits = each(true, false)
    stamp = engine.finish(writers[at], commits)
    if not commits { numbers.retain(number => stamp != number) }
    expect engine.sessions["ann"].floor == (numbers.first() else next)

    _ = engine.freeze_pages(List.filled_by(engine.tables[0].pages.size, page => page))
    expect engine.seen_by("ann") == "old=2"
  }

  expect engine.ledger.oldest == (numbers.first() else next)
}
