import system { FakeDisk }
import ./ages { Ages }
import ./planner
import ./writers { begin_and_write, commit_writes }

with Fs, Disk, FileInfo, FileControl = FakeDisk.new()

// A new database with a 4-bit counter, one row to a page and one table, t.
fn small_database() -> Database {
  create("db", 4, 1)
  var database = open("db")
  database.engine.create_table("t")
  database
}

// Opens the database afresh, and returns what's in t, as in "a=1 b=2".
fn rows_on_disk() -> Text {
  var database = open("db")
  database.engine.begin("reader")
  database.engine.scan("reader", "t").map(((key, value)) => "{key}={value}").join(" ")
}

test "a restart keeps what had committed, and rolls back what was running" {
  var database = small_database()
  commit_writes(edit database.engine, ["a", "b"], "1")
  begin_and_write(edit database.engine, "ann", ["a", "c"], "2")
  database.save(:everything)
  _ = take database

  expect rows_on_disk() == "a=1 b=1"
  var reopened = open("db")
  commit_writes(edit reopened.engine, ["a"], "3")
  reopened.save(:everything)
  _ = take reopened
  expect rows_on_disk() == "a=3 b=1"
}

test "a number that reached a page, but not the outcomes, isn't given out again" {
  var database = small_database()
  commit_writes(edit database.engine, ["a"], "1")
  database.save(:everything)
  commit_writes(edit database.engine, ["a"], "lost")
  database.save_pages(database.unsaved_pages())
  _ = take database

  var reopened = open("db")
  expect reopened.engine.ledger.next() == 2
  commit_writes(edit reopened.engine, ["b"], "1")
  reopened.save(:everything)
  _ = take reopened
  expect rows_on_disk() == "a=1 b=1"
}

test "freezing shrinks the file of outcomes" {
  var database = small_database()
  for count in 0..7 { commit_writes(edit database.engine, ["a"], "{count}") }
  database.save(:everything)
  full_size = io.read("db/outcomes").size

  expect database.freeze(planner.freezable_pages(database.engine)).trimmed == 7
  expect io.read("db/outcomes").size < full_size
  _ = take database
  expect rows_on_disk() == "a=6"
}

test "damage is reported, and never read as an empty page or a rollback" {
  var database = small_database()
  commit_writes(edit database.engine, ["a"], "1")
  database.save(:everything)
  _ = take database

  name = each("catalog", "outcomes", "pages/0.0")
  Fs.files["db/{name}"][5] ^= 1
  expect open("db") fails Problem.damaged(file) and file == name
  io.Folder.open_to_edit("db").remove(name)
  expect open("db") fails io.Error { reason: :missing, .. }
}

test "a page from before its outcomes were trimmed is refused" {
  var database = small_database()
  commit_writes(edit database.engine, ["a"], "1")
  database.save(:everything)
  stale = io.read("db/pages/0.0")
  _ = database.freeze(planner.freezable_pages(database.engine))
  _ = take database

  io.save("db/pages/0.0", stale)
  expect open("db") fails Problem.damaged("pages/0.0")
}

test "outcomes that don't fit the counter are refused" {
  _ = small_database()
  outcomes = each(Outcomes { oldest: 16 }, Outcomes { committed: List.filled(8, true) })
  io.save("db/outcomes", formats.encode("outcomes", outcomes))
  expect open("db") fails Problem.damaged("outcomes")
}

test "ages that don't fit the counter are refused" {
  _ = small_database()
  ages = each(Ages { warn: 1 }, Ages { limit: 8 })
  io.save("db/catalog", formats.encode("catalog", Catalog {
    bits: 4,
    page_rows: 1,
    tables: [],
    ages,
  }))

  expect open("db") fails Problem.damaged("catalog")
}

test "a save rewrites only the files that changed" {
  var database = small_database()
  commit_writes(edit database.engine, ["a", "b"], "1")
  database.save(:everything)

  // A file that's written again loses this mark.
  names = ["catalog", "outcomes", "pages/0.0", "pages/0.1"]
  folder = io.Folder.open_to_edit("db")
  for name in names { folder.save(name, "mark") }
  database.save(:everything)
  expect names.all(name => folder.read(name) == "mark")

  database.engine.begin("ann")
  _ = database.engine.write("ann", "t", "b", none)
  database.save(:everything)
  expect names.filter(name => folder.read(name) != "mark") == ["outcomes", "pages/0.1"]
}

test "a folder that has lost its catalog keeps its outcomes" {
  var database = small_database()
  commit_writes(edit database.engine, ["a"], "1")
  database.save(:everything)
  _ = take database

  outcomes = io.read("db/outcomes")
  io.remove("db/catalog")
  expect create("db", 4, 1) fails Problem.already_exists
  expect io.read("db/outcomes") == outcomes
}

test "whichever files are lost, a database can be made exactly when nothing is left" {
  var database = small_database()
  commit_writes(edit database.engine, ["a", "b"], "1")
  database.save(:everything)
  _ = take database

  var left = List<(Text, List<u8>)>()
  folder = io.Folder.open_to_edit("db")
  for name in ["catalog", "outcomes", "pages/0.0", "pages/0.1"] {
    if each(true, false) { folder.remove(name) } else { left.push((name, folder.read(name))) }
  }

  if left.is_empty() {
    expect open("db") fails Problem.no_database
    create("db", 4, 1)
  } else {
    expect create("db", 4, 1) fails Problem.already_exists
    if left.size < 4 { expect open("db") fails io.Error { reason: :missing, .. } }
    expect left.all(((name, contents)) => folder.read(name) == contents)
  }
}

test "other people's files don't count as pages" {
  io.make_folders("db/pages")
  io.save("db/pages/{each("index.html", "1.txt", "v1.2", "12")}", "mine")
  expect open("db") fails Problem.no_database
  create("db", 4, 1)
}

test "a database is made once, and opened by one run at a time" {
  expect open("db") fails Problem.no_database
  database = small_database()
  started = Clock.monotonic()
  expect open("db") fails Problem.in_use
  expect (Clock.monotonic() - started).seconds() == 5
  expect create("db", 4, 1) fails Problem.in_use
  _ = take database
  expect create("db", 4, 1) fails Problem.already_exists
}
