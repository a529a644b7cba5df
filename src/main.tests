// These tests run the real main on a simulated machine.
import codec
import server/scenarios {
  CommandResult, becomes_true, check_all_or_nothing, check_concurrent, main_host, power_loss,
  read_file_bytes, run_command, start_command, wait, write_file,
}

// Runs a scene on a machine that has the program, and no database.
fn with_program(scene: fn()) { scenarios.run(main, autostart: false, scene) }

// Runs a scene on a new database, db, which `init` makes with these settings.
fn with_empty_database(settings: Str, scene: fn()) {
  with_program(() => {
    expect run_command("init db {settings}") == CommandResult {}
    scene()
  })
}

// The same, with the table t.
fn with_database(settings: Str = "--bits 4 --page-rows 2", scene: fn()) {
  with_empty_database(settings, () => {
    check("> create t\ncreated t")
    scene()
  })
}

// Runs a script on db. In a transcript, "> " marks the script's lines, and the rest are the
// replies. `error` is the message that the run ends with, if it has one.
fn check(transcript: Str, exit_code: Int = 0, options: Str = "", error: Str? = none) {
  var input = "", stdout = ""
  for line in transcript.lines() {
    if line.strip_prefix("> ") is some(statement) {
      input.add("{statement}\n")
    } else {
      stdout.add("{line}\n")
    }
  }

  stderr = error.map(message => "wrapdb: {message}\n") else ""
  expect run_command("run db {options}", input: input)
    == CommandResult { exit_code, stdout, stderr }
}

test "sessions interleave, and the next run finds what they committed" with scenarios {
  with_database(() => {
    check("""
      > put t a one apple
      put a, committed as 0
      > ann: begin
      ann: began
      > bob: begin
      bob: began
      > bob: delete t a
      bob: deleted a
      > bob: put t b 2
      bob: put b
      > bob: commit
      bob: committed as 1
      > ann: get t a
      ann: a = one apple
      > ann: get t b
      ann: no row b
      > ann: put t c 3
      ann: put c
      ann: rolled back, since the script ended
      """)
    check("""
      > burn 100
      burned 100
      > scan t
      1 row in t
        b = 2
      """)
  })
}

test "a refusal undoes its whole transaction, and the rest of it is refused" with scenarios {
  transcript = """
    > ann: begin
    ann: began
    > ann: put t a 1
    ann: put a
    > put t b 2
    put b, committed as 1
    > ann: put t b 1
    ann: refused: a concurrent transaction wrote this key; rolled back
    > ann: put t c 1
    ann: refused: the transaction was rolled back
    > ann: commit
    ann: refused: the transaction was rolled back
    > ann: get t a
    ann: refused: no transaction is open
    > ann: begin
    ann: began
    > ann: rollback
    ann: rolled back, with nothing written
    > scan t
    1 row in t
      b = 2
    """
  with_database(() => check(transcript, exit_code: 1))
}

test "only a commit or a rollback ends a transaction that was refused" with scenarios {
  (statement, reply) = each(
    ("commit", "refused: the transaction was rolled back"),
    ("commit frozen", "refused: the transaction was rolled back"),
    ("rollback", "rolled back"),
  )
  transcript = """
    > ann: begin
    ann: began
    > ann: put t a 1
    ann: put a
    > ann: begin
    ann: refused: a transaction is open already; rolled back
    > ann: {each("begin", "get t a", "scan t", "put t b 1", "delete t a")}
    ann: refused: the transaction was rolled back
    > ann: begin
    ann: refused: the transaction was rolled back
    > bob: begin
    bob: began
    > bob: commit
    bob: committed, with nothing written
    > ann: {statement}
    ann: {reply}
    > ann: begin
    ann: began
    > ann: scan t
    ann: 0 rows in t
    > ann: commit
    ann: committed, with nothing written
    """
  with_database(() => check(transcript, exit_code: 1))
}

test "a statement that names the wrong table is refused" with scenarios {
  transcript = """
    > put t a 1
    put a, committed as 0
    > create t
    refused: the table exists
    > {each("get u a", "scan u", "put u a 1", "delete u a", "pages u")}
    refused: no such table
    > ann: begin
    ann: began
    > ann: delete t a
    ann: deleted a
    > ann: get u a
    ann: refused: no such table; rolled back
    > put t a 2
    put a, committed as 2
    """
  with_database(() => check(transcript, exit_code: 1))
}

test "sessions that a script leaves open are rolled back in order of name" with scenarios {
  with_database(() => {
    check("""
      > bob: begin
      bob: began
      > cat: begin
      cat: began
      > ann: begin
      ann: began
      > cat: put t a 1
      cat: put a
      ann: rolled back, since the script ended
      bob: rolled back, since the script ended
      cat: rolled back, since the script ended
      """)
    check("> scan t\n0 rows in t")
  })
}

test "a later run uses the slots that a freeze emptied" with scenarios {
  with_database(() => {
    script = "put t a 1\nput t b 1\nput t c 1\nput t d 1\ndelete t a\ndelete t d\nfreeze"
    expect run_command("run db", input: script).exit_code == 0
    check("""
      > put t e 1
      put e, committed as 6
      > put t f 1
      put f, committed as 7
      > put t g 1
      put g, committed as 8
      > pages t
      3 pages in t
        page 0: oldest stamp 6 (age 3)
          e = 1  [created by 6]
          b = 1  [frozen]
        page 1: oldest stamp 7 (age 2)
          c = 1  [frozen]
          f = 1  [created by 7]
        page 2: oldest stamp 8 (age 1)
          g = 1  [created by 8]
      """)
  })
}

test "an open session stops writers in time, and is named" with scenarios {
  transcript = """
    > ann: begin
    ann: began
    > ann: put t b 1
    ann: put b
    > burn 10
    burned 6 of 10, then refused: out of transaction numbers, and freezing is blocked by ann
    > put t a 1
    refused: out of transaction numbers, and freezing is blocked by ann
    > ann: commit
    ann: committed as 0
    > put t a 1
    put a, committed as 7
    """
  with_database(() => check(transcript, exit_code: 1))
}

test "a session doesn't keep the age of a writer that was rolled back" with scenarios {
  (statement, reply, exit_code) = each(
    ("w: rollback", "w: rolled back as 0", 0),
    ("end w", "w: ended at age 7; rolled back", 0),
    ("w: get u a", "w: refused: no such table; rolled back", 1),
  )
  transcript = """
    > w: begin
    w: began
    > w: put t a 1
    w: put a
    > burn 2
    burned 2
    > r: begin
    r: began
    > burn 4
    burned 4
    > {statement}
    {reply}
    > status
    headroom: 0 of 7, or 3 after a freeze
    blocked by: r, at 3 (age 4)
    counter: next 7 of 0..15, wrapped 0 times
    outcomes: 7 kept, from 0
    table t: 1 page, 1 unfrozen, oldest stamp 0 (age 7)
    session r: reading, needs outcomes from 3 (age 4)
    > put t a 2
    put a, committed as 7
    > r: get t a
    r: no row a
    r: rolled back, since the script ended
    """
  with_database(() => check(transcript, exit_code))
}

test "ending a session isn't a refusal, but any later statement except a rollback is"
    with scenarios {
  statement = each("rollback", "commit", "begin", "get t a", "scan t", "put t b 1", "delete t a")
  (reply, exit_code) = if statement == "rollback" {
    ("rolled back", 0)
  } else {
    ("refused: the transaction was rolled back", 1)
  }

  transcript = """
    > ann: begin
    ann: began
    > ann: put t a 1
    ann: put a
    > end ann
    ann: ended at age 1; rolled back
    > ann: {statement}
    ann: {reply}
    > scan t
    0 rows in t
    """
  with_database(() => check(transcript, exit_code))
}

test "only an open transaction can be ended" with scenarios {
  transcript = """
    > ann: begin
    ann: began
    > end ann
    ann: ended at age 0; rolled back
    > end {each("ann", "bob")}
    refused: no transaction is open
    > ann: rollback
    ann: rolled back
    > bob: begin
    bob: began
    bob: rolled back, since the script ended
    """
  with_database(() => check(transcript, exit_code: 1))
}

test "a protected session reads, holds freezing back, and is refused any write" with scenarios {
  transcript = """
    > put t a 1
    put a, committed as 0
    > backup: begin protected
    backup: began
    > burn 10
    burned 7 of 10, then refused: out of transaction numbers, and freezing is blocked by backup
    > status
    headroom: 0 of 7, or 0 after a freeze
    blocked by: backup, at 1 (age 7)
    counter: next 8 of 0..15, wrapped 0 times
    outcomes: 7 kept, from 1
    table t: 1 page, 0 unfrozen
    session backup: protected, needs outcomes from 1 (age 7)
    > backup: get t a
    backup: a = 1
    > backup: {each("put t a 2", "put u a 2", "delete t a", "delete t b", "delete u a")}
    backup: refused: a protected session can't write; rolled back
    > backup: commit
    backup: refused: the transaction was rolled back
    > backup: begin
    backup: began
    > backup: put t a 3
    backup: put a
    > backup: commit
    backup: committed as 8
    """
  with_database(() => check(transcript, exit_code: 1))
}

test "the ages last from one run to the next, and are in the status while either is on"
    with scenarios {
  head = """
    headroom: 7 of 7, or 7 after a freeze
    blocked by: nobody
    counter: next 0 of 0..15, wrapped 0 times
    outcomes: 0 kept, from 0
    """
  tail = "table t: 0 pages, 0 unfrozen"
  with_database(() => {
    for (statement, ages) in [
      ("warn 7", "ages: warn 7, limit off"),
      ("limit 2", "ages: warn 7, limit 2"),
      ("warn off", "ages: warn off, limit 2"),
    ] {
      check("> {statement}\n{ages}")
      power_loss()
      check("> status\n{head}\n{ages}\n{tail}")
    }

    check("> limit off\nages: warn off, limit off")
    check("> status\n{head}\n{tail}")
  })
}

test "an age is from 2 to the largest headroom, and a refusal leaves it as it was" with scenarios {
  (bits, largest) = each((4, 7), (16, 32767))
  transcript = """
    > limit {largest}
    ages: warn off, limit {largest}
    > {each("warn", "limit")} {each("0", "1", "{largest + 1}", "99999999999999999999")}
    refused: the age must be from 2 to {largest}
    > warn off
    ages: warn off, limit {largest}
    """
  with_empty_database("--bits {bits}", () => check(transcript, exit_code: 1))
}

test "a database from before there were ages opens with both off" with scenarios {
  with_database(() => {
    for (name, hex) in [
      ("catalog", "6fcc24bf834d2f1b8dc8bfa102df305e994174010402"),
      ("outcomes", "59c4f8d3833f48b66d9fa200410100"),
      ("pages/0.0", "06e2257d81d8f46184c247949179a0f9eac160c00041314161e0"),
    ] {
      write_file("db/{name}", codec.from_hex(hex) else panic("it's in hex"))
    }

    check("> get t a\na = 1\n> warn off\nages: warn off, limit off")
  })
}

test "the check goes in the order that sessions began, and warns a transaction once"
    with scenarios {
  transcript = """
    > first: begin
    first: began
    > zoe: begin
    zoe: began
    > max: begin protected
    max: began
    > bob: begin
    bob: began
    > first: commit
    first: committed, with nothing written
    > burn 3
    burned 3
    > warn 2
    ages: warn 2, limit off
    zoe: warning: age 3
    max: warning: age 3
    bob: warning: age 3
    > warn off
    ages: warn off, limit off
    > warn 3
    ages: warn 3, limit off
    > zoe: commit
    zoe: committed, with nothing written
    > zoe: begin
    zoe: began
    > limit 4
    ages: warn 3, limit 4
    > burn 4
    burned 4
    bob: ended at age 4; rolled back
    zoe: warning: age 3
    zoe: ended at age 4; rolled back
    max: rolled back, since the script ended
    """
  with_database(() => check(transcript, options: each("", "--manual-freeze")))
}

test "a session is checked at the age that's left once an earlier writer has been ended"
    with scenarios {
  transcript = """
    > w: begin
    w: began
    > w: put t a 1
    w: put a
    > near: begin protected
    near: began
    > burn 2
    burned 2
    > far: begin
    far: began
    > burn 1
    burned 1
    > warn 3
    ages: warn 3, limit off
    w: warning: age 4
    > limit 4
    ages: warn 3, limit 4
    w: ended at age 4; rolled back
    near: warning: age 3
    > far: scan t
    far: 0 rows in t
    far: rolled back, since the script ended
    near: rolled back, since the script ended
    """
  with_database(() => check(transcript))
}

test "a writer that began later doesn't hold a warning back" with scenarios {
  transcript = """
    > warn 2
    ages: warn 2, limit off
    > r: begin
    r: began
    > w: begin
    w: began
    > w: put t a 1
    w: put a
    > put t b 1
    put b, committed as 1
    r: warning: age 2
    w: warning: age 2
    r: rolled back, since the script ended
    w: rolled back, since the script ended
    """
  with_database(() => check(transcript))
}

test "freezing by hand takes the oldest pages first" with scenarios {
  transcript = """
    > put t a 1
    put a, committed as 0
    > put t a 2
    put a, committed as 1
    > put t b 1
    put b, committed as 2
    > burn 5
    burned 4 of 5, then refused: out of transaction numbers until the next freeze
    > freeze 1
    froze 1 page: 1 frozen, 1 removed, 2 outcomes trimmed, headroom 2
    > pages t
    2 pages in t
      page 0: frozen
        a = 2  [frozen]
      page 1: oldest stamp 2 (age 5)
        b = 1  [created by 2]
    > status
    headroom: 2 of 7, or 7 after a freeze
    blocked by: nobody
    counter: next 7 of 0..15, wrapped 0 times
    outcomes: 5 kept, from 2
    table t: 2 pages, 1 unfrozen, oldest stamp 2 (age 5)
    > freeze
    froze 1 page: 1 frozen, 0 removed, 5 outcomes trimmed, headroom 7
    """
  with_database(() => check(transcript, exit_code: 1, options: "--manual-freeze"))
}

test "a rolled back delete that's written over no longer ages its page" with scenarios {
  transcript = """
    > put t a 1
    put a, committed as 0
    > freeze
    froze 1 page: 1 frozen, 0 removed, 1 outcome trimmed, headroom 7
    > ann: begin
    ann: began
    > ann: delete t a
    ann: deleted a
    > ann: rollback
    ann: rolled back as 1
    > burn 3
    burned 3
    > delete t a
    deleted a, committed as 5
    > pages t
    1 page in t
      page 0: oldest stamp 5 (age 1)
        a = 1  [frozen; deleted by 5]
    > freeze 0
    froze 0 pages: 0 frozen, 0 removed, 4 outcomes trimmed, headroom 6
    """
  with_database(() => check(transcript, options: "--manual-freeze"))
}

test "only a write freezes automatically, and a freeze counts the rows of every table"
    with scenarios {
  with_database(() => {
    script = "create u\nput t a 1\nput t a 2\nput u a 1\nput u a 2\nget t a\nscan u\nstatus\npages t\nfreeze"
    expect run_command("run db", input: script).stdout
      .ends_with("froze 2 pages: 2 frozen, 2 removed, 4 outcomes trimmed, headroom 7\n")
  })
}

test "commit frozen freezes the whole of its own pages, and no others" with scenarios {
  transcript = """
    > put t a 1
    put a, committed as 0
    > put t b 1
    put b, committed as 1
    > put t c 1
    put c, committed as 2
    > load: begin
    load: began
    > load: put t d 1
    load: put d
    > load: commit frozen
    load: committed as 3; froze 1 page: 2 frozen, 0 removed, 0 outcomes trimmed, headroom 3
    > pages t
    2 pages in t
      page 0: oldest stamp 0 (age 4)
        a = 1  [created by 0]
        b = 1  [created by 1]
      page 1: frozen
        c = 1  [frozen]
        d = 1  [frozen]
    """
  with_database(() => check(transcript, options: each("", "--manual-freeze")))
}

test "commit frozen with nothing written neither freezes nor trims" with scenarios {
  transcript = """
    > burn 4
    burned 4
    > ann: {each("begin", "begin protected")}
    ann: began
    > ann: commit frozen
    ann: committed, with nothing written
    > freeze
    froze 0 pages: 0 frozen, 0 removed, 4 outcomes trimmed, headroom 7
    """
  with_database(() => check(transcript))
}

test "commit frozen does only what an open session can't notice, and counts just that"
    with scenarios {
  transcript = """
    > put t a 1
    put a, committed as 0
    > reader: {each("begin", "begin protected")}
    reader: began
    > load: begin
    load: began
    > load: put t a 2
    load: put a
    > load: put t b 2
    load: put b
    > load: commit frozen
    load: committed as 1; froze 1 page: 1 frozen, 0 removed, 1 outcome trimmed, headroom 6
    > pages t
    2 pages in t
      page 0: oldest stamp 1 (age 1)
        a = 1  [frozen; deleted by 1]
        a = 2  [created by 1]
      page 1: oldest stamp 1 (age 1)
        b = 2  [created by 1]
    > reader: scan t
    reader: 1 row in t
      a = 1
    > reader: commit
    reader: committed, with nothing written
    > freeze
    froze 2 pages: 2 frozen, 1 removed, 1 outcome trimmed, headroom 7
    """
  with_database(() => check(transcript))
}

test "of two loads that share a page, the last to commit freezes it" with scenarios {
  transcript = """
    > burn 1
    burned 1
    > ann: begin
    ann: began
    > ann: put t a 1
    ann: put a
    > bob: begin
    bob: began
    > bob: put t b 1
    bob: put b
    > ann: commit frozen
    ann: committed as 1; froze 0 pages: 0 frozen, 0 removed, 1 outcome trimmed, headroom 5
    > bob: get t a
    bob: no row a
    > get t b
    no row b
    > bob: commit frozen
    bob: committed as 2; froze 1 page: 2 frozen, 0 removed, 2 outcomes trimmed, headroom 7
    """
  with_database(() => check(transcript))
}

test "a refreshed table grows as far as README.md says" with scenarios {
  set_time_limit(120s)
  run_as_written()
  (first, commit, copies) = each(
    ("", "commit", 64),
    ("reader: begin", "commit", 128),
    ("", "commit frozen", 2),
    ("", "commit\nfreeze", 2),
  )
  refresh = "w: begin\nw: put t a 1\nw: put t b 1\nw: put t c 1\nw: {commit}\n"
  with_database("--page-rows 3", () => {
    script = "{refresh}{first}\n{refresh.repeat(140)}status"
    expect run_command("run db", input: script).stdout.contains("table t: {copies} pages, ")
  })
}

test "a mistake in the script stops it, and keeps what had committed" with scenarios {
  with_database(() => {
    write_file("script", "put t a 1\n\noops\nput t a 2\n")
    expect run_command("run db script") == CommandResult {
      exit_code: 2,
      stdout: "put a, committed as 0\n",
      stderr: "wrapdb: line 3: unknown statement, or the wrong number of words for it\n",
    }

    expect run_command("run db", input: "ann: begin\nann: put t a 3\noops\nann: commit\n").stdout
      == "ann: began\nann: put a\nann: rolled back, since the script ended\n"
    check("> get t a\na = 1")
  })
}

test "a line is answered as it arrives, and a second run is kept out" with scenarios {
  with_database(() => {
    first = start_command("run db")
    first.type_text("put t a 1\n")
    expect becomes_true(1s, () => first.stdout() == "put a, committed as 0\n")
    check("", exit_code: 3, error: "the database is in use by another run")
  })
}

test "a write that hasn't committed is answered as it arrives, and a kill undoes it"
    with scenarios {
  with_database(() => {
    process = start_command("run db")
    process.type_text("ann: begin\nann: put t a 1\n")
    expect becomes_true(1s, () => process.stdout() == "ann: began\nann: put a\n")
    process.signal(:kill)
    check("> get t a\nno row a\n> put t a 2\nput a, committed as 1")
  })
}

test "the next run finds the versions that a script's end rolled back" with scenarios {
  with_database(() => {
    expect run_command("run db", input: "ann: begin\nann: put t a 1\n").exit_code == 0
    check("""
      > pages t
      1 page in t
        page 0: oldest stamp 0 (age 1)
          a = 1  [created by 0, rolled back]
      """)
  })
}

test "a run waits for one that's about to end" with scenarios {
  with_database(() => {
    first = start_command("run db")
    wait(1s)
    second = start_command("run db", piped_input: "get t a".bytes)
    wait(1s)
    first.signal(:kill)
    expect second.wait_for_exit(1s) == 0 and second.stdout() == "no row a\n"
  })
}

test "the settings, or their defaults, last from one run to the next" with scenarios {
  (settings, page_rows, last_number) = each(("", 64, 255), ("--bits 10 --page-rows 3", 3, 1023))
  with_database(settings, () => {
    puts = List.filled_by(page_rows, key => "put t {key} 1\n").join("")
    full = run_command("run db", input: "{puts}status").stdout
    expect full.contains(" of 0..{last_number}, ") and full.contains("table t: 1 page, ")
    expect run_command("run db", input: "put t more 1\nstatus").stdout
      .contains("table t: 2 pages, ")
  })
}

test "each way that a command can be wrong has its exit code" with scenarios {
  with_database(() => {
    expect run_command("init other --bits 3").exit_code == 2
    expect run_command("init other --bits 17").exit_code == 2
    expect run_command("init other --page-rows 0").exit_code == 2
    expect run_command("run db missing").exit_code == 2
    expect run_command("init db").exit_code == 3
    expect run_command("run other").exit_code == 3
    write_file("db/outcomes", "junk")
    check(
      "",
      exit_code: 3,
      error: "the database's file outcomes is damaged, or doesn't belong with the others",
    )
  })
}

test "a database that has lost files isn't taken for an empty folder" with scenarios {
  with_database(() => {
    check("> put t a 1\nput a, committed as 0")
    main_host().edit_disk(disk => {
      for name in ["db/catalog", "db/outcomes"] { _ = disk.files.swap_remove(name) }
    })

    expect run_command("init db")
      == CommandResult { exit_code: 3, stderr: "wrapdb: that folder has a database already\n" }
    check("", exit_code: 3, error: `"db/catalog": no such file or folder`)
  })
}

test "a page from an older copy can't give a key a second row" with scenarios {
  with_database(() => {
    expect run_command("run db", input: "put t a 1\nput t b 1\nfreeze").exit_code == 0
    stale = read_file_bytes("db/pages/0.0") else panic("it was saved")
    expect run_command("run db", input: "put t a 2\nfreeze").exit_code == 0

    write_file("db/pages/0.0", stale)
    check(
      "> scan t\n> delete t a\n> scan t",
      exit_code: 3,
      error: "the pages of table t don't belong together, since a key has two rows",
    )
  })
}

// Leaves unfrozen rows on several pages of two tables, among them a deleted one and a rolled back
// one, with stamps from both sides of the wrap and no headroom.
fn fill_to_the_limit() {
  expect run_command("run db", input: "burn 12\nfreeze").exit_code == 0
  script = """
    create u
    put t round 0
    put t old 1
    put u round 0
    put u deleted 1
    delete u deleted
    ann: begin
    ann: put t undone 1
    ann: delete t old
    ann: rollback
    put u old 1
    status
    """
  expect run_command("run db --manual-freeze", input: script).stdout.contains("headroom: 0 of 7")
}

// Reads the tables, and checks that they read the same after the counter has gone all the way
// round, and again after a power cut.
fn lasting_rows() -> Text {
  scans = "scan t\nscan u\n"
  first = run_command("run db", input: scans)
  expect first.exit_code == 0
  expect run_command("run db", input: "burn 17\n{scans}").stdout == "burned 17\n{first.stdout}"
  power_loss()
  expect run_command("run db", input: scans) == first
  first.stdout
}

fn rows_after(round: Int) -> Text {
  "2 rows in t\n  old = 1\n  round = {round}\n2 rows in u\n  old = 1\n  round = {round}\n"
}

// A transaction that changes a row in each table.
fn round_script(round: Int, commit: Str = "commit") -> Text {
  "w: begin\nw: put t round {round}\nw: put u round {round}\nw: {commit}\n"
}

// Checks that all of round 1 has lasted, or else that none of it has and no reply said otherwise.
fn check_whole_or_nothing(replies: Str) {
  rows = lasting_rows()
  expect rows == rows_after(1) or (rows == rows_after(0) and not replies.contains("committed"))
}

test "whatever fails during a freeze, every row stays as it was" with scenarios {
  set_time_limit(120s)
  with_database(() => {
    fill_to_the_limit()
    _ = simulate(() => run_command("run db", input: "freeze"))
    expect lasting_rows() == rows_after(0)
  })
}

test "whatever fails, a commit that's frozen at once is kept whole or not at all" with scenarios {
  set_time_limit(120s)
  with_database(() => {
    fill_to_the_limit()
    reply = simulate(() => run_command("run db", input: "{round_script(1)}freeze\n"))
    check_whole_or_nothing(reply.stdout)
  })
}

test "whatever fails, commit frozen keeps its transaction whole or not at all" with scenarios {
  set_time_limit(120s)
  with_database(() => {
    fill_to_the_limit()
    reply = simulate(() => run_command("run db", input: round_script(1, "commit frozen")))
    check_whole_or_nothing(reply.stdout)
  })
}

test "whatever fails, no commit that was reported is lost" with scenarios {
  set_time_limit(120s)
  with_database(() => {
    fill_to_the_limit()
    reported = simulate(() => {
      var last_reported = 0
      for round in 1..=3 {
        reply = run_command("run db", input: "{round_script(round)}burn 2\n")
        if reply.stdout.contains("committed") { last_reported = round }
      }

      last_reported
    })

    rows = lasting_rows()
    expect [0, 1, 2, 3].any(round => round >= reported and rows == rows_after(round))
  })
}

test "whatever fails, a transaction that's typed a line at a time is kept whole or not at all"
    with scenarios {
  set_time_limit(120s)
  with_database(() => {
    fill_to_the_limit()
    script = "open: begin\nopen: put t lost 1\n{round_script(1)}open: delete u old\n"
    replies = simulate(() => {
      process = start_command("run db")
      for line in script.lines() {
        process.type_text("{line}\n")
        wait(1s)
      }

      process.signal(:kill)
      _ = process.wait_for_exit(10s)
      process.stdout()
    })

    power_loss()
    check_whole_or_nothing(replies)
  })
}

test "whatever fails, no age that was reported is lost" with scenarios {
  set_time_limit(120s)
  with_database(() => {
    fill_to_the_limit()
    reply = simulate(() => run_command("run db", input: "limit 5\n"))
    expect lasting_rows() == rows_after(0)
    ages = run_command("run db", input: "warn off").stdout
    expect ages == "ages: warn off, limit 5\n"
      or (ages == "ages: warn off, limit off\n" and reply.stdout.is_empty())
  })
}

test "a transaction is all or nothing, even if its recovery fails too" with scenarios {
  set_time_limit(120s)
  with_database(() => {
    fill_to_the_limit()
    write_file("scans", "scan t\nscan u\n")
    check_all_or_nothing(
      "run db",
      input: round_script(1),
      reads: ["run db scans"],
      ignored_files: ["db"],  // A second try uses another number and other slots.
    )
  })
}

test "whatever fails while a database is made, it can be made again or used" with scenarios {
  with_program(() => {
    first = simulate(() => run_command("init db"))
    if first.exit_code != 0 { _ = run_command("init db") }
    check("> create t\ncreated t\n> put t a 1\nput a, committed as 0")
    power_loss()
    check("> get t a\na = 1")
  })
}

test "a database that's said to exist survives a power cut, even if its last sync failed"
    with scenarios {
  with_program(() => {
    faults = "error(Disk.sync_yielding, 6, failed(other)), late_power_loss(after_failed_sync, 1)"
    expect simulate(replay: faults, () => run_command("init db")).exit_code == 3
    expect run_command("init db").stderr == "wrapdb: that folder has a database already\n"
    check("> create t\ncreated t")
  })
}

test "of two inits at once, one makes the database and the other is refused" with scenarios {
  with_program(() => {
    exit_codes = simulate(only: [], () => {
      narrow = start_command("init db --bits 4")
      wide = start_command("init db --bits 5")
      (narrow.wait_for_exit(10s), wide.wait_for_exit(10s))
    })

    status = run_command("run db", input: "status").stdout
    expect (exit_codes.0 == 0 and exit_codes.1 == 3 and status.contains("of 0..15"))
      or (exit_codes.0 == 3 and exit_codes.1 == 0 and status.contains("of 0..31"))
  })
}

test "two runs at once act as if one ran after the other" with scenarios {
  set_time_limit(120s)
  with_database(() => {
    write_file("scans", "scan t\nstatus\n")
    check_concurrent(
      "run db",
      "run db",
      reads: ["run db scans"],
      busy: ["in use"],
      first_input: "put t a 1\nfreeze\n",
      second_input: "put t a 2\nput t b 2\n",
    )
  })
}

// The owner's examples of sessions that stay open too long, which run in turn on one database.
const ending_a_writer = """
  > create t
  created t
  > put t a 1
  put a, committed as 0
  > old: begin
  old: began
  > old: put t a 2
  old: put a
  > burn 3
  burned 3
  > young: begin
  young: began
  > status
  headroom: 3 of 7, or 3 after a freeze
  blocked by: old, young, at 1 (age 4)
  counter: next 5 of 0..15, wrapped 0 times
  outcomes: 4 kept, from 1
  table t: 1 page, 1 unfrozen, oldest stamp 1 (age 4)
  session old: writing as 1, needs outcomes from 1 (age 4)
  session young: reading, needs outcomes from 1 (age 4)
  > end old
  old: ended at age 4; rolled back
  > status
  headroom: 3 of 7, or 7 after a freeze
  blocked by: nobody
  counter: next 5 of 0..15, wrapped 0 times
  outcomes: 4 kept, from 1
  table t: 1 page, 1 unfrozen, oldest stamp 1 (age 4)
  session young: reading, needs outcomes from 5 (age 0)
  > put t a 3
  put a, committed as 5
  > young: get t a
  young: a = 1
  > old: rollback
  old: rolled back
  > young: commit
  young: committed, with nothing written
  > warn 3
  ages: warn 3, limit off
  > limit 5
  ages: warn 3, limit 5
  """

const forgotten_reader = """
  > audit: begin
  audit: began
  > audit: get t a
  audit: a = 3
  > put t b 1
  put b, committed as 6
  > burn 20
  burned 20
  audit: warning: age 3
  audit: ended at age 5; rolled back
  > put t b 2
  put b, committed as 11
  > audit: get t a
  audit: refused: the transaction was rolled back
  > audit: commit
  audit: refused: the transaction was rolled back
  > audit: begin
  audit: began
  > audit: scan t
  audit: 2 rows in t
    a = 3
    b = 2
  > audit: commit
  audit: committed, with nothing written
  """

const inherited_ages = """
  > zed: begin
  zed: began
  > zed: put t a lost
  zed: put a
  > burn 3
  burned 3
  zed: warning: age 3
  > amy: begin
  amy: began
  > put t c 1
  put c, committed as 0
  zed: ended at age 5; rolled back
  > amy: get t a
  amy: a = 3
  > amy: put t a 4
  amy: put a
  > amy: commit
  amy: committed as 1
  > zed: commit
  zed: refused: the transaction was rolled back
  > w: begin
  w: began
  > w: put t d 1
  w: put d
  > burn 2
  burned 2
  w: warning: age 3
  > r: begin
  r: began
  > w: commit
  w: committed as 2
  r: warning: age 3
  > r: get t d
  r: no row d
  > r: put t e 1
  r: put e
  > r: put t f 1
  r: put f
  > burn 1
  burned 1
  r: ended at age 5; rolled back
  > scan t
  4 rows in t
    a = 4
    b = 2
    c = 1
    d = 1
  """

const protected_backup = """
  > backup: begin protected
  backup: began
  > put t a 5
  put a, committed as 7
  > burn 10
  burned 6 of 10, then refused: out of transaction numbers, and freezing is blocked by backup
  backup: warning: age 3
  > status
  headroom: 0 of 7, or 0 after a freeze
  blocked by: backup, at 7 (age 7)
  counter: next 14 of 0..15, wrapped 2 times
  outcomes: 7 kept, from 7
  ages: warn 3, limit 5
  table t: 2 pages, 2 unfrozen, oldest stamp 7 (age 7)
  session backup: protected, needs outcomes from 7 (age 7)
  > backup: get t a
  backup: a = 4
  > end backup
  backup: ended at age 7; rolled back
  > put t a 6
  put a, committed as 14
  > end backup
  refused: no transaction is open
  > backup: rollback
  backup: rolled back
  > p: begin protected
  p: began
  > p: delete t nothing
  p: refused: a protected session can't write; rolled back
  > p: get t a
  p: refused: the transaction was rolled back
  > p: commit
  p: refused: the transaction was rolled back
  """

const freezing_by_hand = """
  > freeze
  froze 2 pages: 1 frozen, 1 removed, 1 outcome trimmed, headroom 7
  > limit 8
  refused: the age must be from 2 to 7
  > warn 1
  refused: the age must be from 2 to 7
  > limit off
  ages: warn 3, limit off
  > zoe: begin
  zoe: began
  > bob: begin
  bob: began
  > burn 4
  burned 4
  zoe: warning: age 3
  bob: warning: age 3
  > limit 4
  ages: warn 3, limit 4
  zoe: ended at age 4; rolled back
  bob: ended at age 4; rolled back
  > bob: rollback
  bob: rolled back
  > burn 4
  burned 3 of 4, then refused: out of transaction numbers until the next freeze
  > freeze
  froze 0 pages: 0 frozen, 0 removed, 7 outcomes trimmed, headroom 7
  > warn off
  ages: warn off, limit 4
  > limit 2
  ages: warn off, limit 2
  > w: begin
  w: began
  > burn 1
  burned 1
  > w: put t z 1
  w: put z
  w: ended at age 2; rolled back
  > w: commit
  w: refused: the transaction was rolled back
  > get t z
  no row z
  """

const rollback_and_bad_age = """
  > limit off
  ages: warn off, limit off
  > freeze
  froze 1 page: 0 frozen, 1 removed, 2 outcomes trimmed, headroom 7
  > w: begin
  w: began
  > w: put t a 7
  w: put a
  > burn 2
  burned 2
  > r: begin
  r: began
  > burn 4
  burned 4
  > w: rollback
  w: rolled back as 8
  > status
  headroom: 0 of 7, or 3 after a freeze
  blocked by: r, at 11 (age 4)
  counter: next 15 of 0..15, wrapped 3 times
  outcomes: 7 kept, from 8
  table t: 2 pages, 1 unfrozen, oldest stamp 8 (age 7)
  session r: reading, needs outcomes from 11 (age 4)
  > put t a 8
  put a, committed as 15
  > r: get t a
  r: a = 6
  > limit soon
  r: rolled back, since the script ended
  """

test "the owner's examples of sessions that stay open too long" with scenarios {
  with_empty_database("--bits 4 --page-rows 4", () => {
    check(ending_a_writer)
    check(forgotten_reader, exit_code: 1)
    check(inherited_ages, exit_code: 1)
    check(protected_backup, exit_code: 1)
    check(freezing_by_hand, exit_code: 1, options: "--manual-freeze")
    check(
      rollback_and_bad_age,
      exit_code: 2,
      error: "line 12: expected an age, in digits, or `off`",
    )
  })
}

// The owner's examples of freezing a load as it commits, which also share one database.
const first_load = """
  > create t
  created t
  > create u
  created u
  > put t a 1
  put a, committed as 0
  > burn 2
  burned 2
  > load: begin
  load: began
  > load: put t a 2
  load: put a
  > load: put t b 2
  load: put b
  > load: put t c 2
  load: put c
  > load: put t d 2
  load: put d
  > load: put t e 2
  load: put e
  > load: commit frozen
  load: committed as 3; froze 2 pages: 5 frozen, 1 removed, 1 outcome trimmed, headroom 7
  """

const load_beside_other_pages = """
  > pages t
  2 pages in t
    page 0: frozen
      a = 2  [frozen]
      b = 2  [frozen]
    page 1: frozen
      c = 2  [frozen]
      d = 2  [frozen]
      e = 2  [frozen]
  > put u x 1
  put x, committed as 4
  > put t f 1
  put f, committed as 5
  > undo: begin
  undo: began
  > undo: put t g lost
  undo: put g
  > undo: rollback
  undo: rolled back as 6
  > load: begin
  load: began
  > load: put t h 1
  load: put h
  > load: commit frozen
  load: committed as 7; froze 1 page: 1 frozen, 1 removed, 0 outcomes trimmed, headroom 3
  > pages t
  3 pages in t
    page 0: oldest stamp 5 (age 3)
      f = 1  [created by 5]
      a = 2  [frozen]
      b = 2  [frozen]
    page 1: frozen
      c = 2  [frozen]
      d = 2  [frozen]
      e = 2  [frozen]
    page 2: frozen
      h = 1  [frozen]
  > pages u
  1 page in u
    page 0: oldest stamp 4 (age 4)
      x = 1  [created by 4]
  > status
  headroom: 3 of 7, or 7 after a freeze
  blocked by: nobody
  counter: next 8 of 0..15, wrapped 0 times
  outcomes: 4 kept, from 4
  table t: 3 pages, 1 unfrozen, oldest stamp 5 (age 3)
  table u: 1 page, 1 unfrozen, oldest stamp 4 (age 4)
  """

const load_with_no_headroom = """
  > w: begin
  w: began
  > w: delete t c
  w: deleted c
  > w: put u y 1
  w: put y
  > w: put u y 2
  w: put y
  > burn 2
  burned 2
  > put u z 1
  refused: out of transaction numbers until the next freeze
  > w: commit frozen
  w: committed as 8; froze 2 pages: 2 frozen, 2 removed, 1 outcome trimmed, headroom 1
  > put u z 1
  put z, committed as 11
  > scan t
  6 rows in t
    a = 2
    b = 2
    d = 2
    e = 2
    f = 1
    h = 1
  > pages u
  1 page in u
    page 0: oldest stamp 11 (age 1)
      x = 1  [frozen]
      z = 1  [created by 11]
      y = 2  [frozen]
  """

const nothing_to_commit = """
  > r: begin
  r: began
  > r: delete t nothing
  r: no row nothing
  > r: commit frozen
  r: committed, with nothing written
  > p: begin protected
  p: began
  > p: commit frozen
  p: committed, with nothing written
  > p: commit frozen
  p: refused: no transaction is open
  > w: begin
  w: began
  > w: put t q lost
  w: put q
  > end w
  w: ended at age 1; rolled back
  > w: commit frozen
  w: refused: the transaction was rolled back
  > w: begin
  w: began
  > w: get t q
  w: no row q
  > w: commit
  w: committed, with nothing written
  > status
  headroom: 5 of 7, or 7 after a freeze
  blocked by: nobody
  counter: next 13 of 0..15, wrapped 0 times
  outcomes: 2 kept, from 11
  table t: 3 pages, 1 unfrozen, oldest stamp 12 (age 1)
  table u: 1 page, 1 unfrozen, oldest stamp 11 (age 2)
  """

const word_too_many = """
  > w: begin
  w: began
  > w: put t q lost
  w: put q
  > w: commit frozen now
  w: rolled back, since the script ended
  """

const no_session_named = """
  > get t q
  no row q
  > commit frozen
  """

test "the owner's examples of freezing a load as it commits" with scenarios {
  with_empty_database("--bits 4 --page-rows 3", () => {
    check(first_load)
    check(load_beside_other_pages)
    check(load_with_no_headroom, exit_code: 1, options: "--manual-freeze")
    check(nothing_to_commit, exit_code: 1)
    check(
      word_too_many,
      exit_code: 2,
      error: "line 3: unknown statement, or the wrong number of words for it",
    )
    check(no_session_named, exit_code: 2, error: "line 2: this needs a session, as in `ann: begin`")
  })
}

// The owner's examples of sessions that overlap or stay idle. The first three share one database.
fn forty_writers() -> Text {
  var transcript = "> create t\ncreated t\n"
  for turn in 1..340 {
    name = "s{turn % 40}"
    if turn > 40 {
      transcript.add("> {name}: commit\n{name}: committed as {(turn - 41) % 256}\n")
    }

    if turn <= 300 {
      transcript.add("> {name}: begin\n{name}: began\n")
      transcript.add("> {name}: put t key{turn} v\n{name}: put key{turn}\n")
    }
  }

  for key in ["key1", "key150", "key299"] { transcript.add("> get t {key}\n{key} = v\n") }
  "{transcript}> get t key300\nno row key300\ns20: rolled back, since the script ended"
}

const update_beside_idle_readers = """
  > r1: begin
  r1: began
  > r2: begin
  r2: began
  > r3: begin
  r3: began
  > burn 64
  burned 64
  > w: begin
  w: began
  > w: put t key11 new11
  w: put key11
  > w: put t key3 new3
  w: put key3
  > w: put t key12 new12
  w: put key12
  > w: put t key8 new8
  w: put key8
  > w: put t key2 new2
  w: put key2
  > w: put t key4 new4
  w: put key4
  > w: put t key7 new7
  w: put key7
  > w: put t key1 new1
  w: put key1
  > w: put t key9 new9
  w: put key9
  > w: put t key6 new6
  w: put key6
  > w: put t key5 new5
  w: put key5
  > w: put t key10 new10
  w: put key10
  > w: commit
  w: committed as 108
  > r1: get t key7
  r1: key7 = v
  > get t key7
  key7 = new7
  > burn 100
  burned 62 of 100, then refused: out of transaction numbers, and freezing is blocked by r1, r2, r3
  > r1: commit
  r1: committed, with nothing written
  > r2: commit
  r2: committed, with nothing written
  > put t key1 late
  refused: out of transaction numbers, and freezing is blocked by r3
  > r3: get t key1
  r3: key1 = v
  > r3: commit
  r3: committed, with nothing written
  > put t key1 late
  put key1, committed as 171
  > u: begin
  u: began
  > u: put t key11 lost
  u: put key11
  > u: put t key3 lost
  u: put key3
  > u: put t key12 lost
  u: put key12
  > u: put t key8 lost
  u: put key8
  u: rolled back, since the script ended
  """

const after_the_update = """
  > get t key1
  key1 = late
  > get t key11
  key11 = new11
  > get t key3
  key3 = new3
  > get t key12
  key12 = new12
  > get t key13
  key13 = v
  > get t key300
  no row key300
  > put t key300 v
  put key300, committed as 173
  > burn 300
  burned 300
  > get t key1
  key1 = late
  > get t key7
  key7 = new7
  > get t key300
  key300 = v
  """

test "the owner's examples of forty writers, and of an update beside idle readers" with scenarios {
  set_time_limit(120s)
  with_empty_database("", () => {
    check(forty_writers())
    check(update_beside_idle_readers, exit_code: 1)
    check(after_the_update)
  })
}

const commit_frozen_beside_a_reader = """
  > create t
  created t
  > put t a 1
  put a, committed as 0
  > r: begin
  r: began
  > w: begin
  w: began
  > w: put t b 2
  w: put b
  > w: put t c 2
  w: put c
  > w: commit frozen
  w: committed as 1; froze 1 page: 1 frozen, 0 removed, 1 outcome trimmed, headroom 30
  > pages t
  2 pages in t
    page 0: oldest stamp 1 (age 1)
      a = 1  [frozen]
      b = 2  [created by 1]
    page 1: oldest stamp 1 (age 1)
      c = 2  [created by 1]
  > r: scan t
  r: 1 row in t
    a = 1
  > r: commit
  r: committed, with nothing written
  > freeze
  froze 2 pages: 2 frozen, 0 removed, 1 outcome trimmed, headroom 31
  """

fn reader_commits(number: Int) -> Text {
  "> r{number}: commit\nr{number}: committed, with nothing written\n"
}

// Each reader stays for 31 writes, which is all the headroom of a 6-bit counter.
fn readers_at_the_limit() -> Text {
  var transcript = ""
  for turn in 0..70 {
    if turn >= 31 { transcript.add(reader_commits(turn - 31)) }
    transcript.add("> r{turn}: begin\nr{turn}: began\n")
    transcript.add("> put t a {turn}\nput a, committed as {(turn + 2) % 64}\n")
  }

  transcript.add("""
    > put t a refused
    refused: out of transaction numbers, and freezing is blocked by r39
    > r39: get t a
    r39: a = 38
    {reader_commits(39)}> put t a last
    put a, committed as 8
    > r40: get t a
    r40: a = 39\n
    """)
  for number in 40..70 { transcript.add(reader_commits(number)) }
  "{transcript}> scan t\n3 rows in t\n  a = last\n  b = 2\n  c = 2"
}

test "the owner's examples of readers that hold freezing back" with scenarios {
  set_time_limit(120s)
  with_empty_database("--bits 6 --page-rows 2", () => {
    check(commit_frozen_beside_a_reader)
    check(readers_at_the_limit(), exit_code: 1)
  })
}
