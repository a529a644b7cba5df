// These tests run the real main on a simulated machine.
import server/scenarios { CommandResult, becomes_true, run_command, start_command, write_file }

// Runs a scene on a new database, with a 4-bit counter, two rows to a page and the table t.
fn with_database(scene: fn()) {
  scenarios.run(main, autostart: false, () => {
    expect run_command("init db --bits 4 --page-rows 2") == CommandResult {}
    expect run_command("run db", input: "create t") == CommandResult { stdout: "created t\n" }
    scene()
  })
}

// In a transcript, "> " marks the script's lines, and the rest are the replies.
fn check(transcript: Str, exit_code: Int = 0, options: Str = "") {
  var input = "", stdout = ""
  for line in transcript.lines() {
    if line.strip_prefix("> ") is some(statement) {
      input.add("{statement}\n")
    } else {
      stdout.add("{line}\n")
    }
  }

  expect run_command("run db {options}", input: input) == CommandResult { exit_code, stdout }
}

test "sessions interleave, and the next run finds what they committed" with scenarios {
  with_database(() => {
    check("""
      > put t a one apple
      put a, committed as 0
      > ann: begin
      ann: began
      > bob: begin
      bob: began
      > bob: delete t a
      bob: deleted a
      > bob: put t b 2
      bob: put b
      > bob: commit
      bob: committed as 1
      > ann: get t a
      ann: a = one apple
      > ann: get t b
      ann: no row b
      > ann: put t c 3
      ann: put c
      ann: rolled back, since the script ended
      """)
    check("""
      > burn 100
      burned 100
      > scan t
      1 row in t
        b = 2
      """)
  })
}

test "a refusal undoes its whole transaction, and the rest of it is refused" with scenarios {
  transcript = """
    > ann: begin
    ann: began
    > ann: put t a 1
    ann: put a
    > put t b 2
    put b, committed as 1
    > ann: put t b 1
    ann: refused: a concurrent transaction wrote this key; rolled back
    > ann: put t c 1
    ann: refused: the transaction was rolled back
    > ann: commit
    ann: refused: the transaction was rolled back
    > ann: get t a
    ann: refused: no transaction is open
    > scan t
    1 row in t
      b = 2
    """
  with_database(() => check(transcript, exit_code: 1))
}

test "an open session stops writers in time, and is named" with scenarios {
  transcript = """
    > ann: begin
    ann: began
    > ann: put t b 1
    ann: put b
    > burn 10
    burned 6 of 10, then refused: out of transaction numbers, and freezing is blocked by ann
    > put t a 1
    refused: out of transaction numbers, and freezing is blocked by ann
    > ann: commit
    ann: committed as 0
    > put t a 1
    put a, committed as 7
    """
  with_database(() => check(transcript, exit_code: 1))
}

test "freezing by hand takes the oldest pages first" with scenarios {
  transcript = """
    > put t a 1
    put a, committed as 0
    > put t a 2
    put a, committed as 1
    > put t b 1
    put b, committed as 2
    > burn 5
    burned 4 of 5, then refused: out of transaction numbers until the next freeze
    > freeze 1
    froze 1 page: 1 frozen, 1 removed, 2 outcomes trimmed, headroom 2
    > pages t
    2 pages in t
      page 0: frozen
        a = 2  [frozen]
      page 1: oldest stamp 2 (age 5)
        b = 1  [created by 2]
    > status
    headroom: 2 of 7, or 7 after a freeze
    blocked by: nobody
    counter: next 7 of 0..15, wrapped 0 times
    outcomes: 5 kept, from 2
    table t: 2 pages, 1 unfrozen, oldest stamp 2 (age 5)
    > freeze
    froze 1 page: 1 frozen, 0 removed, 5 outcomes trimmed, headroom 7
    """
  with_database(() => check(transcript, exit_code: 1, options: "--manual-freeze"))
}

test "a mistake in the script stops it, and keeps what had committed" with scenarios {
  with_database(() => {
    write_file("script", "put t a 1\n\noops\nput t a 2\n")
    expect run_command("run db script") == CommandResult {
      exit_code: 2,
      stdout: "put a, committed as 0\n",
      stderr: "wrapdb: line 3: unknown statement, or the wrong number of words for it\n",
    }

    check("> get t a\na = 1")
  })
}

test "a line is answered as it arrives, and a second run is kept out" with scenarios {
  with_database(() => {
    first = start_command("run db")
    first.type_text("put t a 1\n")
    expect becomes_true(1s, () => first.stdout() == "put a, committed as 0\n")
    expect run_command("run db")
      == CommandResult { exit_code: 3, stderr: "wrapdb: the database is in use by another run\n" }
  })
}

test "each way that a command can be wrong has its exit code" with scenarios {
  with_database(() => {
    expect run_command("init other --bits 3").exit_code == 2
    expect run_command("init other --bits 17").exit_code == 2
    expect run_command("init other --page-rows 0").exit_code == 2
    expect run_command("run db missing").exit_code == 2
    expect run_command("init db").exit_code == 3
    expect run_command("run other").exit_code == 3
    write_file("db/outcomes", "junk")
    expect run_command("run db") == CommandResult {
      exit_code: 3,
      stderr: "wrapdb: the database's file outcomes is damaged, or doesn't belong with the others\n",
    }
  })
}
