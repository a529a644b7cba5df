// Kills, power cuts and disk errors. `simulate` runs a test again for each one that it can cause.
import server/scenarios {
  becomes_true, check_all_or_nothing, power_loss, run_command, start_command, wait, write_file,
}
import /src/main { check, with_database, with_program }

// Leaves unfrozen rows on several pages of two tables, among them a deleted one and a rolled back
// one, with stamps from both sides of the wrap and no headroom.
fn fill_to_the_limit() {
  expect run_command("run db", input: "burn 12\nfreeze").exit_code == 0
  script = """
    create u
    put t round 0
    put t old 1
    put u round 0
    put u deleted 1
    delete u deleted
    ann: begin
    ann: put t undone 1
    ann: delete t old
    ann: rollback
    put u old 1
    status
    """
  expect run_command("run db --manual-freeze", input: script).stdout.contains("headroom: 0 of 7")
}

// Reads the tables, and checks that they read the same after the counter has gone all the way
// round, and again after a power cut.
fn lasting_rows() -> Text {
  scans = "scan t\nscan u\n"
  first = run_command("run db", input: scans)
  expect first.exit_code == 0
  expect run_command("run db", input: "burn 17\n{scans}").stdout == "burned 17\n{first.stdout}"
  power_loss()
  expect run_command("run db", input: scans) == first
  first.stdout
}

fn rows_after(round: Int) -> Text {
  "2 rows in t\n  old = 1\n  round = {round}\n2 rows in u\n  old = 1\n  round = {round}\n"
}

// A transaction that changes a row in each table.
fn round_script(round: Int, commit: Str = "commit") -> Text {
  "w: begin\nw: put t round {round}\nw: put u round {round}\nw: {commit}\n"
}

// Checks that all of round 1 has lasted, or else that none of it has and no reply said otherwise.
fn check_whole_or_nothing(replies: Str) {
  rows = lasting_rows()
  expect rows == rows_after(1) or (rows == rows_after(0) and not replies.contains("committed"))
}

test "whatever fails during a freeze, every row stays as it was" with scenarios {
  set_time_limit(120s)
  with_database(() => {
    fill_to_the_limit()
    _ = simulate(() => run_command("run db", input: "freeze"))
    expect lasting_rows() == rows_after(0)
  })
}

test "whatever fails, a commit that's frozen at once is kept whole or not at all" with scenarios {
  set_time_limit(120s)
  with_database(() => {
    fill_to_the_limit()
    reply = simulate(() => run_command("run db", input: "{round_script(1)}freeze\n"))
    check_whole_or_nothing(reply.stdout)
  })
}

test "whatever fails, commit frozen keeps its transaction whole or not at all" with scenarios {
  set_time_limit(120s)
  with_database(() => {
    fill_to_the_limit()
    reply = simulate(() => run_command("run db", input: round_script(1, "commit frozen")))
    check_whole_or_nothing(reply.stdout)
  })
}

test "whatever fails, no commit that was reported is lost" with scenarios {
  set_time_limit(120s)
  with_database(() => {
    fill_to_the_limit()
    reported = simulate(() => {
      var last_reported = 0
      for round in 1..=3 {
        reply = run_command("run db", input: "{round_script(round)}burn 2\n")
        if reply.stdout.contains("committed") { last_reported = round }
      }

      last_reported
    })

    rows = lasting_rows()
    expect [0, 1, 2, 3].any(round => round >= reported and rows == rows_after(round))
  })
}

test "whatever fails, a transaction that's typed a line at a time is kept whole or not at all"
    with scenarios {
  set_time_limit(120s)
  with_database(() => {
    fill_to_the_limit()
    script = "open: begin\nopen: put t lost 1\n{round_script(1)}open: delete u old\n"
    replies = simulate(() => {
      process = start_command("run db")
      for line in script.lines() {
        process.type_text("{line}\n")
        wait(1s)
      }

      process.signal(:kill)
      _ = process.wait_for_exit(10s)
      process.stdout()
    })

    power_loss()
    check_whole_or_nothing(replies)
  })
}

test "a write that hasn't committed is answered as it arrives, and a kill undoes it"
    with scenarios {
  with_database(() => {
    process = start_command("run db")
    process.type_text("ann: begin\nann: put t a 1\n")
    expect becomes_true(1s, () => process.stdout() == "ann: began\nann: put a\n")
    process.signal(:kill)
    check("> get t a\nno row a\n> put t a 2\nput a, committed as 1")
  })
}

test "whatever fails, no age that was reported is lost" with scenarios {
  set_time_limit(120s)
  with_database(() => {
    fill_to_the_limit()
    reply = simulate(() => run_command("run db", input: "limit 5\n"))
    expect lasting_rows() == rows_after(0)
    ages = run_command("run db", input: "warn off").stdout
    expect ages == "ages: warn off, limit 5\n"
      or (ages == "ages: warn off, limit off\n" and reply.stdout.is_empty())
  })
}

test "a transaction is all or nothing, even if its recovery fails too" with scenarios {
  set_time_limit(120s)
  with_database(() => {
    fill_to_the_limit()
    write_file("scans", "scan t\nscan u\n")
    check_all_or_nothing(
      "run db",
      input: round_script(1),
      reads: ["run db scans"],
      ignored_files: ["db"],  // A second try uses another number and other slots.
    )
  })
}

test "whatever fails while a database is made, it can be made again or used" with scenarios {
  with_program(() => {
    first = simulate(() => run_command("init db"))
    if first.exit_code != 0 { _ = run_command("init db") }
    check("> create t\ncreated t\n> put t a 1\nput a, committed as 0")
    power_loss()
    check("> get t a\na = 1")
  })
}

test "a database that's said to exist survives a power cut, even if its last sync failed"
    with scenarios {
  with_program(() => {
    faults = "error(Disk.sync_yielding, 6, failed(other)), late_power_loss(after_failed_sync, 1)"
    expect simulate(replay: faults, () => run_command("init db")).exit_code == 3
    expect run_command("init db").stderr == "wrapdb: that folder has a database already\n"
    check("> create t\ncreated t")
  })
}
