// Freezing by hand and automatically, running out of numbers, and the room that a table takes.
import server/scenarios { run_command }
import /src/main { check, with_database }

test "freezing by hand takes the oldest pages first" with scenarios {
  transcript = """
    > put t a 1
    put a, committed as 0
    > put t a 2
    put a, committed as 1
    > put t b 1
    put b, committed as 2
    > burn 5
    burned 4 of 5, then refused: out of transaction numbers until the next freeze
    > freeze 1
    froze 1 page: 1 frozen, 1 removed, 2 outcomes trimmed, headroom 2
    > pages t
    2 pages in t
      page 0: frozen
        a = 2  [frozen]
      page 1: oldest stamp 2 (age 5)
        b = 1  [created by 2]
    > status
    headroom: 2 of 7, or 7 after a freeze
    blocked by: nobody
    counter: next 7 of 0..15, wrapped 0 times
    outcomes: 5 kept, from 2
    table t: 2 pages, 1 unfrozen, oldest stamp 2 (age 5)
    > freeze
    froze 1 page: 1 frozen, 0 removed, 5 outcomes trimmed, headroom 7
    """
  with_database(() => check(transcript, exit_code: 1, options: "--manual-freeze"))
}

test "a rolled back delete that's written over no longer ages its page" with scenarios {
  transcript = """
    > put t a 1
    put a, committed as 0
    > freeze
    froze 1 page: 1 frozen, 0 removed, 1 outcome trimmed, headroom 7
    > ann: begin
    ann: began
    > ann: delete t a
    ann: deleted a
    > ann: rollback
    ann: rolled back as 1
    > burn 3
    burned 3
    > delete t a
    deleted a, committed as 5
    > pages t
    1 page in t
      page 0: oldest stamp 5 (age 1)
        a = 1  [frozen; deleted by 5]
    > freeze 0
    froze 0 pages: 0 frozen, 0 removed, 4 outcomes trimmed, headroom 6
    """
  with_database(() => check(transcript, options: "--manual-freeze"))
}

test "only a write freezes automatically, and a freeze counts the rows of every table"
    with scenarios {
  with_database(() => {
    script = "create u\nput t a 1\nput t a 2\nput u a 1\nput u a 2\nget t a\nscan u\nstatus\npages t\nfreeze"
    expect run_command("run db", input: script).stdout
      .ends_with("froze 2 pages: 2 frozen, 2 removed, 4 outcomes trimmed, headroom 7\n")
  })
}

test "an open session stops writers in time, and is named" with scenarios {
  transcript = """
    > ann: begin
    ann: began
    > ann: put t b 1
    ann: put b
    > burn 10
    burned 6 of 10, then refused: out of transaction numbers, and freezing is blocked by ann
    > put t a 1
    refused: out of transaction numbers, and freezing is blocked by ann
    > ann: commit
    ann: committed as 0
    > put t a 1
    put a, committed as 7
    """
  with_database(() => check(transcript, exit_code: 1))
}

test "a later run uses the slots that a freeze emptied" with scenarios {
  with_database(() => {
    script = "put t a 1\nput t b 1\nput t c 1\nput t d 1\ndelete t a\ndelete t d\nfreeze"
    expect run_command("run db", input: script).exit_code == 0
    check("""
      > put t e 1
      put e, committed as 6
      > put t f 1
      put f, committed as 7
      > put t g 1
      put g, committed as 8
      > pages t
      3 pages in t
        page 0: oldest stamp 6 (age 3)
          e = 1  [created by 6]
          b = 1  [frozen]
        page 1: oldest stamp 7 (age 2)
          c = 1  [frozen]
          f = 1  [created by 7]
        page 2: oldest stamp 8 (age 1)
          g = 1  [created by 8]
      """)
  })
}

test "a refreshed table grows as far as README.md says" with scenarios {
  set_time_limit(120s)
  run_as_written()
  (first, commit, copies) = each(
    ("", "commit", 64),
    ("reader: begin", "commit", 128),
    ("", "commit frozen", 2),
    ("", "commit\nfreeze", 2),
  )
  refresh = "w: begin\nw: put t a 1\nw: put t b 1\nw: put t c 1\nw: {commit}\n"
  with_database("--page-rows 3", () => {
    script = "{refresh}{first}\n{refresh.repeat(140)}status"
    expect run_command("run db", input: script).stdout.contains("table t: {copies} pages, ")
  })
}
