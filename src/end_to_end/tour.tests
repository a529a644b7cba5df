// One database, taken through the everyday statements over several runs.
import server/scenarios { CommandResult, run_command, write_file }
import /src/main { check, with_empty_database }

const untidy_script = """
  # A comment, and then a blank line.

  create t
  create u
  \tput  t k9 \t two  words # kept \t
  put t k10 ten
  put t é accent
  put t B capital
  get t k9
  scan t
  scan u
  """

const untidy_script_replies = """
  created t
  created u
  put k9, committed as 0
  put k10, committed as 1
  put é, committed as 2
  put B, committed as 3
  k9 = two  words # kept
  4 rows in t
    B = capital
    k10 = ten
    k9 = two  words # kept
    é = accent
  0 rows in u
  """

const conflict_and_refusals = """
  > ann: begin
  ann: began
  > bob: begin
  bob: began
  > create v
  created v
  > ann: scan v
  ann: 0 rows in v
  > ann: put t B mine
  ann: put B
  > put t new 1
  put new, committed as 5
  > ann: delete t new
  ann: no row new
  > bob: put u x lost
  bob: put x
  > bob: delete t B
  bob: refused: a concurrent transaction wrote this key; rolled back
  > bob: begin
  bob: refused: the transaction was rolled back
  > bob: rollback
  bob: rolled back
  > ann: commit
  ann: committed as 4
  > get t B
  B = mine
  > get t new
  new = 1
  > get u x
  no row x
  > create v
  refused: the table exists
  > get w a
  refused: no such table
  """

const freezing_equally_old_pages = """
  > freeze
  froze 4 pages: 5 frozen, 2 removed, 7 outcomes trimmed, headroom 15
  > w: begin
  w: began
  > w: put u a 1
  w: put a
  > w: put t a 1
  w: put a
  > w: put t b 1
  w: put b
  > w: commit
  w: committed as 7
  > freeze 0
  froze 0 pages: 0 frozen, 0 removed, 0 outcomes trimmed, headroom 14
  > freeze 1
  froze 1 page: 1 frozen, 0 removed, 0 outcomes trimmed, headroom 14
  > pages t
  4 pages in t
    page 0: frozen
      k9 = two  words # kept  [frozen]
      k10 = ten  [frozen]
    page 1: frozen
      é = accent  [frozen]
      a = 1  [frozen]
    page 2: frozen
      B = mine  [frozen]
      new = 1  [frozen]
    page 3: oldest stamp 7 (age 1)
      b = 1  [created by 7]
  > pages u
  1 page in u
    page 0: oldest stamp 7 (age 1)
      a = 1  [created by 7]
  > freeze 9
  froze 2 pages: 2 frozen, 0 removed, 1 outcome trimmed, headroom 15
  """

const reader_at_the_last_number = """
  > burn 2
  burned 2
  > r: begin
  r: began
  > burn 12
  burned 12
  > put t c 1
  put c, committed as 22
  > status
  headroom: 0 of 15, or 2 after a freeze
  blocked by: r, at 10 (age 13)
  counter: next 23 of 0..31, wrapped 0 times
  outcomes: 15 kept, from 8
  table t: 4 pages, 1 unfrozen, oldest stamp 22 (age 1)
  table u: 1 page, 0 unfrozen
  table v: 0 pages, 0 unfrozen
  session r: reading, needs outcomes from 10 (age 13)
  > put t c 2
  put c, committed as 23
  > status
  headroom: 1 of 15, or 1 after a freeze
  blocked by: r, at 10 (age 14)
  counter: next 24 of 0..31, wrapped 0 times
  outcomes: 14 kept, from 10
  table t: 5 pages, 2 unfrozen, oldest stamp 22 (age 2)
  table u: 1 page, 0 unfrozen
  table v: 0 pages, 0 unfrozen
  session r: reading, needs outcomes from 10 (age 14)
  > r: get t c
  r: no row c
  > r: commit
  r: committed, with nothing written
  > w: begin
  w: began
  > w: put u b undone
  w: put b
  w: rolled back, since the script ended
  """

const freezing_a_rolled_back_row = """
  > pages u
  1 page in u
    page 0: oldest stamp 24 (age 1)
      a = 1  [frozen]
      b = undone  [created by 24, rolled back]
  > get u b
  no row b
  > freeze
  froze 3 pages: 1 frozen, 2 removed, 3 outcomes trimmed, headroom 15
  > pages u
  1 page in u
    page 0: frozen
      a = 1  [frozen]
  """

test "a database is loaded from a file, written by sessions, frozen and reported on"
    with scenarios {
  with_empty_database("--bits 5 --page-rows 2", () => {
    write_file("load.txt", untidy_script)
    expect run_command("run db load.txt") == CommandResult { stdout: "{untidy_script_replies}\n" }
    check(conflict_and_refusals, exit_code: 1)
    check(freezing_equally_old_pages, options: "--manual-freeze")
    check(reader_at_the_last_number)
    check(freezing_a_rolled_back_row)
  })
}
