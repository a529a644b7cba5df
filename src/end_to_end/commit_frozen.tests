// Freezing a load as it commits.
import server/scenarios
import /src/main { check, with_database, with_empty_database }

test "commit frozen freezes the whole of its own pages, and no others" with scenarios {
  transcript = """
    > put t a 1
    put a, committed as 0
    > put t b 1
    put b, committed as 1
    > put t c 1
    put c, committed as 2
    > load: begin
    load: began
    > load: put t d 1
    load: put d
    > load: commit frozen
    load: committed as 3; froze 1 page: 2 frozen, 0 removed, 0 outcomes trimmed, headroom 3
    > pages t
    2 pages in t
      page 0: oldest stamp 0 (age 4)
        a = 1  [created by 0]
        b = 1  [created by 1]
      page 1: frozen
        c = 1  [frozen]
        d = 1  [frozen]
    """
  with_database(() => check(transcript, options: each("", "--manual-freeze")))
}

test "commit frozen with nothing written neither freezes nor trims" with scenarios {
  transcript = """
    > burn 4
    burned 4
    > ann: {each("begin", "begin protected")}
    ann: began
    > ann: commit frozen
    ann: committed, with nothing written
    > freeze
    froze 0 pages: 0 frozen, 0 removed, 4 outcomes trimmed, headroom 7
    """
  with_database(() => check(transcript))
}

test "commit frozen does only what an open session can't notice, and counts just that"
    with scenarios {
  transcript = """
    > put t a 1
    put a, committed as 0
    > reader: {each("begin", "begin protected")}
    reader: began
    > load: begin
    load: began
    > load: put t a 2
    load: put a
    > load: put t b 2
    load: put b
    > load: commit frozen
    load: committed as 1; froze 1 page: 1 frozen, 0 removed, 1 outcome trimmed, headroom 6
    > pages t
    2 pages in t
      page 0: oldest stamp 1 (age 1)
        a = 1  [frozen; deleted by 1]
        a = 2  [created by 1]
      page 1: oldest stamp 1 (age 1)
        b = 2  [created by 1]
    > reader: scan t
    reader: 1 row in t
      a = 1
    > reader: commit
    reader: committed, with nothing written
    > freeze
    froze 2 pages: 2 frozen, 1 removed, 1 outcome trimmed, headroom 7
    """
  with_database(() => check(transcript))
}

test "of two loads that share a page, the last to commit freezes it" with scenarios {
  transcript = """
    > burn 1
    burned 1
    > ann: begin
    ann: began
    > ann: put t a 1
    ann: put a
    > bob: begin
    bob: began
    > bob: put t b 1
    bob: put b
    > ann: commit frozen
    ann: committed as 1; froze 0 pages: 0 frozen, 0 removed, 1 outcome trimmed, headroom 5
    > bob: get t a
    bob: no row a
    > get t b
    no row b
    > bob: commit frozen
    bob: committed as 2; froze 1 page: 2 frozen, 0 removed, 2 outcomes trimmed, headroom 7
    """
  with_database(() => check(transcript))
}

// These scripts run in turn on one database, in the test that follows them.
const first_load = """
  > create t
  created t
  > create u
  created u
  > put t a 1
  put a, committed as 0
  > burn 2
  burned 2
  > load: begin
  load: began
  > load: put t a 2
  load: put a
  > load: put t b 2
  load: put b
  > load: put t c 2
  load: put c
  > load: put t d 2
  load: put d
  > load: put t e 2
  load: put e
  > load: commit frozen
  load: committed as 3; froze 2 pages: 5 frozen, 1 removed, 1 outcome trimmed, headroom 7
  """

const load_beside_other_pages = """
  > pages t
  2 pages in t
    page 0: frozen
      a = 2  [frozen]
      b = 2  [frozen]
    page 1: frozen
      c = 2  [frozen]
      d = 2  [frozen]
      e = 2  [frozen]
  > put u x 1
  put x, committed as 4
  > put t f 1
  put f, committed as 5
  > undo: begin
  undo: began
  > undo: put t g lost
  undo: put g
  > undo: rollback
  undo: rolled back as 6
  > load: begin
  load: began
  > load: put t h 1
  load: put h
  > load: commit frozen
  load: committed as 7; froze 1 page: 1 frozen, 1 removed, 0 outcomes trimmed, headroom 3
  > pages t
  3 pages in t
    page 0: oldest stamp 5 (age 3)
      f = 1  [created by 5]
      a = 2  [frozen]
      b = 2  [frozen]
    page 1: frozen
      c = 2  [frozen]
      d = 2  [frozen]
      e = 2  [frozen]
    page 2: frozen
      h = 1  [frozen]
  > pages u
  1 page in u
    page 0: oldest stamp 4 (age 4)
      x = 1  [created by 4]
  > status
  headroom: 3 of 7, or 7 after a freeze
  blocked by: nobody
  counter: next 8 of 0..15, wrapped 0 times
  outcomes: 4 kept, from 4
  table t: 3 pages, 1 unfrozen, oldest stamp 5 (age 3)
  table u: 1 page, 1 unfrozen, oldest stamp 4 (age 4)
  """

const load_with_no_headroom = """
  > w: begin
  w: began
  > w: delete t c
  w: deleted c
  > w: put u y 1
  w: put y
  > w: put u y 2
  w: put y
  > burn 2
  burned 2
  > put u z 1
  refused: out of transaction numbers until the next freeze
  > w: commit frozen
  w: committed as 8; froze 2 pages: 2 frozen, 2 removed, 1 outcome trimmed, headroom 1
  > put u z 1
  put z, committed as 11
  > scan t
  6 rows in t
    a = 2
    b = 2
    d = 2
    e = 2
    f = 1
    h = 1
  > pages u
  1 page in u
    page 0: oldest stamp 11 (age 1)
      x = 1  [frozen]
      z = 1  [created by 11]
      y = 2  [frozen]
  """

const nothing_to_commit = """
  > r: begin
  r: began
  > r: delete t nothing
  r: no row nothing
  > r: commit frozen
  r: committed, with nothing written
  > p: begin protected
  p: began
  > p: commit frozen
  p: committed, with nothing written
  > p: commit frozen
  p: refused: no transaction is open
  > w: begin
  w: began
  > w: put t q lost
  w: put q
  > end w
  w: ended at age 1; rolled back
  > w: commit frozen
  w: refused: the transaction was rolled back
  > w: begin
  w: began
  > w: get t q
  w: no row q
  > w: commit
  w: committed, with nothing written
  > status
  headroom: 5 of 7, or 7 after a freeze
  blocked by: nobody
  counter: next 13 of 0..15, wrapped 0 times
  outcomes: 2 kept, from 11
  table t: 3 pages, 1 unfrozen, oldest stamp 12 (age 1)
  table u: 1 page, 1 unfrozen, oldest stamp 11 (age 2)
  """

const word_too_many = """
  > w: begin
  w: began
  > w: put t q lost
  w: put q
  > w: commit frozen now
  w: rolled back, since the script ended
  """

const no_session_named = """
  > get t q
  no row q
  > commit frozen
  """

test "commit frozen works beside other pages, with no headroom, and with nothing to commit"
    with scenarios {
  with_empty_database("--bits 4 --page-rows 3", () => {
    check(first_load)
    check(load_beside_other_pages)
    check(load_with_no_headroom, exit_code: 1, options: "--manual-freeze")
    check(nothing_to_commit, exit_code: 1)
    check(
      word_too_many,
      exit_code: 2,
      error: "line 3: unknown statement, or the wrong number of words for it",
    )
    check(no_session_named, exit_code: 2, error: "line 2: this needs a session, as in `ann: begin`")
  })
}
