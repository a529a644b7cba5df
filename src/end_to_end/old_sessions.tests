// Sessions that stay open too long: their ages, `end`, protected sessions, warnings and the limit.
import server/scenarios { power_loss }
import /src/main { check, with_database, with_empty_database }

test "a session doesn't keep the age of a writer that was rolled back" with scenarios {
  (statement, reply, exit_code) = each(
    ("w: rollback", "w: rolled back as 0", 0),
    ("end w", "w: ended at age 7; rolled back", 0),
    ("w: get u a", "w: refused: no such table; rolled back", 1),
  )
  transcript = """
    > w: begin
    w: began
    > w: put t a 1
    w: put a
    > burn 2
    burned 2
    > r: begin
    r: began
    > burn 4
    burned 4
    > {statement}
    {reply}
    > status
    headroom: 0 of 7, or 3 after a freeze
    blocked by: r, at 3 (age 4)
    counter: next 7 of 0..15, wrapped 0 times
    outcomes: 7 kept, from 0
    table t: 1 page, 1 unfrozen, oldest stamp 0 (age 7)
    session r: reading, needs outcomes from 3 (age 4)
    > put t a 2
    put a, committed as 7
    > r: get t a
    r: no row a
    r: rolled back, since the script ended
    """
  with_database(() => check(transcript, exit_code))
}

test "ending a session isn't a refusal, but any later statement except a rollback is"
    with scenarios {
  statement = each("rollback", "commit", "begin", "get t a", "scan t", "put t b 1", "delete t a")
  (reply, exit_code) = if statement == "rollback" {
    ("rolled back", 0)
  } else {
    ("refused: the transaction was rolled back", 1)
  }

  transcript = """
    > ann: begin
    ann: began
    > ann: put t a 1
    ann: put a
    > end ann
    ann: ended at age 1; rolled back
    > ann: {statement}
    ann: {reply}
    > scan t
    0 rows in t
    """
  with_database(() => check(transcript, exit_code))
}

test "only an open transaction can be ended" with scenarios {
  transcript = """
    > ann: begin
    ann: began
    > end ann
    ann: ended at age 0; rolled back
    > end {each("ann", "bob")}
    refused: no transaction is open
    > ann: rollback
    ann: rolled back
    > bob: begin
    bob: began
    bob: rolled back, since the script ended
    """
  with_database(() => check(transcript, exit_code: 1))
}

test "a protected session reads, holds freezing back, and is refused any write" with scenarios {
  transcript = """
    > put t a 1
    put a, committed as 0
    > backup: begin protected
    backup: began
    > burn 10
    burned 7 of 10, then refused: out of transaction numbers, and freezing is blocked by backup
    > status
    headroom: 0 of 7, or 0 after a freeze
    blocked by: backup, at 1 (age 7)
    counter: next 8 of 0..15, wrapped 0 times
    outcomes: 7 kept, from 1
    table t: 1 page, 0 unfrozen
    session backup: protected, needs outcomes from 1 (age 7)
    > backup: get t a
    backup: a = 1
    > backup: {each("put t a 2", "put u a 2", "delete t a", "delete t b", "delete u a")}
    backup: refused: a protected session can't write; rolled back
    > backup: commit
    backup: refused: the transaction was rolled back
    > backup: begin
    backup: began
    > backup: put t a 3
    backup: put a
    > backup: commit
    backup: committed as 8
    """
  with_database(() => check(transcript, exit_code: 1))
}

test "the ages last from one run to the next, and are in the status while either is on"
    with scenarios {
  head = """
    headroom: 7 of 7, or 7 after a freeze
    blocked by: nobody
    counter: next 0 of 0..15, wrapped 0 times
    outcomes: 0 kept, from 0
    """
  tail = "table t: 0 pages, 0 unfrozen"
  with_database(() => {
    for (statement, ages) in [
      ("warn 7", "ages: warn 7, limit off"),
      ("limit 2", "ages: warn 7, limit 2"),
      ("warn off", "ages: warn off, limit 2"),
    ] {
      check("> {statement}\n{ages}")
      power_loss()
      check("> status\n{head}\n{ages}\n{tail}")
    }

    check("> limit off\nages: warn off, limit off")
    check("> status\n{head}\n{tail}")
  })
}

test "an age is from 2 to the largest headroom, and a refusal leaves it as it was" with scenarios {
  (bits, largest) = each((4, 7), (16, 32767))
  transcript = """
    > limit {largest}
    ages: warn off, limit {largest}
    > {each("warn", "limit")} {each("0", "1", "{largest + 1}", "99999999999999999999")}
    refused: the age must be from 2 to {largest}
    > warn off
    ages: warn off, limit {largest}
    """
  with_empty_database("--bits {bits}", () => check(transcript, exit_code: 1))
}

test "the check goes in the order that sessions began, and warns a transaction once"
    with scenarios {
  transcript = """
    > first: begin
    first: began
    > zoe: begin
    zoe: began
    > max: begin protected
    max: began
    > bob: begin
    bob: began
    > first: commit
    first: committed, with nothing written
    > burn 3
    burned 3
    > warn 2
    ages: warn 2, limit off
    zoe: warning: age 3
    max: warning: age 3
    bob: warning: age 3
    > warn off
    ages: warn off, limit off
    > warn 3
    ages: warn 3, limit off
    > zoe: commit
    zoe: committed, with nothing written
    > zoe: begin
    zoe: began
    > limit 4
    ages: warn 3, limit 4
    > burn 4
    burned 4
    bob: ended at age 4; rolled back
    zoe: warning: age 3
    zoe: ended at age 4; rolled back
    max: rolled back, since the script ended
    """
  with_database(() => check(transcript, options: each("", "--manual-freeze")))
}

test "a session is checked at the age that's left once an earlier writer has been ended"
    with scenarios {
  transcript = """
    > w: begin
    w: began
    > w: put t a 1
    w: put a
    > near: begin protected
    near: began
    > burn 2
    burned 2
    > far: begin
    far: began
    > burn 1
    burned 1
    > warn 3
    ages: warn 3, limit off
    w: warning: age 4
    > limit 4
    ages: warn 3, limit 4
    w: ended at age 4; rolled back
    near: warning: age 3
    > far: scan t
    far: 0 rows in t
    far: rolled back, since the script ended
    near: rolled back, since the script ended
    """
  with_database(() => check(transcript))
}

test "a writer that began later doesn't hold a warning back" with scenarios {
  transcript = """
    > warn 2
    ages: warn 2, limit off
    > r: begin
    r: began
    > w: begin
    w: began
    > w: put t a 1
    w: put a
    > put t b 1
    put b, committed as 1
    r: warning: age 2
    w: warning: age 2
    r: rolled back, since the script ended
    w: rolled back, since the script ended
    """
  with_database(() => check(transcript))
}

// These scripts run in turn on one database, in the test that follows them.
const writer_ended_by_hand = """
  > create t
  created t
  > put t a 1
  put a, committed as 0
  > old: begin
  old: began
  > old: put t a 2
  old: put a
  > burn 3
  burned 3
  > young: begin
  young: began
  > status
  headroom: 3 of 7, or 3 after a freeze
  blocked by: old, young, at 1 (age 4)
  counter: next 5 of 0..15, wrapped 0 times
  outcomes: 4 kept, from 1
  table t: 1 page, 1 unfrozen, oldest stamp 1 (age 4)
  session old: writing as 1, needs outcomes from 1 (age 4)
  session young: reading, needs outcomes from 1 (age 4)
  > end old
  old: ended at age 4; rolled back
  > status
  headroom: 3 of 7, or 7 after a freeze
  blocked by: nobody
  counter: next 5 of 0..15, wrapped 0 times
  outcomes: 4 kept, from 1
  table t: 1 page, 1 unfrozen, oldest stamp 1 (age 4)
  session young: reading, needs outcomes from 5 (age 0)
  > put t a 3
  put a, committed as 5
  > young: get t a
  young: a = 1
  > old: rollback
  old: rolled back
  > young: commit
  young: committed, with nothing written
  > warn 3
  ages: warn 3, limit off
  > limit 5
  ages: warn 3, limit 5
  """

const forgotten_reader = """
  > audit: begin
  audit: began
  > audit: get t a
  audit: a = 3
  > put t b 1
  put b, committed as 6
  > burn 20
  burned 20
  audit: warning: age 3
  audit: ended at age 5; rolled back
  > put t b 2
  put b, committed as 11
  > audit: get t a
  audit: refused: the transaction was rolled back
  > audit: commit
  audit: refused: the transaction was rolled back
  > audit: begin
  audit: began
  > audit: scan t
  audit: 2 rows in t
    a = 3
    b = 2
  > audit: commit
  audit: committed, with nothing written
  """

const inherited_ages = """
  > zed: begin
  zed: began
  > zed: put t a lost
  zed: put a
  > burn 3
  burned 3
  zed: warning: age 3
  > amy: begin
  amy: began
  > put t c 1
  put c, committed as 0
  zed: ended at age 5; rolled back
  > amy: get t a
  amy: a = 3
  > amy: put t a 4
  amy: put a
  > amy: commit
  amy: committed as 1
  > zed: commit
  zed: refused: the transaction was rolled back
  > w: begin
  w: began
  > w: put t d 1
  w: put d
  > burn 2
  burned 2
  w: warning: age 3
  > r: begin
  r: began
  > w: commit
  w: committed as 2
  r: warning: age 3
  > r: get t d
  r: no row d
  > r: put t e 1
  r: put e
  > r: put t f 1
  r: put f
  > burn 1
  burned 1
  r: ended at age 5; rolled back
  > scan t
  4 rows in t
    a = 4
    b = 2
    c = 1
    d = 1
  """

const protected_backup = """
  > backup: begin protected
  backup: began
  > put t a 5
  put a, committed as 7
  > burn 10
  burned 6 of 10, then refused: out of transaction numbers, and freezing is blocked by backup
  backup: warning: age 3
  > status
  headroom: 0 of 7, or 0 after a freeze
  blocked by: backup, at 7 (age 7)
  counter: next 14 of 0..15, wrapped 2 times
  outcomes: 7 kept, from 7
  ages: warn 3, limit 5
  table t: 2 pages, 2 unfrozen, oldest stamp 7 (age 7)
  session backup: protected, needs outcomes from 7 (age 7)
  > backup: get t a
  backup: a = 4
  > end backup
  backup: ended at age 7; rolled back
  > put t a 6
  put a, committed as 14
  > end backup
  refused: no transaction is open
  > backup: rollback
  backup: rolled back
  > p: begin protected
  p: began
  > p: delete t nothing
  p: refused: a protected session can't write; rolled back
  > p: get t a
  p: refused: the transaction was rolled back
  > p: commit
  p: refused: the transaction was rolled back
  """

const ages_with_manual_freezing = """
  > freeze
  froze 2 pages: 1 frozen, 1 removed, 1 outcome trimmed, headroom 7
  > limit 8
  refused: the age must be from 2 to 7
  > warn 1
  refused: the age must be from 2 to 7
  > limit off
  ages: warn 3, limit off
  > zoe: begin
  zoe: began
  > bob: begin
  bob: began
  > burn 4
  burned 4
  zoe: warning: age 3
  bob: warning: age 3
  > limit 4
  ages: warn 3, limit 4
  zoe: ended at age 4; rolled back
  bob: ended at age 4; rolled back
  > bob: rollback
  bob: rolled back
  > burn 4
  burned 3 of 4, then refused: out of transaction numbers until the next freeze
  > freeze
  froze 0 pages: 0 frozen, 0 removed, 7 outcomes trimmed, headroom 7
  > warn off
  ages: warn off, limit 4
  > limit 2
  ages: warn off, limit 2
  > w: begin
  w: began
  > burn 1
  burned 1
  > w: put t z 1
  w: put z
  w: ended at age 2; rolled back
  > w: commit
  w: refused: the transaction was rolled back
  > get t z
  no row z
  """

const rollback_and_bad_age = """
  > limit off
  ages: warn off, limit off
  > freeze
  froze 1 page: 0 frozen, 1 removed, 2 outcomes trimmed, headroom 7
  > w: begin
  w: began
  > w: put t a 7
  w: put a
  > burn 2
  burned 2
  > r: begin
  r: began
  > burn 4
  burned 4
  > w: rollback
  w: rolled back as 8
  > status
  headroom: 0 of 7, or 3 after a freeze
  blocked by: r, at 11 (age 4)
  counter: next 15 of 0..15, wrapped 3 times
  outcomes: 7 kept, from 8
  table t: 2 pages, 1 unfrozen, oldest stamp 8 (age 7)
  session r: reading, needs outcomes from 11 (age 4)
  > put t a 8
  put a, committed as 15
  > r: get t a
  r: a = 6
  > limit soon
  r: rolled back, since the script ended
  """

test "over several runs, old sessions are warned and ended, and a protected one stops writers"
    with scenarios {
  with_empty_database("--bits 4 --page-rows 4", () => {
    check(writer_ended_by_hand)
    check(forgotten_reader, exit_code: 1)
    check(inherited_ages, exit_code: 1)
    check(protected_backup, exit_code: 1)
    check(ages_with_manual_freezing, exit_code: 1, options: "--manual-freeze")
    check(
      rollback_and_bad_age,
      exit_code: 2,
      error: "line 12: expected an age, in digits, or `off`",
    )
  })
}
