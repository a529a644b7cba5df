// What a transaction reads and writes, and how a refusal or the end of a script rolls it back.
import server/scenarios { run_command }
import /src/main { check, with_database }

test "sessions interleave, and the next run finds what they committed" with scenarios {
  with_database(() => {
    check("""
      > put t a one apple
      put a, committed as 0
      > ann: begin
      ann: began
      > bob: begin
      bob: began
      > bob: delete t a
      bob: deleted a
      > bob: put t b 2
      bob: put b
      > bob: commit
      bob: committed as 1
      > ann: get t a
      ann: a = one apple
      > ann: get t b
      ann: no row b
      > ann: put t c 3
      ann: put c
      ann: rolled back, since the script ended
      """)
    check("""
      > burn 100
      burned 100
      > scan t
      1 row in t
        b = 2
      """)
  })
}

test "a refusal undoes its whole transaction, and the rest of it is refused" with scenarios {
  transcript = """
    > ann: begin
    ann: began
    > ann: put t a 1
    ann: put a
    > put t b 2
    put b, committed as 1
    > ann: put t b 1
    ann: refused: a concurrent transaction wrote this key; rolled back
    > ann: put t c 1
    ann: refused: the transaction was rolled back
    > ann: commit
    ann: refused: the transaction was rolled back
    > ann: get t a
    ann: refused: no transaction is open
    > ann: begin
    ann: began
    > ann: rollback
    ann: rolled back, with nothing written
    > scan t
    1 row in t
      b = 2
    """
  with_database(() => check(transcript, exit_code: 1))
}

test "only a commit or a rollback ends a transaction that was refused" with scenarios {
  (statement, reply) = each(
    ("commit", "refused: the transaction was rolled back"),
    ("commit frozen", "refused: the transaction was rolled back"),
    ("rollback", "rolled back"),
  )
  transcript = """
    > ann: begin
    ann: began
    > ann: put t a 1
    ann: put a
    > ann: begin
    ann: refused: a transaction is open already; rolled back
    > ann: {each("begin", "get t a", "scan t", "put t b 1", "delete t a")}
    ann: refused: the transaction was rolled back
    > ann: begin
    ann: refused: the transaction was rolled back
    > bob: begin
    bob: began
    > bob: commit
    bob: committed, with nothing written
    > ann: {statement}
    ann: {reply}
    > ann: begin
    ann: began
    > ann: scan t
    ann: 0 rows in t
    > ann: commit
    ann: committed, with nothing written
    """
  with_database(() => check(transcript, exit_code: 1))
}

test "a statement that names the wrong table is refused" with scenarios {
  transcript = """
    > put t a 1
    put a, committed as 0
    > create t
    refused: the table exists
    > {each("get u a", "scan u", "put u a 1", "delete u a", "pages u")}
    refused: no such table
    > ann: begin
    ann: began
    > ann: delete t a
    ann: deleted a
    > ann: get u a
    ann: refused: no such table; rolled back
    > put t a 2
    put a, committed as 2
    """
  with_database(() => check(transcript, exit_code: 1))
}

test "sessions that a script leaves open are rolled back in order of name" with scenarios {
  with_database(() => {
    check("""
      > bob: begin
      bob: began
      > cat: begin
      cat: began
      > ann: begin
      ann: began
      > cat: put t a 1
      cat: put a
      ann: rolled back, since the script ended
      bob: rolled back, since the script ended
      cat: rolled back, since the script ended
      """)
    check("> scan t\n0 rows in t")
  })
}

test "the next run finds the versions that a script's end rolled back" with scenarios {
  with_database(() => {
    expect run_command("run db", input: "ann: begin\nann: put t a 1\n").exit_code == 0
    check("""
      > pages t
      1 page in t
        page 0: oldest stamp 0 (age 1)
          a = 1  [created by 0, rolled back]
      """)
  })
}
