// Many sessions that overlap or stay idle, and so hold freezing back.
import server/scenarios
import /src/main { check, with_empty_database }

// Forty sessions take turns, and each writes one row.
fn forty_writers() -> Text {
  var transcript = "> create t\ncreated t\n"
  for turn in 1..340 {
    name = "s{turn % 40}"
    if turn > 40 {
      transcript.add("> {name}: commit\n{name}: committed as {(turn - 41) % 256}\n")
    }

    if turn <= 300 {
      transcript.add("> {name}: begin\n{name}: began\n")
      transcript.add("> {name}: put t key{turn} v\n{name}: put key{turn}\n")
    }
  }

  for key in ["key1", "key150", "key299"] { transcript.add("> get t {key}\n{key} = v\n") }
  "{transcript}> get t key300\nno row key300\ns20: rolled back, since the script ended"
}

const update_beside_idle_readers = """
  > r1: begin
  r1: began
  > r2: begin
  r2: began
  > r3: begin
  r3: began
  > burn 64
  burned 64
  > w: begin
  w: began
  > w: put t key11 new11
  w: put key11
  > w: put t key3 new3
  w: put key3
  > w: put t key12 new12
  w: put key12
  > w: put t key8 new8
  w: put key8
  > w: put t key2 new2
  w: put key2
  > w: put t key4 new4
  w: put key4
  > w: put t key7 new7
  w: put key7
  > w: put t key1 new1
  w: put key1
  > w: put t key9 new9
  w: put key9
  > w: put t key6 new6
  w: put key6
  > w: put t key5 new5
  w: put key5
  > w: put t key10 new10
  w: put key10
  > w: commit
  w: committed as 108
  > r1: get t key7
  r1: key7 = v
  > get t key7
  key7 = new7
  > burn 100
  burned 62 of 100, then refused: out of transaction numbers, and freezing is blocked by r1, r2, r3
  > r1: commit
  r1: committed, with nothing written
  > r2: commit
  r2: committed, with nothing written
  > put t key1 late
  refused: out of transaction numbers, and freezing is blocked by r3
  > r3: get t key1
  r3: key1 = v
  > r3: commit
  r3: committed, with nothing written
  > put t key1 late
  put key1, committed as 171
  > u: begin
  u: began
  > u: put t key11 lost
  u: put key11
  > u: put t key3 lost
  u: put key3
  > u: put t key12 lost
  u: put key12
  > u: put t key8 lost
  u: put key8
  u: rolled back, since the script ended
  """

const after_the_update = """
  > get t key1
  key1 = late
  > get t key11
  key11 = new11
  > get t key3
  key3 = new3
  > get t key12
  key12 = new12
  > get t key13
  key13 = v
  > get t key300
  no row key300
  > put t key300 v
  put key300, committed as 173
  > burn 300
  burned 300
  > get t key1
  key1 = late
  > get t key7
  key7 = new7
  > get t key300
  key300 = v
  """

test "forty writers take turns, and then idle readers keep their rows through an update"
    with scenarios {
  set_time_limit(120s)
  with_empty_database("", () => {
    check(forty_writers())
    check(update_beside_idle_readers, exit_code: 1)
    check(after_the_update)
  })
}

const commit_frozen_beside_a_reader = """
  > create t
  created t
  > put t a 1
  put a, committed as 0
  > r: begin
  r: began
  > w: begin
  w: began
  > w: put t b 2
  w: put b
  > w: put t c 2
  w: put c
  > w: commit frozen
  w: committed as 1; froze 1 page: 1 frozen, 0 removed, 1 outcome trimmed, headroom 30
  > pages t
  2 pages in t
    page 0: oldest stamp 1 (age 1)
      a = 1  [frozen]
      b = 2  [created by 1]
    page 1: oldest stamp 1 (age 1)
      c = 2  [created by 1]
  > r: scan t
  r: 1 row in t
    a = 1
  > r: commit
  r: committed, with nothing written
  > freeze
  froze 2 pages: 2 frozen, 0 removed, 1 outcome trimmed, headroom 31
  """

fn reader_commits(number: Int) -> Text {
  "> r{number}: commit\nr{number}: committed, with nothing written\n"
}

// Each reader stays for 31 writes, which is all the headroom of a 6-bit counter.
fn readers_at_the_limit() -> Text {
  var transcript = ""
  for turn in 0..70 {
    if turn >= 31 { transcript.add(reader_commits(turn - 31)) }
    transcript.add("> r{turn}: begin\nr{turn}: began\n")
    transcript.add("> put t a {turn}\nput a, committed as {(turn + 2) % 64}\n")
  }

  transcript.add("""
    > put t a refused
    refused: out of transaction numbers, and freezing is blocked by r39
    > r39: get t a
    r39: a = 38
    {reader_commits(39)}> put t a last
    put a, committed as 8
    > r40: get t a
    r40: a = 39\n
    """)
  for number in 40..70 { transcript.add(reader_commits(number)) }
  "{transcript}> scan t\n3 rows in t\n  a = last\n  b = 2\n  c = 2"
}

test "readers that use all the headroom keep their rows, and only the oldest stops a writer"
    with scenarios {
  set_time_limit(120s)
  with_empty_database("--bits 6 --page-rows 2", () => {
    check(commit_frozen_beside_a_reader)
    check(readers_at_the_limit(), exit_code: 1)
  })
}
