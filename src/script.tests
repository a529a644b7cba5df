expect parse("") is none
expect parse("  # ann: begin") is none
expect parse("ann: begin") == Statement.in_session("ann", :begin)
expect parse("ann: begin protected") == Statement.in_session("ann", :begin_protected)
expect parse("ann: commit \t frozen") == Statement.in_session("ann", :commit_frozen)
expect parse("\tann:  get t  k ") == Statement.in_session("ann", :access(:get("t", "k")))
expect parse("put t k  two  words # kept ") == Statement.alone(:put("t", "k", "two  words # kept"))
expect parse("delete t k:") == Statement.alone(:delete("t", "k:"))
expect parse("create t") == Statement.create("t")
expect parse("burn 300") == Statement.burn(300)
expect parse("freeze") == Statement.freeze(none)
expect parse("freeze 2") == Statement.freeze(2)
expect parse("status") == Statement.status
expect parse("pages t") == Statement.pages("t")
expect parse("end ann") == Statement.end("ann")
expect parse("warn 3") == Statement.set_age(:warn, :at(3))
expect parse("warn 00000000000000000000003") == Statement.set_age(:warn, :at(3))
expect parse("limit off") == Statement.set_age(:limit, :off)
expect parse("limit 99999999999999999999") == Statement.set_age(:limit, :huge)
expect parse("end: begin") == Statement.in_session("end", :begin)

expect parse([0xff]) fails :not_utf8
expect parse("put t k") fails :unknown
expect parse("get t k extra") fails :unknown
expect parse("ann:") fails :unknown
expect parse("burn -1") fails :bad_count
expect parse("burn 99999999999999999999") fails :bad_count
expect parse(": begin") fails :empty_session
expect parse("commit") fails :needs_session
expect parse("begin protected") fails :needs_session
expect parse("ann: begin quietly") fails :unknown
expect parse("commit frozen") fails :needs_session
expect parse("ann: commit freeze") fails :unknown
expect parse("ann: commit frozen now") fails :unknown
expect parse("ann: rollback frozen") fails :unknown
expect parse("ann: freeze") fails :not_in_session
expect parse("end") fails :unknown
expect parse("ann: end bob") fails :not_in_session
expect parse("ann: limit 3") fails :not_in_session
expect parse("warn") fails :unknown

test "an age is only digits or off" {
  expect parse(
    "{each("warn", "limit")} {each("soon", "OFF", "-3", "+3", "3.0", "1_0", "٣")}"
  ) fails :bad_age
}

test "no line makes the parser panic" (start: u8, rest: List<u8>) {
  starts: List<Str> = ["", "put ", "ann: put t ", "burn ", "é: "]
  _ = parse(concat([starts[Int(start) % starts.size], rest])) catch _ { none }
}
