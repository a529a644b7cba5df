// Parses the lines of a script. README.md lists the statements.
import ./ages { Threshold }

pub type Access =
  | get(table: Text, key: Text)
  | scan(table: Text)
  | put(table: Text, key: Text, value: Text)
  | delete(table: Text, key: Text)

pub type Step = begin | begin_protected | commit | commit_frozen | rollback | access(Access)

// Digits that don't fit an Int are still an age, so they're refused and don't end the script.
pub type NewAge = off | at(Int) | huge

pub type Statement =
  | in_session(session: Text, Step)
  | alone(Access)  // It's a transaction of its own.
  | create(table: Text)
  | burn(count: Int)
  | freeze(max_pages: Int?)
  | status
  | pages(table: Text)
  | end(session: Text)
  | set_age(Threshold, NewAge)

pub spec fn Statement.has_proper_name(self) -> Bool {
  if self is :in_session(session, _) { not session.is_empty() }
}

pub table Mistake | message: Str {
  not_utf8        | "the line isn't UTF-8"
  unknown         | "unknown statement, or the wrong number of words for it"
  bad_count       | "expected a count, in digits"
  bad_age         | "expected an age, in digits, or `off`"
  empty_session   | "expected a session's name before the colon"
  needs_session   | "this needs a session, as in `ann: begin`"
  not_in_session  | "a session can only begin, get, scan, put, delete, commit and rollback"
}

const blank = ascii_set(" \t")

// Returns none for a blank line or a comment.
pub fn parse(line: [u8]) -> Statement? {
  claim if succeeds and result is some(statement) { statement.has_proper_name() }

  text = (line.utf8() else fail Mistake.not_utf8).trim_chars(blank)
  if text.is_empty() or text.starts_with("#") { return none }

  (first, rest) = first_word(text)
  session = first.strip_suffix(":") else return parse_sessionless(text)
  if session.is_empty() { fail Mistake.empty_session }
  step = parse_step(rest) else {
    fail if parse_upkeep(rest) is none { Mistake.unknown } else { Mistake.not_in_session }
  }

  :in_session(session, step)
}

fn parse_sessionless(text: Str) -> Statement {
  match parse_step(text) {
    some(:access(access)) => :alone(access)
    some(_) => fail Mistake.needs_session
    none => parse_upkeep(text) else fail Mistake.unknown
  }
}

fn parse_step(text: Str) -> Step? {
  match words(text) {
    ["begin"] => :begin
    ["begin", "protected"] => :begin_protected
    ["commit"] => :commit
    ["commit", "frozen"] => :commit_frozen
    ["rollback"] => :rollback
    ["get", table, key] => :access(:get(table, key))
    ["scan", table] => :access(:scan(table))
    ["put", table, key, _, ..] => :access(:put(table, key, after_words(text, 3)))
    ["delete", table, key] => :access(:delete(table, key))
    else => none
  }
}

fn parse_upkeep(text: Str) -> Statement? {
  match words(text) {
    ["create", table] => :create(table)
    ["burn", count] => :burn(parse_count(count))
    ["freeze"] => :freeze(none)
    ["freeze", count] => :freeze(parse_count(count))
    ["status"] => :status
    ["pages", table] => :pages(table)
    ["end", session] => :end(session)
    ["warn", age] => :set_age(:warn, parse_age(age))
    ["limit", age] => :set_age(:limit, parse_age(age))
    else => none
  }
}

fn parse_count(digits: Str) -> Int { digits.parse_digits(10) else fail Mistake.bad_count }

fn parse_age(word: Str) -> NewAge {
  if word == "off" { return :off }
  if not word.bytes.all(byte => byte.is_digit()) { fail Mistake.bad_age }
  if word.parse_digits(10) is some(age) { :at(age) } else { :huge }
}

fn words(text: Str) -> List<Str> { text.split_in(blank).filter(word => not word.is_empty()) }

fn first_word(text: Str) -> (Str, Str) {
  (word, rest) = text.cut_in(blank)
  (word, (rest else "").trim_chars(blank))
}

fn after_words(text: Str, count: Int) -> Str {
  var rest = text
  for _ in 0..count { rest = first_word(rest).1 }
  rest
}
