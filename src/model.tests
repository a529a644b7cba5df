// A plain model of the store. Its numbers never wrap, and a snapshot is a copy of all the rows, so
// its reads owe nothing to freezing. Users should be unable to tell the engine from it.
//
// It has no pages of its own. `freeze` and `freeze_load` are given those that the store lists, and
// work out what a freeze should do to them, and how much headroom that leaves.

pub data Row { table: Text, key: Text }

// A version as `pages` lists it, with its numbers as a user sees them. A frozen one has no creator.
pub data Listed { row: Text, creator: Int?, deleter: Int? }

type Session {
  rows: Map<Row, Text>,
  written: Set<Row> = Set(),
  written_by_others: Set<Row> = Set(),  // by transactions that committed after this one began
  running_at_start: List<Int>,
  next_at_start: Int,
  number: Int? = none,
  is_protected: Bool,
  was_warned: Bool = false,
}

pub type Model {
  counter_size: Int,
  // The oldest number that the script's freezes have left in use. With automatic freezing it's
  // none, since writers then have all the headroom that a freeze could give them.
  first_kept: Int?,
  rows: Map<Row, Text> = Map(),
  next: Int = 0,
  rolled_back: Set<Int> = Set(),
  sessions: Map<Text, Session> = Map(),  // in the order that they began
  ages: Map<Text, Int> = Map(),          // "warn" and "limit", if they're on
}

pub type Refused { reason: Text }

pub fn Refused.text(self) -> Text { "refused: {@reason}" }

pub fn Model.new(counter_size: Int, freezes_automatically: Bool) -> Model {
  Model { counter_size, first_kept: if freezes_automatically { none } else { 0 } }
}

pub fn Model.is_open(self, name: Str) -> Bool { @sessions.has(name) }

pub fn Model.restart(edit self) { @sessions.clear() }

pub fn Model.begin(edit self, name: Str, is_protected: Bool = false) {
  running_at_start = @sessions.values().filter_map(session => session.number)
  @sessions[name] = Session { rows: @rows, running_at_start, next_at_start: @next, is_protected }
}

// The number from which a session needs outcomes.
fn Model.first_needed(self, session: Session) -> Int {
  session.running_at_start.filter(number => not @rolled_back.has(number)).min()
    else session.next_at_start
}

pub fn Model.age(self, name: Str) -> Int { @next - @first_needed(@sessions[name]) }

// Returns the transaction's number as a user sees it.
pub fn Model.finish(edit self, name: Str, commits: Bool) -> Int? {
  session = @sessions[name]
  @sessions.retain((other, _) => other != name)
  if commits {
    for row in session.written {
      if session.rows.get(row) is some(value) {
        @rows[row] = value
      } else {
        _ = @rows.swap_remove(row)
      }

      for _, edit other in @sessions { _ = other.written_by_others.add(row) }
    }
  }

  number = try session.number
  if not commits { _ = @rolled_back.add(number) }
  number % @counter_size
}

pub fn Model.end(edit self, name: Str) -> Text {
  line = "{name}: ended at age {@age(name)}; rolled back"
  _ = @finish(name, false)
  line
}

pub fn Model.set_age(edit self, word: Str, value: Int?) -> Text {
  largest = @counter_size / 2 - 1
  if value is some(age) {
    if age < 2 or age > largest { return "refused: the age must be from 2 to {largest}" }
    @ages[word] = age
  } else {
    _ = @ages.swap_remove(word)
  }

  shown =
    ["warn", "limit"].map(name => @ages.get(name).map(age => "{name} {age}") else "{name} off")
  "ages: {shown.join(", ")}"
}

// Returns the lines that the check prints.
pub fn Model.check(edit self) -> List<Text> {
  var lines = List<Text>()
  for name in @sessions.keys() {
    session = @sessions[name]
    age = @age(name)
    is_inherited = session.running_at_start.has(@first_needed(session))
      and @sessions.any((_, other) => other.number == @first_needed(session))
    if @ages.get("limit") is some(limit) and age >= limit and not session.is_protected {
      lines.push(@end(name))
    } else if @ages.get("warn") is some(warn) and age >= warn {
      if not session.was_warned and not is_inherited { lines.push("{name}: warning: age {age}") }
      if not is_inherited { @sessions[name].was_warned = true }
    }
  }

  lines
}

pub fn Model.get(self, name: Str, row: Row) -> Text? { @sessions[name].rows.get(row) }

pub fn Model.is_protected(self, name: Str) -> Bool { @sessions[name].is_protected }

pub fn Model.write(edit self, name: Str, row: Row, value: Text?) {
  if @is_protected(name) { fail Refused { reason: "a protected session can't write" } }
  if @sessions[name].written_by_others.has(row)
      or @sessions.any((other, session) => other != name and session.written.has(row)) {
    fail Refused { reason: "a concurrent transaction wrote this key" }
  }

  if @sessions[name].number is none {
    number = @take_number()
    @sessions[name].number = number
  }

  edit session = @sessions[name]
  _ = session.written.add(row)
  if value is some(text) { session.rows[row] = text } else { _ = session.rows.swap_remove(row) }
}

pub fn Model.take_number(edit self) -> Int {
  if @best_headroom() == 0 {
    fail Refused { reason: "out of transaction numbers, and freezing is blocked by {@blockers()}" }
  }

  if @headroom() == 0 {
    fail Refused { reason: "out of transaction numbers until the next freeze" }
  }

  @next += 1
  @next - 1
}

// Freezes the oldest pages, given the age of each one's oldest stamp. Returns how many it froze,
// and how many outcomes that freed, unless automatic freezing may have freed some already.
pub fn Model.freeze(edit self, page_ages: [Int], max_pages: Int?) -> (Int, Int?) {
  horizon = @oldest_in_question()
  freezable = page_ages.map(age => @next - age).filter(number => number < horizon).sorted()
  count = min(freezable.size, max_pages else freezable.size)
  was_kept = @first_kept else return (count, none)
  first_kept = freezable.get(count) else horizon
  @first_kept = first_kept
  (count, first_kept - was_kept)
}

// Does to the listed pages what `commit frozen` should, once `load` has committed, and returns its
// report. Whatever an open session may still ask about is left as it is.
pub fn Model.freeze_load(
  edit self,
  load: Int,
  edit pages: List<List<Listed>>,
  old_headroom: Int,
) -> Text {
  var changed = 0, frozen = 0, removed = 0
  for edit page in pages {
    if not page.any(version => version.creator == load or version.deleter == load) { continue }

    var kept = page.filter(version => not @is_gone(version))
    removed += page.size - kept.size
    frozen += kept.count(version => @outcome(version.creator) is not none)
    for edit version in kept {
      if @outcome(version.creator) is not none { version.creator = none }
      if @outcome(version.deleter) is not none { version.deleter = none }
    }

    if kept != page { changed += 1 }
    page = kept
  }

  first_kept = @oldest_on(pages)
  if @first_kept is not none { @first_kept = first_kept }
  headroom = @headroom_from(first_kept)
  "froze {changed.with_noun("page", "pages")}: {frozen} frozen, {removed} removed, "
    + "{(headroom - old_headroom).with_noun("outcome", "outcomes")} trimmed, headroom {headroom}"
}

fn Model.is_gone(self, version: Listed) -> Bool {
  @outcome(version.creator) == false or @outcome(version.deleter) == true
}

// Whether a listed number committed, or none while it's in question.
fn Model.outcome(self, listed: Int?) -> Bool? {
  number = @unwrapped(try listed)
  if number < @oldest_in_question() { not @rolled_back.has(number) } else { none }
}

// The oldest number that's on one of these pages, or is in question.
fn Model.oldest_on(self, pages: [List<Listed>]) -> Int {
  var oldest = @oldest_in_question()
  for page in pages {
    for version in page {
      if version.creator is some(listed) { oldest = min(oldest, @unwrapped(listed)) }
      if version.deleter is some(listed) { oldest = min(oldest, @unwrapped(listed)) }
    }
  }

  oldest
}

// The latest number that a user saw as this one.
fn Model.unwrapped(self, listed: Int) -> Int { @next - (@next - listed) % @counter_size }

fn Model.oldest_in_question(self) -> Int {
  @sessions.values().map(session => @first_needed(session)).min() else @next
}

// How many more numbers can be given out before one would be half the counter from `oldest`.
fn Model.headroom_from(self, oldest: Int) -> Int { oldest + @counter_size / 2 - 1 - @next }

pub fn Model.best_headroom(self) -> Int { @headroom_from(@oldest_in_question()) }

pub fn Model.headroom(self) -> Int { @headroom_from(@first_kept else @oldest_in_question()) }

pub fn Model.blockers(self) -> Text {
  oldest = @oldest_in_question()
  if oldest == @next { return "nobody" }
  @sessions.keys()
    .sorted()
    .filter(name => name != "" and @first_needed(@sessions[name]) == oldest)
    .join(", ")
}
