// A plain model of the store. Its numbers never wrap, a snapshot is a copy of all the rows, and
// nothing is ever frozen. Users should be unable to tell the engine from it.

pub data Row { table: Text, key: Text }

type Session {
  rows: Map<Row, Text>,
  written: Set<Row> = Set(),
  written_by_others: Set<Row> = Set(),  // by transactions that committed after this one began
  running_at_start: List<Int>,
  next_at_start: Int,
  number: Int? = none,
  is_protected: Bool,
  was_warned: Bool = false,
}

pub type Model {
  counter_size: Int,
  // The oldest number that the script's freezes have left in use. With automatic freezing it's
  // none, since writers then have all the headroom that a freeze could give them.
  first_kept: Int?,
  rows: Map<Row, Text> = Map(),
  next: Int = 0,
  rolled_back: Set<Int> = Set(),
  sessions: Map<Text, Session> = Map(),  // in the order that they began
  ages: Map<Text, Int> = Map(),          // "warn" and "limit", if they're on
}

pub type Refused { reason: Text }

pub fn Refused.text(self) -> Text { "refused: {@reason}" }

pub fn Model.new(counter_size: Int, freezes_automatically: Bool) -> Model {
  Model { counter_size, first_kept: if freezes_automatically { none } else { 0 } }
}

pub fn Model.is_open(self, name: Str) -> Bool { @sessions.has(name) }

pub fn Model.restart(edit self) { @sessions.clear() }

pub fn Model.begin(edit self, name: Str, is_protected: Bool = false) {
  running_at_start = @sessions.values().filter_map(session => session.number)
  @sessions[name] = Session { rows: @rows, running_at_start, next_at_start: @next, is_protected }
}

// The number from which a session needs outcomes.
fn Model.first_needed(self, session: Session) -> Int {
  session.running_at_start.filter(number => not @rolled_back.has(number)).min()
    else session.next_at_start
}

pub fn Model.age(self, name: Str) -> Int { @next - @first_needed(@sessions[name]) }

// Returns the transaction's number as a user sees it.
pub fn Model.finish(edit self, name: Str, commits: Bool) -> Int? {
  session = @sessions[name]
  @sessions.retain((other, _) => other != name)
  if commits {
    for row in session.written {
      if session.rows.get(row) is some(value) {
        @rows[row] = value
      } else {
        _ = @rows.swap_remove(row)
      }

      for _, edit other in @sessions { _ = other.written_by_others.add(row) }
    }
  }

  number = try session.number
  if not commits { _ = @rolled_back.add(number) }
  number % @counter_size
}

pub fn Model.end(edit self, name: Str) -> Text {
  line = "{name}: ended at age {@age(name)}; rolled back"
  _ = @finish(name, false)
  line
}

pub fn Model.set_age(edit self, word: Str, value: Int?) -> Text {
  largest = @counter_size / 2 - 1
  if value is some(age) {
    if age < 2 or age > largest { return "refused: the age must be from 2 to {largest}" }
    @ages[word] = age
  } else {
    _ = @ages.swap_remove(word)
  }

  shown =
    ["warn", "limit"].map(name => @ages.get(name).map(age => "{name} {age}") else "{name} off")
  "ages: {shown.join(", ")}"
}

// Returns the lines that the check prints.
pub fn Model.check(edit self) -> List<Text> {
  var lines = List<Text>()
  for name in @sessions.keys() {
    session = @sessions[name]
    age = @age(name)
    is_inherited = session.running_at_start.has(@first_needed(session))
      and @sessions.any((_, other) => other.number == @first_needed(session))
    if @ages.get("limit") is some(limit) and age >= limit and not session.is_protected {
      lines.push(@end(name))
    } else if @ages.get("warn") is some(warn) and age >= warn {
      if not session.was_warned and not is_inherited { lines.push("{name}: warning: age {age}") }
      if not is_inherited { @sessions[name].was_warned = true }
    }
  }

  lines
}

pub fn Model.get(self, name: Str, row: Row) -> Text? { @sessions[name].rows.get(row) }

pub fn Model.is_protected(self, name: Str) -> Bool { @sessions[name].is_protected }

pub fn Model.write(edit self, name: Str, row: Row, value: Text?) {
  if @is_protected(name) { fail Refused { reason: "a protected session can't write" } }
  if @sessions[name].written_by_others.has(row)
      or @sessions.any((other, session) => other != name and session.written.has(row)) {
    fail Refused { reason: "a concurrent transaction wrote this key" }
  }

  if @sessions[name].number is none {
    number = @take_number()
    @sessions[name].number = number
  }

  edit session = @sessions[name]
  _ = session.written.add(row)
  if value is some(text) { session.rows[row] = text } else { _ = session.rows.swap_remove(row) }
}

pub fn Model.take_number(edit self) -> Int {
  if @best_headroom() == 0 {
    fail Refused { reason: "out of transaction numbers, and freezing is blocked by {@blockers()}" }
  }

  if @headroom() == 0 {
    fail Refused { reason: "out of transaction numbers until the next freeze" }
  }

  @next += 1
  @next - 1
}

// Freezes the oldest pages, given the age of each one's oldest stamp. Returns how many it froze,
// and how many outcomes that freed, unless automatic freezing may have freed some already.
pub fn Model.freeze(edit self, page_ages: [Int], max_pages: Int?) -> (Int, Int?) {
  horizon = @oldest_in_question()
  freezable = page_ages.map(age => @next - age).filter(number => number < horizon).sorted()
  count = min(freezable.size, max_pages else freezable.size)
  was_kept = @first_kept else return (count, none)
  first_kept = freezable.get(count) else horizon
  @first_kept = first_kept
  (count, first_kept - was_kept)
}

fn Model.oldest_in_question(self) -> Int {
  @sessions.values().map(session => @first_needed(session)).min() else @next
}

// How many more numbers can be given out before one would be half the counter from `oldest`.
fn Model.headroom_from(self, oldest: Int) -> Int { oldest + @counter_size / 2 - 1 - @next }

pub fn Model.best_headroom(self) -> Int { @headroom_from(@oldest_in_question()) }

pub fn Model.headroom(self) -> Int { @headroom_from(@first_kept else @oldest_in_question()) }

pub fn Model.blockers(self) -> Text {
  oldest = @oldest_in_question()
  if oldest == @next { return "nobody" }
  @sessions.keys()
    .sorted()
    .filter(name => name != "" and @first_needed(@sessions[name]) == oldest)
    .join(", ")
}
