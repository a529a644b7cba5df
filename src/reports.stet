// The words of every reply, and of the lines that warn or end a session.
import ./ages { Ages, least_age }
import ./engine { Engine, FreezeCounts, Refusal }
import ./ledger { Ledger }
import ./planner
import ./ring { Stamp }
import ./tables { Table }
import ./version { Version }

// Reading and writing.

pub fn created(table: Str) -> Text { "created {table}" }

pub fn put(key: Str) -> Text { "put {key}" }

pub fn deleted(key: Str) -> Text { "deleted {key}" }

pub fn row(key: Str, value: Str) -> Text { "{key} = {value}" }

pub fn no_row(key: Str) -> Text { "no row {key}" }

pub fn scanned(table: Str, rows: [(Text, Text)]) -> Text {
  var reply = "{rows.size.with_noun("row", "rows")} in {table}"
  for (key, value) in rows { reply.add("\n  {key} = {value}") }
  reply
}

pub fn burned(count: Int) -> Text { "burned {count}" }

// Transactions. One that wrote nothing has no number.

pub const began = "began"

pub fn committed(number: Stamp?) -> Text { finished("committed", number) }

pub fn rolled_back(number: Stamp?) -> Text { finished("rolled back", number) }

fn finished(verb: Str, number: Stamp?) -> Text {
  if number is some(stamp) { "{verb} as {stamp}" } else { "{verb}, with nothing written" }
}

// The reply to a write that was a transaction of its own.
pub fn committed_alone(reply: Str, number: Stamp) -> Text { "{reply}, committed as {number}" }

pub fn committed_frozen(number: Stamp, done: FreezeCounts, ledger: Ledger) -> Text {
  "{committed(number)}; {freeze_summary(done, ledger)}"
}

pub const left_open = "rolled back, since the script ended"

pub fn warning(session: Str, age: Int) -> Text { "{session}: warning: age {age}" }

pub fn ended(session: Str, age: Int) -> Text { "{session}: ended at age {age}; rolled back" }

// Refusals.

pub fn refused(refusal: Refusal, engine: Engine) -> Text { "refused: {reason(refusal, engine)}" }

fn reason(refusal: Refusal, engine: Engine) -> Text {
  match refusal {
    :no_such_table => "no such table"
    :table_exists => "the table exists"
    :not_open => "no transaction is open"
    :already_open => "a transaction is open already"
    :conflict => "a concurrent transaction wrote this key"
    :protected => "a protected session can't write"
    :bad_age => "the age must be from {least_age} to {engine.ledger.ring.capacity()}"
    :out_of_numbers if engine.horizon() == engine.ledger.oldest =>
      "out of transaction numbers, and freezing is blocked by {planner.blockers(engine).join(", ")}"
    :out_of_numbers => "out of transaction numbers until the next freeze"
  }
}

pub fn with_rollback(refusal_reply: Str) -> Text { "{refusal_reply}; rolled back" }

pub fn burn_cut_short(done: Int, wanted: Int, refusal_reply: Str) -> Text {
  "burned {done} of {wanted}, then {refusal_reply}"
}

// The replies in a transaction that was aborted: to its `rollback`, and to anything else.
pub const rollback_after_abort = "rolled back"
pub const refused_after_abort = "refused: the transaction was rolled back"

// The state of the database.

// The headroom, the blockers, and a line for each table and open session.
pub fn status(engine: Engine) -> Text {
  ledger = engine.ledger
  capacity = ledger.ring.capacity()
  horizon = engine.horizon()
  blockers = planner.blockers(engine)

  var lines: List<Text> = [
    "headroom: {ledger.headroom()} of {capacity}, or {capacity - ledger.age(horizon)} after a freeze",
    if blockers.is_empty() {
      "blocked by: nobody"
    } else {
      "blocked by: {blockers.join(", ")}, at {aged(horizon, ledger)}"
    },
    "counter: next {ledger.next()} of 0..{ledger.ring.size() - 1}, "
      + "wrapped {ledger.wraps().with_noun("time", "times")}",
    "outcomes: {ledger.committed.size} kept, from {ledger.oldest}",
  ]
  if not engine.ages.are_off() { lines.push(ages_summary(engine.ages)) }
  for table in engine.tables { lines.push(table_summary(table, ledger)) }
  lines.append(session_summaries(engine))
  lines.join("\n")
}

pub fn freeze_summary(done: FreezeCounts, ledger: Ledger) -> Text {
  "froze {done.pages.with_noun("page", "pages")}: {done.frozen} frozen, {done.removed} removed, "
    + "{done.trimmed.with_noun("outcome", "outcomes")} trimmed, "
    + "headroom {ledger.headroom()}"
}

pub fn ages_summary(ages: Ages) -> Text {
  "ages: warn {age_or_off(ages.warn)}, limit {age_or_off(ages.limit)}"
}

fn age_or_off(setting: Int?) -> Text {
  if setting is some(age) { "{age}" } else { "off" }
}

fn table_summary(table: Table, ledger: Ledger) -> Text {
  stamps = table.pages.filter_map(page => page.oldest)
  "table {table.name}: {table.pages.size.with_noun("page", "pages")}, {stamps.size} unfrozen"
    + if stamps.max_by(stamp => ledger.age(stamp)) is some(oldest) {
      ", oldest stamp {aged(oldest, ledger)}"
    } else {
      ""
    }
}

// The session that needs the oldest number comes first.
fn session_summaries(engine: Engine) -> List<Text> {
  ledger = engine.ledger
  var names = engine.sessions.keys()
  names.sort_by(name => (ledger.position(engine.sessions[name].floor), name[..]))
  names.map(name => {
    transaction = engine.sessions[name]
    role = match transaction.number {
      some(stamp) => "writing as {stamp}"
      none if transaction.is_protected => "protected"
      none => "reading"
    }

    "session {name}: {role}, needs outcomes from {aged(transaction.floor, ledger)}"
  })
}

// Each page's oldest stamp, and every version on it, whoever can see it.
pub fn pages(table: Table, ledger: Ledger) -> Text {
  var report = "{table.pages.size.with_noun("page", "pages")} in {table.name}"
  for page_index, page in table.pages {
    state = if page.oldest is some(stamp) { "oldest stamp {aged(stamp, ledger)}" } else { "frozen" }
    report.add("\n  page {page_index}: {state}")
    for slot in page.slots {
      if slot is some(version) { report.add("\n    {version_summary(version, ledger)}") }
    }
  }

  report
}

fn version_summary(version: Version, ledger: Ledger) -> Text {
  creation = match version.creator {
    :frozen => "frozen"
    :stamped(stamp) => "created by {with_outcome(stamp, ledger)}"
  }

  deletion = if version.deleter is some(stamp) {
    "; deleted by {with_outcome(stamp, ledger)}"
  } else {
    ""
  }

  "{version.key} = {version.value}  [{creation}{deletion}]"
}

fn with_outcome(stamp: Stamp, ledger: Ledger) -> Text {
  if ledger.is_committed(stamp) { return "{stamp}" }
  if ledger.is_rolled_back(stamp) { "{stamp}, rolled back" } else { "{stamp}, running" }
}

fn aged(stamp: Stamp, ledger: Ledger) -> Text { "{stamp} (age {ledger.age(stamp)})" }
