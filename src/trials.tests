// Compares every reply of the runner with the model's, over many turns of the counter.
import random
import system { FakeDisk }
import ./database
import ./model { Listed, Model, Refused, Row }
import ./ring { Bits }
import ./runner { Runner, ledger_of, unsaved_reply }
import ./tables { PageRows }

with Fs, Disk, FileInfo, FileControl = FakeDisk.new()

const table_names: List<Text> = ["t", "u"]
const keys: List<Text> = ["a", "b", "c"]
const session_names: List<Text> = ["ann", "bob", "cat"]

// Cat only reads, so no conflict ends her transaction, and her snapshot gets old.
const writer_names: List<Text> = ["ann", "bob", "outsider"]

data Settings {
  seed: Int,
  steps: Int,
  patience: Int,  // A session begins or ends once in about this many steps.
  bits: Bits = 4,
  page_rows: PageRows = 2,
  freezes_automatically: Bool = true,
  sets_ages: Bool = false,
  commits_frozen: Bool = false,  // whether most commits are `commit frozen`
}

// A drawn script, which is run on the store and the model side by side.
unique type Trial {
  settings: Settings,
  runner: Runner,
  model: Model,
  rng: random.Rng,
  refusals: Set<Text> = Set(),
  notices: List<Text> = [],  // the check's lines that haven't been compared yet
  notice_kinds: Set<Text> = Set(),
}

// Returns the reply, without the check's lines that follow it.
fn Trial.send(edit self, line: Str) -> Text {
  expect @notices.is_empty()
  var reply = unsaved_reply(edit @runner, line).trim_end()
  while reply.cut_last('\n') is (rest, some(last)) and is_notice(last) {
    @notices.insert(0, last)
    reply = rest
  }

  reply
}

fn is_notice(line: Str) -> Bool { line.contains(": warning: ") or line.contains(": ended at ") }

// Compares what followed the last reply with the model's check, after any lines from a `burn`.
fn Trial.check_notices(edit self, earlier: List<Text> = []) {
  notices = replace(edit @notices, [])
  expect notices == earlier + @model.check()
  for notice in notices {
    (name, some(rest)) = notice.cut_text(": ") else panic("it names a session")
    _ = @notice_kinds.add(rest.cut(' ').0)
    if rest.starts_with("ended") { @finish_ended(name) }
  }
}

fn Trial.set_age(edit self) {
  word = @pick(["warn", "limit"])
  age = if @rng.below(6) == 0 { none } else { some(@rng.below(9)) }
  expect @send("{word} {age.map(number => "{number}") else "off"}") == @model.set_age(word, age)
  @check_notices()
}

fn Trial.pick(edit self, choices: [Text]) -> Text { choices[@rng.below(choices.size)] }

fn Trial.begin_or_end(edit self, name: Str) {
  if not @model.is_open(name) {
    is_protected = @rng.below(5) == 0
    @model.begin(name, is_protected)
    expect @send("{name}: begin{if is_protected { " protected" } else { "" }}") == "{name}: began"
    return
  }

  commits = @rng.below(3) > 0
  if commits and @settings.commits_frozen and @rng.below(3) > 0 {
    @commit_frozen(name)
    return
  }

  (word, verb) = if commits { ("commit", "committed") } else { ("rollback", "rolled back") }
  rest = if @model.finish(name, commits) is some(number) {
    " as {number}"
  } else {
    ", with nothing written"
  }

  expect @send("{name}: {word}") == "{name}: {verb}{rest}"
  @check_notices()
}

// Checks the whole reply, and every version on every page.
fn Trial.commit_frozen(edit self, name: Str) {
  var pages = @listed_pages()
  headroom = ledger_of(@runner).headroom()
  rest = if @model.finish(name, true) is some(number) {
    " as {number}; {@model.freeze_load(number, edit pages, headroom)}"
  } else {
    ", with nothing written"
  }

  expect @send("{name}: commit frozen") == "{name}: committed{rest}"
  @check_notices()
  expect @listed_pages() == pages
}

// The versions on each page of each table, as the reports give them.
fn Trial.listed_pages(edit self) -> List<List<Listed>> {
  var pages = List<List<Listed>>()
  for table in table_names {
    for line in @send("pages {table}").lines() {
      if line.starts_with("  page ") { pages.push([]) }
      (row, some(stamps)) = line.cut('[') else continue
      creator = number_after("created by ", stamps)
      deleter = number_after("deleted by ", stamps)
      pages[pages.size - 1].push(Listed { row, creator, deleter })
    }
  }

  pages
}

const number_end = ascii_set(",;]")

fn number_after(words: Str, stamps: Str) -> Int? {
  rest = try stamps.cut_text(words).1
  rest.cut_in(number_end).0.to_int() else panic("a stamp is a number")
}

fn Trial.end(edit self, name: Str) {
  reply = @send("end {name}")
  if not @model.is_open(name) {
    expect reply == "refused: no transaction is open"
    return
  }

  expect reply == @model.end(name)
  @check_notices()
  @finish_ended(name)
}

// A session that was ended can't read, and a rollback frees its name.
fn Trial.finish_ended(edit self, name: Str) {
  expect @send("{name}: get t a") == "{name}: refused: the transaction was rolled back"
  expect @send("{name}: rollback") == "{name}: rolled back"
}

// Puts or deletes a row, in this session or, if that isn't open, in a transaction of its own.
fn Trial.write(edit self, chosen: Str) {
  row = Row { table: @pick(table_names), key: @pick(keys) }
  value = if @rng.below(4) == 0 { none } else { some("{@rng.below(1000)}") }
  statement = if value is some(text) {
    "put {row.table} {row.key} {text}"
  } else {
    "delete {row.table} {row.key}"
  }

  is_alone = not @model.is_open(chosen)
  (name, prefix) = if is_alone { ("", "") } else { (copy chosen, "{chosen}: ") }
  if is_alone { @model.begin(name) }

  reply = @send("{prefix}{statement}")
  var expected = "no row {row.key}"
  if value is not none or @model.get(name, row) is not none or @model.is_protected(name) {
    @model.write(name, row, value) catch refused {
      _ = @model.finish(name, false)
      _ = @refusals.add(refused.text().cut(',').0)
      expect reply == "{prefix}{refused.text()}{if is_alone { "" } else { "; rolled back" }}"
      @check_notices()
      if not is_alone { expect @send("{prefix}rollback") == "{prefix}rolled back" }
      return
    }

    expected = if value is none { "deleted {row.key}" } else { "put {row.key}" }
  }

  if is_alone and @model.finish(name, true) is some(number) {
    expected += ", committed as {number}"
  }

  expect reply == "{prefix}{expected}"
  @check_notices()
}

fn Trial.burn(edit self) {
  count = @rng.below(4)
  reply = @send("burn {count}")
  var notices = List<Text>()
  for burned in 0..count {
    _ = @model.take_number() catch refused {
      expect reply == "burned {burned} of {count}, then {refused.text()}"
      @check_notices(notices)
      return
    }

    notices.append(@model.check())
  }

  expect reply == "burned {count}"
  @check_notices(notices)
}

// The age of each unfrozen page's oldest stamp, as the reports give it.
fn Trial.page_ages(edit self) -> List<Int> {
  var ages = List<Int>()
  for table in table_names {
    for line in @send("pages {table}").lines() {
      age = line.cut_text(" (age ").1 else continue
      ages.push(age.trim_suffix(")").to_int() else panic("an age is a number"))
    }
  }

  ages
}

fn Trial.freeze(edit self) {
  max_pages = if @rng.below(2) == 0 { some(@rng.below(3)) } else { none }
  (pages, trimmed) = @model.freeze(@page_ages(), max_pages)
  reply = @send(if max_pages is some(limit) { "freeze {limit}" } else { "freeze" })

  expect reply.starts_with("froze {pages.with_noun("page", "pages")}: ")
  if max_pages is none { expect reply.ends_with("headroom {@model.best_headroom()}") }
  if trimmed is some(count) {
    expect reply.ends_with(
      ", {count.with_noun("outcome", "outcomes")} trimmed, headroom {@model.headroom()}"
    )
  }
}

// Checks all that one session can read, by key and by scan.
fn Trial.check_reads(edit self, name: Str) {
  for table in table_names {
    var listed = List<Text>()
    for key in keys {
      found = @model.get(name, Row { table, key }).map(value => "{key} = {value}")
      expect @send("{name}: get {table} {key}") == "{name}: {found else "no row {key}"}"
      if found is some(line) { listed.push("\n  {line}") }
    }

    expect @send("{name}: scan {table}")
      == "{name}: {listed.size.with_noun("row", "rows")} in {table}{listed.join("")}"
  }
}

fn Trial.check_everything(edit self) {
  status = @send("status")
  if not @settings.freezes_automatically {
    expect status.starts_with("headroom: {@model.headroom()} of ")
  }

  expect status.lines()[0].ends_with("or {@model.best_headroom()} after a freeze")
  expect status.lines()[1].cut_text(", at ").0 == "blocked by: {@model.blockers()}"

  for name in session_names {
    if not @model.is_open(name) { continue }
    expect status.lines().any(line => {
      line.starts_with("session {name}: ") and line.ends_with("(age {@model.age(name)})")
    })

    @check_reads(name)
  }

  @begin_or_end("newcomer")
  @check_reads("newcomer")
  @begin_or_end("newcomer")
  expect @model.check().is_empty()
}

// The sessions are left open, as a kill would leave them.
fn restarted(take runner: Runner, settings: Settings) -> Runner {
  _ = runner.settle(:lasting_changes)
  _ = take runner
  open_runner(settings)
}

fn open_runner(settings: Settings) -> Runner {
  Runner(database.open("db"), settings.freezes_automatically)
}

fn run_trial(settings: Settings) -> Trial {
  database.create("db", settings.bits, settings.page_rows)
  var trial = Trial {
    settings,
    runner: open_runner(settings),
    model: Model(1 << settings.bits, settings.freezes_automatically),
    rng: random.new(settings.seed),
  }

  for table in table_names { _ = trial.send("create {table}") }

  for _ in 0..settings.steps {
    if trial.rng.below(settings.patience) == 0 { trial.begin_or_end(trial.pick(session_names)) }
    match trial.rng.below(100) {
      0 => {
        trial.runner = restarted(take trial.runner, settings)
        trial.model.restart()
      }
      1..=7 => trial.freeze()
      8..=10 => trial.burn()
      11 => trial.end(trial.pick(session_names))
      12..=16 if settings.sets_ages => trial.set_age()
      else => trial.write(trial.pick(writer_names))
    }

    trial.check_everything()
  }

  trial
}

test "long runs agree with the model, and meet wraps and three refusals" {
  set_time_limit(120s)
  (bits, patience) = each((4, 2), (4, 8), (5, 12))
  trial =
    run_trial(Settings { seed: each(0..4), steps: 1000, patience, bits, page_rows: each(1, 3) })
  expect ledger_of(trial.runner).wraps() >= 3
  expect trial.refusals.size == 3
}

test "long runs that freeze by hand agree too, and meet all four refusals" {
  set_time_limit(120s)
  run_as_written()  // The short runs and the first test are rerun with damaged input.
  (bits, patience) = each((4, 2), (4, 8), (5, 12))
  trial = run_trial(Settings {
    seed: each(0..2),
    steps: 1000,
    patience,
    bits,
    page_rows: each(1, 3),
    freezes_automatically: false,
  })

  expect ledger_of(trial.runner).wraps() >= 3
  expect trial.refusals.size == 4
}

test "short runs agree with the model" (seed: u32) {
  set_time_limit(120s)
  _ = run_trial(Settings { seed, steps: 60, patience: 2, freezes_automatically: each(true, false) })
}

test "long runs that set ages agree too, and meet both warnings and the limit" {
  set_time_limit(120s)
  run_as_written()
  trial = run_trial(Settings {
    seed: each(0..3),
    steps: 1000,
    patience: each(1, 3),
    freezes_automatically: each(true, false),
    sets_ages: true,
  })

  expect ledger_of(trial.runner).wraps() >= 3
  expect trial.notice_kinds.size == 2
}

test "short runs that set ages agree with the model" (seed: u32) {
  set_time_limit(120s)
  _ = run_trial(Settings {
    seed,
    steps: 60,
    patience: 1,
    freezes_automatically: each(true, false),
    sets_ages: true,
  })
}

test "long runs that commit frozen agree with the model" {
  set_time_limit(120s)
  run_as_written()
  (patience, sets_ages) = each((2, false), (3, true))
  trial = run_trial(Settings {
    seed: each(0..2),
    steps: 1000,
    patience,
    page_rows: each(1, 3),
    freezes_automatically: each(true, false),
    sets_ages,
    commits_frozen: true,
  })

  expect ledger_of(trial.runner).wraps() >= 3
}

test "short runs that commit frozen agree with the model" (seed: u32) {
  set_time_limit(120s)
  _ = run_trial(Settings {
    seed,
    steps: 60,
    patience: 2,
    freezes_automatically: each(true, false),
    commits_frozen: true,
  })
}
