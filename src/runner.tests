// What a reply has to wait for on disk, and what it needn't. trials.tests checks what it says.
import system { FakeDisk }
import ./database
import ./ledger { Ledger }

with Fs, Disk, FileInfo, FileControl = FakeDisk.new()

// Runs a statement, and returns its reply without waiting for a save.
pub fn unsaved_reply(edit runner: Runner, line: Str) -> Text {
  runner.run(script.parse(line) else panic("it's a statement"))
  replace(edit runner.replies, "")
}

pub fn ledger_of(runner: Runner) -> read Ledger { runner.database.engine.ledger }

type Typed = begin | put_a | put_b | delete | get | scan | rollback | commit | upkeep(Upkeep)
type Upkeep = status | pages | end | create | limit | burn | put | freeze

fn typed_line(name: Str, typed: Typed) -> Text {
  match typed {
    :put_a => "{name}: put t a {name}"
    :put_b => "{name}: put t b {name}"
    :delete | :get => "{name}: {typed} t a"
    :scan => "{name}: scan t"
    :begin | :rollback | :commit => "{name}: {typed}"
    :upkeep(:status) => "status"
    :upkeep(:pages) => "pages t"
    :upkeep(:end) => "end {name}"
    :upkeep(:create) => "create u"
    :upkeep(:limit) => "limit 3"
    :upkeep(:burn) => "burn 1"
    :upkeep(:freeze) => "freeze 1"
    :upkeep(:put) => "put t c {name}"
  }
}

// Runs a statement that's typed alone, and returns the reply that's printed.
fn Runner.answer(edit self, line: Str) -> Text {
  @run(script.parse(line) else panic("it's a statement"))
  @settle(:lasting_changes)
}

// What a restart mustn't change: the committed rows, the tables, the ages and the next number.
fn Runner.lasting_state(edit self) -> (Text, List<Text>, Text, Int) {
  rows = unsaved_reply(edit self, "scan t")
  engine = @database.engine
  names = engine.tables.map(table => table.name)
  (rows, names, reports.ages_summary(engine.ages), engine.ledger.next())
}

fn page_files() -> List<(Text, List<u8>)> {
  Fs.files.filter_map((name, file) => {
    if name.starts_with("db/pages/") { some((copy name, copy file)) } else { none }
  })
}

test "a reply waits for all that it reports as done, and for no page if there's nothing such" (
  steps: List<(Bool, Typed)>,
) {
  set_time_limit(120s)
  database.create("db", 8, each(1, 2))
  var runner = Runner(database.open("db"), false)
  for line in ["create t", "put t a 0", "ann: begin", "bob: begin"] { _ = runner.answer(line) }

  for (is_ann, typed) in steps {
    before = page_files()
    reply = runner.answer(typed_line(if is_ann { "ann" } else { "bob" }, typed))
    if not ["committed as", "burned 1", "created u", "ages: ", "froze "].any(
      done => reply.contains(done)
    ) {
      expect page_files() == before
    }
  }

  reported = runner.lasting_state()
  _ = take runner
  Disk.restart(0)
  var restarted = Runner(database.open("db"), false)
  expect restarted.lasting_state() == reported
}

test "a commit doesn't rewrite a page that only others have written on" {
  database.create("db", 8, 1)
  var runner = Runner(database.open("db"), false)
  for line in ["create t", "put t a 0", "put t b 0", "ann: begin"] { _ = runner.answer(line) }
  before = Fs.files["db/pages/0.0"]

  _ = runner.answer(each("ann: put t a 1", "ann: delete t a"))
  _ = runner.answer(each("put t b 1", "delete t b", "burn 1", "create u", "limit 9"))
  expect Fs.files["db/pages/0.0"] == before

  _ = runner.answer("ann: commit")
  expect Fs.files["db/pages/0.0"] != before
}
