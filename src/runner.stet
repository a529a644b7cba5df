// Runs statements on a database, and words the replies.
import ./ages { Threshold, least_age }
import ./database { Database, SaveScope }
import ./engine { Engine, Refusal }
import ./planner { Planner }
import ./reports
import ./ring { Stamp }
import ./script { Access, NewAge, Statement, Step }

// A statement that's outside any session runs in this one. No script can name it.
const unnamed = ""

pub unique type Runner {
  database: Database,
  freezes_automatically: Bool,
  planner: Planner = Planner(),
  // Sessions that were rolled back by a refusal or by force, and that the script hasn't finished
  // yet. A script can't react to either, so the rest of such a transaction is refused.
  failed: Set<Text> = Set(),
  pub readonly replies: Text = "",  // These are held back until their work is durable.
  notices: Text = "",  // The check's lines, which wait for the reply to their statement.
  pub readonly has_refused: Bool = false,
}

// The unnamed session never outlasts its statement.
pub spec fn Runner.is_between_statements(self) -> Bool {
  not @database.engine.sessions.has(unnamed)
}

// Whether the unnamed session has a number. If not, rolling it back changes nobody's age.
spec fn Runner.is_unnamed_writing(self) -> Bool {
  @database.engine.sessions.get(unnamed) is some(transaction) and transaction.number is not none
}

// Whether rule 6 of NOTES.md lets a writer be refused a number now.
spec fn Runner.may_run_out(self) -> Bool {
  engine = @database.engine
  engine.ledger.headroom() == 0
    and (not @freezes_automatically or any name, transaction in engine.sessions {
      name != unnamed
        and transaction.floor == engine.ledger.oldest
        and (engine.ages.limit is none or transaction.is_protected)
    })
}

// Whether rule 7 of NOTES.md lets the limit end this session.
spec fn has_reached_limit(engine: Engine, session: Str) -> Bool {
  engine.sessions.get(session) is some(transaction)
    and not transaction.is_protected
    and engine.ages.limit is some(limit)
    and engine.ledger.age(transaction.floor) >= limit
}

spec fn is_named_by(statement: Statement, session: Str) -> Bool {
  (statement is :in_session(name, _) and name == session)
    or (statement is :end(name) and name == session)
}

pub fn Runner.new(take database: Database, freezes_automatically: Bool) -> Runner {
  Runner { database, freezes_automatically }
}

// Saves the work of the statements so far, and only then gives out their replies.
pub fn Runner.settle(edit self, scope: SaveScope) -> Text {
  claim if succeeds {
    Database.save(scope: scope) returned _ and @database.has_saved_lasting_changes()
  }

  @database.save(scope)
  replace(edit @replies, "")
}

pub fn Runner.run(edit self, statement: Statement) {
  proved require @is_between_statements() and statement.has_proper_name()
  proved require @database.engine.is_checked
  claim if succeeds { @is_between_statements() and @database.engine.is_checked }

  // No session is left open at the limit, unless it's protected.
  claim if succeeds {
    every name: Text { not has_reached_limit(@database.engine, name) }
  }

  // A session ends only by a statement that names it, or by reaching the limit.
  claim before Engine.finish(engine, session, _) {
    session == unnamed or is_named_by(statement, session) or has_reached_limit(engine, session)
  }

  // Nothing is read or written for a transaction that was ended or refused.
  claim if statement is :in_session(name, _) and (old @failed).has(name) {
    Runner.carry_out never called
  }

  // With automatic freezing, a writer is refused a number only while a session of the script needs
  // the oldest outcome. With a limit too, that's a protected one.
  claim before Runner.explain(runner, refusal) {
    if refusal is :out_of_numbers { runner.may_run_out() }
  }

  session = if statement is :in_session(name, _) { name } else { unnamed }
  if statement is :in_session(_, step) and @failed.has(session) {
    @run_in_failed(session, step)
  } else {
    reply = @carry_out(statement) catch Refusal(refusal) { @refuse(session, refusal) }
    @reply(session, reply)
  }

  @check_ages()
  @replies.add(replace(edit @notices, ""))
}

pub fn Runner.roll_back_open_sessions(edit self) {
  for session in @database.engine.sessions.keys().sorted() {
    @roll_back(session)
    @reply(session, "rolled back, since the script ended")
  }
}

fn Runner.carry_out(edit self, statement: Statement) -> Text {
  proved require @is_between_statements() and statement.has_proper_name()
  proved require @database.engine.is_checked
  claim if succeeds { @is_between_statements() }
  claim if fails Refusal.out_of_numbers { @may_run_out() and not @is_unnamed_writing() }
  claim before Engine.finish(engine, session, _) {
    session == unnamed or is_named_by(statement, session) or has_reached_limit(engine, session)
  }

  claim before Runner.explain(runner, refusal) {
    if refusal is :out_of_numbers { runner.may_run_out() }
  }

  match statement {
    :in_session(session, step) => @take_step(session, step)
    :alone(access) => {
      @database.engine.begin(unnamed)
      reply = @access(unnamed, access)
      if @database.engine.finish(unnamed, true) is some(stamp) {
        "{reply}, committed as {stamp}"
      } else {
        reply
      }
    }
    :create(table) => {
      @database.engine.create_table(table)
      "created {table}"
    }
    :burn(count) => @burn(count)
    :freeze(max_pages) => @freeze(max_pages)
    :status => reports.status(@database.engine)
    :pages(table) => {
      engine = @database.engine
      reports.pages(engine.tables[engine.table_number(table)], engine.ledger)
    }
    :end(session) => {
      if not @database.engine.sessions.has(session) { fail Refusal.not_open }
      @end(session)
    }
    :set_age(threshold, age) => @set_age(threshold, age)
  }
}

fn Runner.take_step(edit self, session: Str, step: Step) -> Text {
  match step {
    :begin | :begin_protected => {
      @database.engine.begin(session, is_protected: step is :begin_protected)
      "began"
    }
    :commit => ending("committed", @database.engine.finish(session, true))
    :commit_frozen => @commit_frozen(session)
    :rollback => ending("rolled back", @database.engine.finish(session, false))
    :access(access) => @access(session, access)
  }
}

// Commits, and then freezes the pages that the transaction wrote on. No session that's still open
// sees this commit, so if there is one, the horizon keeps the new rows from being frozen.
fn Runner.commit_frozen(edit self, session: Str) -> Text {
  // It commits exactly what `commit` would.
  claim if succeeds {
    (old @database.engine).after_commit(session) returns plain
      and @database.engine.has_same_commits(plain)
  }

  claim (fails Refusal) == not (old @database.engine).sessions.has(session)

  // A page that the transaction didn't write on stays as it was. The others are left with no
  // stamps, unless another session is open.
  claim if succeeds {
    every at, table in (old @database.engine).tables {
      every page_number, page in table.pages {
        if (old @database.engine).sessions[session].number is some(own) and page.has_stamp(own) {
          @database.engine.tables[at].pages[page_number].oldest is none
            or not @database.engine.sessions.is_empty()
        } else {
          @database.engine.tables[at].pages[page_number] == page
        }
      }
    }
  }

  // What it reports is what it did.
  claim if succeeds {
    every reports.freeze_summary(reported, ledger) returned _ {
      @database.engine.is_counted_by(reported, old @database.engine)
        and ledger == @database.engine.ledger
    }
  }

  claim before reports.freeze_summary(reported, _) {
    last Database.freeze returned counts and reported == counts
  }

  claim if succeeds {
    every Database.freeze(_, pages) returned counts {
      counts.pages == pages.size and @database.engine.differs_in_just(pages, old @database.engine)
    }
  }

  // No other session can tell.
  claim if succeeds {
    every name, _ in @database.engine.sessions {
      @database.engine.looks_the_same_to(name, old @database.engine)
    }
  }

  number = @database.engine.finish(session, true)
  reply = ending("committed", number)
  stamp = number else return reply
  done = @database.freeze(planner.pages_written_by(stamp, @database.engine))
  "{reply}; {reports.freeze_summary(done, @database.engine.ledger)}"
}

fn ending(verb: Str, number: Stamp?) -> Text {
  if number is some(stamp) { "{verb} as {stamp}" } else { "{verb}, with nothing written" }
}

fn Runner.access(edit self, session: Str, access: Access) -> Text {
  claim @freezes_automatically == old @freezes_automatically
  claim every name: Text {
    @database.engine.sessions.has(name) == (old @database.engine).sessions.has(name)
  }

  claim if fails Refusal.out_of_numbers { @database.engine.lacks_a_number_for(session) }
  claim if fails Refusal.out_of_numbers and @freezes_automatically {
    @database.engine.session_needs_oldest_outcome()
      and identical(@database.engine, old @database.engine)
  }

  match access {
    :get(table, key) => {
      value = @database.engine.get(session, table, key) else return "no row {key}"
      "{key} = {value}"
    }
    :scan(table) => {
      rows = @database.engine.scan(session, table)
      var reply = "{rows.size.with_noun("row", "rows")} in {table}"
      for (key, value) in rows { reply.add("\n  {key} = {value}") }
      reply
    }
    :put(table, key, value) => {
      @freeze_if_due()
      _ = @database.engine.write(session, table, key, value)
      "put {key}"
    }
    :delete(table, key) => {
      @freeze_if_due()
      had_row = @database.engine.write(session, table, key, none)
      if had_row { "deleted {key}" } else { "no row {key}" }
    }
  }
}

// Commits transactions that write nothing, to move the counter on.
fn Runner.burn(edit self, count: Int) -> Text {
  proved require @is_between_statements() and @database.engine.is_checked
  claim if succeeds { @is_between_statements() }
  claim never fails Refusal.out_of_numbers
  claim before Engine.finish(engine, session, _) {
    session == unnamed or has_reached_limit(engine, session)
  }

  claim before Runner.explain(runner, refusal) {
    if refusal is :out_of_numbers { runner.may_run_out() }
  }

  for burned in 0..count {
    invariant @is_between_statements() and @database.engine.is_checked

    @database.engine.begin(unnamed)
    @freeze_if_due()
    _ = @database.engine.writer_number(unnamed) catch refusal {
      prove if refusal is :out_of_numbers { @may_run_out() and not @is_unnamed_writing() }
      return "burned {burned} of {count}, then {@refuse(unnamed, refusal)}"
    }

    _ = @database.engine.finish(unnamed, true)
    @check_ages()
  }

  "burned {count}"
}

fn Runner.freeze(edit self, max_pages: Int?) -> Text {
  var pages = planner.freezable_pages(@database.engine)
  if max_pages is some(limit) { pages.truncate(limit) }
  done = @database.freeze(pages)
  reports.freeze_summary(done, @database.engine.ledger)
}

fn Runner.freeze_if_due(edit self) {
  claim @freezes_automatically == old @freezes_automatically
  claim identical(@database.engine.sessions, old @database.engine.sessions)
  claim if succeeds and @freezes_automatically {
    @database.engine.ledger.headroom() > 0
      or (@database.engine.session_needs_oldest_outcome()
        and identical(@database.engine, old @database.engine))
  }

  if @freezes_automatically and @planner.due_pages(@database.engine) is some(pages) {
    _ = @database.freeze(pages)
  }
}

fn Runner.set_age(edit self, threshold: Threshold, new_age: NewAge) -> Text {
  age: Int? = match new_age {
    :off => none
    :at(number) => number
    :huge => fail Refusal.bad_age
  }

  ages = @database.engine.ages.changed(threshold, age)
  @database.engine.set_ages(ages)
  reports.ages_summary(ages)
}

// Ends or warns each session that's old enough when its turn comes. A session's age never depends
// on one that began later, so each round goes on from where the last one stopped.
fn Runner.check_ages(edit self) {
  claim @database.engine.is_checked and @freezes_automatically == old @freezes_automatically
  claim every name, _ in @database.engine.sessions { (old @database.engine).sessions.has(name) }
  claim before Engine.finish(engine, session, _) { has_reached_limit(engine, session) }

  loop {
    due = @database.engine.due_sessions()
    if due.is_empty() { break }
    for session in due { @check_age(session) }
  }

  @database.engine.mark_checked()
}

fn Runner.check_age(edit self, session: Str) {
  engine = @database.engine
  transaction = engine.sessions[session]
  if engine.ages.ends(transaction, engine.ledger) {
    line = @end(session)
    @notices.add("{line}\n")
  } else if engine.ages.warns(transaction, engine.ledger) {
    @notices.add("{session}: warning: age {transaction.age(engine.ledger)}\n")
    @database.engine.mark_warned(session)
  }
}

// Rolls back a session by force, and returns the line that says so.
fn Runner.end(edit self, session: Str) -> Text {
  claim not @database.engine.sessions.has(session) and @failed.has(session)

  // It leaves no write behind, and every other session stays open and sees what it saw.
  claim @database.engine.has_same_commits(old @database.engine)
  claim every name, _ in (old @database.engine).sessions {
    name == session
      or (@database.engine.sessions.has(name)
        and @database.engine.looks_the_same_to(name, old @database.engine))
  }

  engine = @database.engine
  age = engine.sessions[session].age(engine.ledger)
  @roll_back(session)
  _ = @failed.add(session)
  "{session}: ended at age {age}; rolled back"
}

// Rolls back the session's transaction, if it has one, and returns the reply.
fn Runner.refuse(edit self, session: Str, refusal: Refusal) -> Text {
  claim before Runner.explain(runner, explained) {
    explained == refusal
      and if (old self).may_run_out() and not (old self).is_unnamed_writing() {
        runner.may_run_out()
      }
  }

  @has_refused = true

  // The unnamed session ends first, so that it isn't listed as a blocker. Any other may be one.
  if @database.engine.sessions.has(unnamed) { @roll_back(unnamed) }
  reply = "refused: {@explain(refusal)}"
  if not @database.engine.sessions.has(session) { return reply }

  @roll_back(session)
  _ = @failed.add(session)
  "{reply}; rolled back"
}

fn Runner.explain(self, refusal: Refusal) -> Text {
  match refusal {
    :no_such_table => "no such table"
    :table_exists => "the table exists"
    :not_open => "no transaction is open"
    :already_open => "a transaction is open already"
    :conflict => "a concurrent transaction wrote this key"
    :protected => "a protected session can't write"
    :bad_age => "the age must be from {least_age} to {@database.engine.ledger.ring.capacity()}"
    :out_of_numbers => {
      engine = @database.engine
      if engine.horizon() == engine.ledger.oldest {
        "out of transaction numbers, and freezing is blocked by {planner.blockers(engine).join(", ")}"
      } else {
        "out of transaction numbers until the next freeze"
      }
    }
  }
}

fn Runner.run_in_failed(edit self, session: Str, step: Step) {
  if step is :commit | :commit_frozen | :rollback { _ = @failed.swap_remove(session) }
  if step is not :rollback { @has_refused = true }
  @reply(
    session,
    if step is :rollback { "rolled back" } else { "refused: the transaction was rolled back" },
  )
}

fn Runner.roll_back(edit self, session: Str) {
  _ = @database.engine.finish(session, false) catch _ { panic("the session is open") }
}

fn Runner.reply(edit self, session: Str, text: Str) {
  if session != unnamed { @replies.add("{session}: ") }
  @replies.add("{text}\n")
}
