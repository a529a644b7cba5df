// Runs statements on a database, and keeps their replies until they may be printed.
import ./ages { Threshold }
import ./database { Database, SaveScope }
import ./engine { Engine, Refusal }
import ./planner { Planner }
import ./reports
import ./script { Access, NewAge, Statement, Step }
import ./supervisor { Supervisor, has_reached_limit, roll_back }

// A statement that's outside any session runs in this one. No script can name it.
const unnamed = ""

pub unique type Runner {
  database: Database,
  freezes_automatically: Bool,
  planner: Planner = Planner(),
  supervisor: Supervisor = Supervisor(),
  pub readonly replies: Text = "",  // These are held back until their work is durable.
  pub readonly has_refused: Bool = false,
}

// The unnamed session never outlasts its statement.
pub spec fn Runner.is_between_statements(self) -> Bool {
  not @database.engine.sessions.has(unnamed)
}

// Whether rule 6 of NOTES.md lets a writer be refused a number now.
spec fn may_run_out(engine: Engine, freezes_automatically: Bool) -> Bool {
  engine.ledger.headroom() == 0
    and (not freezes_automatically or any name, transaction in engine.sessions {
      name != unnamed
        and transaction.floor == engine.ledger.oldest
        and (engine.ages.limit is none or transaction.is_protected)
    })
}

// Whether that's so, and stays so as the refusal rolls the unnamed session back. If that session
// has no number, rolling it back changes nobody's age.
spec fn Runner.may_refuse_a_number(self) -> Bool {
  engine = @database.engine
  may_run_out(engine, @freezes_automatically)
    and if engine.sessions.get(unnamed) is some(transaction) { transaction.number is none }
}

spec fn is_named_by(statement: Statement, session: Str) -> Bool {
  (statement is :in_session(name, _) and name == session)
    or (statement is :end(name) and name == session)
}

pub fn Runner.new(take database: Database, freezes_automatically: Bool) -> Runner {
  Runner { database, freezes_automatically }
}

// Saves the work of the statements so far, and only then gives out their replies.
pub fn Runner.settle(edit self, scope: SaveScope) -> Text {
  claim if succeeds {
    Database.save(scope: scope) returned _ and @database.has_saved_lasting_changes()
  }

  @database.save(scope)
  replace(edit @replies, "")
}

pub fn Runner.run(edit self, statement: Statement) {
  proved require @is_between_statements() and statement.has_proper_name()
  proved require @database.engine.is_checked
  claim if succeeds { @is_between_statements() and @database.engine.is_checked }

  // No session is left open at the limit, unless it's protected.
  claim if succeeds {
    every name: Text { not has_reached_limit(@database.engine, name) }
  }

  // A session ends only by a statement that names it, or by reaching the limit.
  claim before Engine.finish(engine, session, _) {
    session == unnamed or is_named_by(statement, session) or has_reached_limit(engine, session)
  }

  // Nothing is read or written for a transaction that was aborted.
  claim if statement is :in_session(name, _) and (old @supervisor).aborted.has(name) {
    Runner.carry_out never called
  }

  // With automatic freezing, a writer is refused a number only while a session of the script needs
  // the oldest outcome. With a limit too, that's a protected one.
  claim before reports.refused(refusal, engine) {
    if refusal is :out_of_numbers { may_run_out(engine, old @freezes_automatically) }
  }

  session = if statement is :in_session(name, _) { name } else { unnamed }
  if statement is :in_session(_, step) and @supervisor.aborted.has(session) {
    @run_in_aborted(session, step)
  } else {
    reply = @carry_out(statement) catch Refusal(refusal) { @refuse(session, refusal) }
    @reply(session, reply)
  }

  @supervisor.check_ages(edit @database.engine)
  @replies.add(@supervisor.take_notices())
}

pub fn Runner.roll_back_open_sessions(edit self) {
  for session in @database.engine.sessions.keys().sorted() {
    roll_back(session, edit @database.engine)
    @reply(session, reports.left_open)
  }
}

fn Runner.carry_out(edit self, statement: Statement) -> Text {
  proved require @is_between_statements() and statement.has_proper_name()
  proved require @database.engine.is_checked
  claim if succeeds { @is_between_statements() }
  claim if fails Refusal.out_of_numbers { @may_refuse_a_number() }
  claim before Engine.finish(engine, session, _) {
    session == unnamed or is_named_by(statement, session) or has_reached_limit(engine, session)
  }

  claim before reports.refused(refusal, engine) {
    if refusal is :out_of_numbers { may_run_out(engine, old @freezes_automatically) }
  }

  match statement {
    :in_session(session, step) => @take_step(session, step)
    :alone(access) => {
      @database.engine.begin(unnamed)
      reply = @access(unnamed, access)
      if @database.engine.finish(unnamed, true) is some(stamp) {
        reports.committed_alone(reply, stamp)
      } else {
        reply
      }
    }
    :create(table) => {
      @database.engine.create_table(table)
      reports.created(table)
    }
    :burn(count) => @burn(count)
    :freeze(max_pages) => @freeze(max_pages)
    :status => reports.status(@database.engine)
    :pages(table) => {
      engine = @database.engine
      reports.pages(engine.tables[engine.table_index(table)], engine.ledger)
    }
    :end(session) => {
      if not @database.engine.sessions.has(session) { fail Refusal.not_open }
      @supervisor.end(session, edit @database.engine)
    }
    :set_age(threshold, age) => @set_age(threshold, age)
  }
}

fn Runner.take_step(edit self, session: Str, step: Step) -> Text {
  match step {
    :begin | :begin_protected => {
      @database.engine.begin(session, is_protected: step is :begin_protected)
      reports.began
    }
    :commit => reports.committed(@database.engine.finish(session, true))
    :commit_frozen => @commit_frozen(session)
    :rollback => reports.rolled_back(@database.engine.finish(session, false))
    :access(access) => @access(session, access)
  }
}

// Commits, and then freezes the pages that the transaction wrote on. No session that's still open
// sees this commit, so if there is one, the horizon keeps the new rows from being frozen.
fn Runner.commit_frozen(edit self, session: Str) -> Text {
  // It commits exactly what `commit` would.
  claim if succeeds {
    (old @database.engine).after_commit(session) returns plain
      and @database.engine.has_same_commits(plain)
  }

  claim (fails Refusal) == not (old @database.engine).sessions.has(session)

  // A page that the transaction didn't write on stays as it was. The others are left with no
  // stamps, unless another session is open.
  claim if succeeds {
    every at, table in (old @database.engine).tables {
      every page_index, page in table.pages {
        if (old @database.engine).sessions[session].number is some(own) and page.has_stamp(own) {
          @database.engine.tables[at].pages[page_index].oldest is none
            or not @database.engine.sessions.is_empty()
        } else {
          @database.engine.tables[at].pages[page_index] == page
        }
      }
    }
  }

  // What it reports is what it did.
  claim if succeeds {
    every reports.freeze_summary(reported, ledger) returned _ {
      @database.engine.is_counted_by(reported, old @database.engine)
        and ledger == @database.engine.ledger
    }
  }

  claim before reports.freeze_summary(reported, _) {
    last Database.freeze returned counts and reported == counts
  }

  claim if succeeds {
    every Database.freeze(_, pages) returned counts {
      counts.pages == pages.size and @database.engine.differs_in_just(pages, old @database.engine)
    }
  }

  // No other session can tell.
  claim if succeeds {
    every name, _ in @database.engine.sessions {
      @database.engine.looks_the_same_to(name, old @database.engine)
    }
  }

  stamp = @database.engine.finish(session, true) else return reports.committed(none)
  done = @database.freeze(planner.pages_written_by(stamp, @database.engine))
  reports.committed_frozen(stamp, done, @database.engine.ledger)
}

fn Runner.access(edit self, session: Str, access: Access) -> Text {
  claim @freezes_automatically == old @freezes_automatically
  claim every name: Text {
    @database.engine.sessions.has(name) == (old @database.engine).sessions.has(name)
  }

  claim if fails Refusal.out_of_numbers { @database.engine.lacks_a_number_for(session) }
  claim if fails Refusal.out_of_numbers and @freezes_automatically {
    @database.engine.session_needs_oldest_outcome()
      and identical(@database.engine, old @database.engine)
  }

  match access {
    :get(table, key) => {
      value = @database.engine.get(session, table, key) else return reports.no_row(key)
      reports.row(key, value)
    }
    :scan(table) => reports.scanned(table, @database.engine.scan(session, table))
    :put(table, key, value) => {
      @freeze_if_due()
      _ = @database.engine.write(session, table, key, value)
      reports.put(key)
    }
    :delete(table, key) => {
      @freeze_if_due()
      had_row = @database.engine.write(session, table, key, none)
      if had_row { reports.deleted(key) } else { reports.no_row(key) }
    }
  }
}

// Commits transactions that write nothing, to move the counter on.
fn Runner.burn(edit self, count: Int) -> Text {
  proved require @is_between_statements() and @database.engine.is_checked
  claim if succeeds { @is_between_statements() }
  claim never fails Refusal.out_of_numbers
  claim before Engine.finish(engine, session, _) {
    session == unnamed or has_reached_limit(engine, session)
  }

  claim before reports.refused(refusal, engine) {
    if refusal is :out_of_numbers { may_run_out(engine, old @freezes_automatically) }
  }

  for burned in 0..count {
    invariant @is_between_statements() and @database.engine.is_checked

    @database.engine.begin(unnamed)
    @freeze_if_due()
    _ = @database.engine.writer_number(unnamed) catch refusal {
      prove if refusal is :out_of_numbers { @may_refuse_a_number() }
      return reports.burn_cut_short(burned, count, @refuse(unnamed, refusal))
    }

    _ = @database.engine.finish(unnamed, true)
    @supervisor.check_ages(edit @database.engine)
  }

  reports.burned(count)
}

fn Runner.freeze(edit self, max_pages: Int?) -> Text {
  var pages = planner.freezable_pages(@database.engine)
  if max_pages is some(count) { pages.truncate(count) }
  done = @database.freeze(pages)
  reports.freeze_summary(done, @database.engine.ledger)
}

fn Runner.freeze_if_due(edit self) {
  claim @freezes_automatically == old @freezes_automatically
  claim identical(@database.engine.sessions, old @database.engine.sessions)
  claim if succeeds and @freezes_automatically {
    @database.engine.ledger.headroom() > 0
      or (@database.engine.session_needs_oldest_outcome()
        and identical(@database.engine, old @database.engine))
  }

  if @freezes_automatically and @planner.due_pages(@database.engine) is some(pages) {
    _ = @database.freeze(pages)
  }
}

fn Runner.set_age(edit self, threshold: Threshold, new_age: NewAge) -> Text {
  age: Int? = match new_age {
    :off => none
    :at(value) => value
    :huge => fail Refusal.bad_age
  }

  ages = @database.engine.ages.changed(threshold, age)
  @database.engine.set_ages(ages)
  reports.ages_summary(ages)
}

// Aborts the session's transaction, if it has one, and returns the reply.
fn Runner.refuse(edit self, session: Str, refusal: Refusal) -> Text {
  claim before reports.refused(reported, engine) {
    reported == refusal
      and if (old self).may_refuse_a_number() { may_run_out(engine, old @freezes_automatically) }
  }

  @has_refused = true

  // The unnamed session ends first, so that it isn't listed as a blocker. Any other may be one.
  if @database.engine.sessions.has(unnamed) { roll_back(unnamed, edit @database.engine) }
  reply = reports.refused(refusal, @database.engine)
  if not @database.engine.sessions.has(session) { return reply }

  @supervisor.abort(session, edit @database.engine)
  reports.with_rollback(reply)
}

// The rest of an aborted transaction is refused, unless it's a rollback.
fn Runner.run_in_aborted(edit self, session: Str, step: Step) {
  if step is :commit | :commit_frozen | :rollback { @supervisor.forget(session) }
  if step is :rollback {
    @reply(session, reports.rollback_after_abort)
  } else {
    @has_refused = true
    @reply(session, reports.refused_after_abort)
  }
}

fn Runner.reply(edit self, session: Str, text: Str) {
  if session != unnamed { @replies.add("{session}: ") }
  @replies.add("{text}\n")
}
