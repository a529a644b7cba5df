// Watches over the open sessions: it checks their ages, warns them, and aborts them.
//
// To *abort* a session is to roll it back without its asking, for a refusal, by `end` or at the
// limit. A script can't react to that, so the session stays marked until the script finishes it.
import ./engine { Engine }
import ./reports

pub type Supervisor {
  pub readonly aborted: Set<Text> = Set(),
  notices: Text = "",  // The check's lines, which wait for the reply to their statement.
}

// Whether rule 7 of NOTES.md lets the limit end this session.
pub spec fn has_reached_limit(engine: Engine, session: Str) -> Bool {
  engine.sessions.get(session) is some(transaction)
    and not transaction.is_protected
    and engine.ages.limit is some(limit)
    and engine.ledger.age(transaction.floor) >= limit
}

pub fn Supervisor.new() -> Supervisor { Supervisor {} }

// Rolls back an open session, and leaves no mark.
pub fn roll_back(session: Str, edit engine: Engine) {
  _ = engine.finish(session, false) catch _ { panic("the session is open") }
}

// Rolls back an open session, and marks it.
pub fn Supervisor.abort(edit self, session: Str, edit engine: Engine) {
  roll_back(session, edit engine)
  _ = @aborted.add(session)
}

// Lets the name of an aborted session be used again.
pub fn Supervisor.forget(edit self, session: Str) { _ = @aborted.swap_remove(session) }

// Aborts an open session for `end` or for the limit, and returns the line that says so.
pub fn Supervisor.end(edit self, session: Str, edit engine: Engine) -> Text {
  claim not engine.sessions.has(session) and @aborted.has(session)

  // It leaves no write behind, and every other session stays open and sees what it saw.
  claim engine.has_same_commits(old engine)
  claim every name, _ in (old engine).sessions {
    name == session or (engine.sessions.has(name) and engine.looks_the_same_to(name, old engine))
  }

  age = engine.sessions[session].age(engine.ledger)
  @abort(session, edit engine)
  reports.ended(session, age)
}

// Ends or warns each session that's old enough when its turn comes. A session's age never depends
// on one that began later, so each round goes on from where the last one stopped.
pub fn Supervisor.check_ages(edit self, edit engine: Engine) {
  claim engine.is_checked
  claim every name, _ in engine.sessions { (old engine).sessions.has(name) }
  claim before Engine.finish(current, session, _) { has_reached_limit(current, session) }

  loop {
    due = engine.due_sessions()
    if due.is_empty() { break }
    for session in due { @check_age(session, edit engine) }
  }

  engine.mark_checked()
}

fn Supervisor.check_age(edit self, session: Str, edit engine: Engine) {
  transaction = engine.sessions[session]
  if engine.ages.ends(transaction, engine.ledger) {
    line = @end(session, edit engine)
    @notices.add("{line}\n")
  } else if engine.ages.warns(transaction, engine.ledger) {
    line = reports.warning(session, transaction.age(engine.ledger))
    @notices.add("{line}\n")
    engine.mark_warned(session)
  }
}

// The lines of the checks since this was last called.
pub fn Supervisor.take_notices(edit self) -> Text { replace(edit @notices, "") }
