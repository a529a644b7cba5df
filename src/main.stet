// The command line: `wrapdb init` makes a database, and `wrapdb run` runs a script on it.
import cli
import io
import system
import ./database { Problem, SaveScope }
import ./ring { Bits }
import ./runner { Runner }
import ./script
import ./tables { PageRows }

// A script's replies are printed only as a successful save gives them out.
claim before io.write_stdout(printed) { last Runner.settle returned replies and printed == replies }
claim never uses Stdout except [io.write_stdout, cli.read, cli.report]

// A versioned store whose transaction numbers wrap around.
type Command =
  | init(folder: cli.File, Init)  // make a database
  | run(folder: cli.File, Run)    // run a script of sessions

data Init {
  bits: Bits = 8,            // the width of the transaction counter, from 4 to 16
  page_rows: PageRows = 64,  // how many row versions fit on a page
}

data Run {
  script: cli.File?,    // the script, if it isn't on standard input
  manual_freeze: Bool,  // freeze only when the script says to
}

Command is cli.Cli
Run is cli.Cli { script as "SCRIPT" }

// Statements share one save for as long as more of the script is at hand, or until their replies
// reach this size.
const max_held_bytes = 1 << 16

type Failure = bad_script(Text) | lost_output(Text)

// Returns whether any statement was refused.
fn run(folder: Path, options: Run) -> Bool {
  var input = io.reader_or_stdin(options.script?.path()) catch e { fail Failure.bad_script("{e}") }
  var runner = Runner(database.open(folder), not options.manual_freeze), line_number = 0
  loop {
    if not input.buffered().has('\n') or runner.replies.size >= max_held_bytes {
      save_and_print(edit runner, :lasting_changes)
    }

    next_line = input.read_line() catch e { fail Failure.bad_script("{e}") }
    line = next_line else break
    line_number += 1
    parsed = script.parse(line) catch mistake {
      end_script(edit runner)
      fail Failure.bad_script("line {line_number}: {mistake.message}")
    }

    if parsed is some(statement) { runner.run(statement) }
  }

  end_script(edit runner)
  runner.has_refused
}

// The last save leaves nothing out, so the next run finds every page just as this one left it.
fn end_script(edit runner: Runner) {
  runner.roll_back_open_sessions()
  save_and_print(edit runner, :everything)
}

fn save_and_print(edit runner: Runner, scope: SaveScope) {
  replies = runner.settle(scope)
  io.write_stdout(replies) catch e { fail Failure.lost_output("output was lost: {e}") }
}

fn describe(problem: Problem) -> Text {
  match problem {
    :already_exists => "that folder has a database already"
    :no_database => "that folder has no database, so run `wrapdb init` first"
    :in_use => "the database is in use by another run"
    :damaged(file) => "the database's file {file} is damaged, or doesn't belong with the others"
    :mixed_pages(table) =>
      "the pages of table {table} don't belong together, since a key has two rows"
  }
}

fn report(exit_code: u8, message: Str) -> u8 {
  io.report(exit_code, "wrapdb: {system.unquoted_line(message)}")
}

fn carry_out(command: Command) -> u8 {
  match command {
    :init(folder, options) => {
      database.create(folder.path(), options.bits, options.page_rows)
      0
    }
    :run(folder, options) => if run(folder.path(), options) { 1 } else { 0 }
  }
}

fn main() -> u8 {
  command = cli.read<Command>("wrapdb") catch e { return cli.report(e) }
  carry_out(command) catch e {
    match e {
      Failure(:bad_script(message)) => report(2, message)
      Failure(:lost_output(message)) => report(3, message)
      Problem(problem) => report(3, describe(problem))
      io.Error(error) => report(3, "{error}")
    }
  }
}
