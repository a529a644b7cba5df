// Helpers that run the real main on a simulated machine. The tests that use them are in
// end_to_end/, with a file for each subject.
import server/scenarios { CommandResult, run_command }

// Runs a scene on a machine that has the program, and no database.
pub fn with_program(scene: fn()) { scenarios.run(main, autostart: false, scene) }

// Runs a scene on a new database, db, which `init` makes with these settings.
pub fn with_empty_database(settings: Str, scene: fn()) {
  with_program(() => {
    expect run_command("init db {settings}") == CommandResult {}
    scene()
  })
}

// The same, with the table t.
pub fn with_database(settings: Str = "--bits 4 --page-rows 2", scene: fn()) {
  with_empty_database(settings, () => {
    check("> create t\ncreated t")
    scene()
  })
}

// Runs a script on db. In a transcript, "> " marks the script's lines, and the rest are the
// replies. `error` is the message that the run ends with, if it has one.
pub fn check(transcript: Str, exit_code: Int = 0, options: Str = "", error: Str? = none) {
  var input = "", stdout = ""
  for line in transcript.lines() {
    if line.strip_prefix("> ") is some(statement) {
      input.add("{statement}\n")
    } else {
      stdout.add("{line}\n")
    }
  }

  stderr = error.map(message => "wrapdb: {message}\n") else ""
  expect run_command("run db {options}", input: input)
    == CommandResult { exit_code, stdout, stderr }
}
