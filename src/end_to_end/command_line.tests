// The commands, their settings and exit codes, and how a script is read.
import server/scenarios { CommandResult, run_command, write_file }
import /src/main { check, with_database }

test "the settings, or their defaults, last from one run to the next" with scenarios {
  (settings, page_rows, last_number) = each(("", 64, 255), ("--bits 10 --page-rows 3", 3, 1023))
  with_database(settings, () => {
    puts = List.filled_by(page_rows, key => "put t {key} 1\n").join("")
    full = run_command("run db", input: "{puts}status").stdout
    expect full.contains(" of 0..{last_number}, ") and full.contains("table t: 1 page, ")
    expect run_command("run db", input: "put t more 1\nstatus").stdout
      .contains("table t: 2 pages, ")
  })
}

test "each way that a command can be wrong has its exit code" with scenarios {
  with_database(() => {
    expect run_command("init other --bits 3").exit_code == 2
    expect run_command("init other --bits 17").exit_code == 2
    expect run_command("init other --page-rows 0").exit_code == 2
    expect run_command("run db missing").exit_code == 2
    expect run_command("init db").exit_code == 3
    expect run_command("run other").exit_code == 3
    write_file("db/outcomes", "junk")
    check(
      "",
      exit_code: 3,
      error: "the database's file outcomes is damaged, or doesn't belong with the others",
    )
  })
}

test "init refuses a folder that has a database, and run refuses one that hasn't" with scenarios {
  with_database(() => {
    expect run_command("init db")
      == CommandResult { exit_code: 3, stderr: "wrapdb: that folder has a database already\n" }
    expect run_command("run elsewhere", input: "scan t\n") == CommandResult {
      exit_code: 3,
      stderr: "wrapdb: that folder has no database, so run `wrapdb init` first\n",
    }
  })
}

test "a mistake in the script stops it, and keeps what had committed" with scenarios {
  with_database(() => {
    write_file("script", "put t a 1\n\noops\nput t a 2\n")
    expect run_command("run db script") == CommandResult {
      exit_code: 2,
      stdout: "put a, committed as 0\n",
      stderr: "wrapdb: line 3: unknown statement, or the wrong number of words for it\n",
    }

    expect run_command("run db", input: "ann: begin\nann: put t a 3\noops\nann: commit\n").stdout
      == "ann: began\nann: put a\nann: rolled back, since the script ended\n"
    check("> get t a\na = 1")
  })
}
