// Two commands on one database at the same time.
import server/scenarios {
  becomes_true, check_concurrent, run_command, start_command, wait, write_file,
}
import /src/main { check, with_database, with_program }

test "a line is answered as it arrives, and a second run is kept out" with scenarios {
  with_database(() => {
    first = start_command("run db")
    first.type_text("put t a 1\n")
    expect becomes_true(1s, () => first.stdout() == "put a, committed as 0\n")
    check("", exit_code: 3, error: "the database is in use by another run")
  })
}

test "a run waits for one that's about to end" with scenarios {
  with_database(() => {
    first = start_command("run db")
    wait(1s)
    second = start_command("run db", piped_input: "get t a".bytes)
    wait(1s)
    first.signal(:kill)
    expect second.wait_for_exit(1s) == 0 and second.stdout() == "no row a\n"
  })
}

test "of two inits at once, one makes the database and the other is refused" with scenarios {
  with_program(() => {
    exit_codes = simulate(only: [], () => {
      narrow = start_command("init db --bits 4")
      wide = start_command("init db --bits 5")
      (narrow.wait_for_exit(10s), wide.wait_for_exit(10s))
    })

    status = run_command("run db", input: "status").stdout
    expect (exit_codes.0 == 0 and exit_codes.1 == 3 and status.contains("of 0..15"))
      or (exit_codes.0 == 3 and exit_codes.1 == 0 and status.contains("of 0..31"))
  })
}

test "two runs at once act as if one ran after the other" with scenarios {
  set_time_limit(120s)
  with_database(() => {
    write_file("scans", "scan t\nstatus\n")
    check_concurrent(
      "run db",
      "run db",
      reads: ["run db scans"],
      busy: ["in use"],
      first_input: "put t a 1\nfreeze\n",
      second_input: "put t a 2\nput t b 2\n",
    )
  })
}
