// Databases whose files are old, missing or from different copies.
import codec
import server/scenarios { CommandResult, main_host, read_file_bytes, run_command, write_file }
import /src/main { check, with_database }

test "a database from before there were ages opens with both off" with scenarios {
  with_database(() => {
    for (name, hex) in [
      ("catalog", "6fcc24bf834d2f1b8dc8bfa102df305e994174010402"),
      ("outcomes", "59c4f8d3833f48b66d9fa200410100"),
      ("pages/0.0", "06e2257d81d8f46184c247949179a0f9eac160c00041314161e0"),
    ] {
      write_file("db/{name}", codec.from_hex(hex) else panic("it's in hex"))
    }

    check("> get t a\na = 1\n> warn off\nages: warn off, limit off")
  })
}

test "a database that has lost files isn't taken for an empty folder" with scenarios {
  with_database(() => {
    check("> put t a 1\nput a, committed as 0")
    main_host().edit_disk(disk => {
      for name in ["db/catalog", "db/outcomes"] { _ = disk.files.swap_remove(name) }
    })

    expect run_command("init db")
      == CommandResult { exit_code: 3, stderr: "wrapdb: that folder has a database already\n" }
    check("", exit_code: 3, error: `"db/catalog": no such file or folder`)
  })
}

test "a page from an older copy can't give a key a second row" with scenarios {
  with_database(() => {
    expect run_command("run db", input: "put t a 1\nput t b 1\nfreeze").exit_code == 0
    stale = read_file_bytes("db/pages/0.0") else panic("it was saved")
    expect run_command("run db", input: "put t a 2\nfreeze").exit_code == 0

    write_file("db/pages/0.0", stale)
    check(
      "> scan t\n> delete t a\n> scan t",
      exit_code: 3,
      error: "the pages of table t don't belong together, since a key has two rows",
    )
  })
}
