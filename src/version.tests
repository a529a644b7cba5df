import ./ring { Ring }

test "a version is visible from its creator's commit to its deleter's" {
  var ledger = Ledger(Ring(4))
  _ = ledger.assign()
  _ = ledger.assign()
  version = Version { key: "k", value: "v", creator: :stamped(0), deleter: 1 }

  too_early = Transaction.begin(ledger)
  ledger.finish(0, true)
  in_time = Transaction.begin(ledger)
  ledger.finish(1, true)
  too_late = Transaction.begin(ledger)

  expect not version.is_visible(too_early, ledger) and version.conflicts_with(too_early, ledger)
  expect version.is_visible(in_time, ledger) and version.conflicts_with(in_time, ledger)
  expect not version.is_visible(too_late, ledger) and not version.conflicts_with(too_late, ledger)
}

test "a delete that was rolled back neither hides a version nor conflicts" {
  var ledger = Ledger(Ring(4))
  _ = ledger.assign()
  ledger.finish(0, false)
  version = Version { key: "k", value: "v", creator: :frozen, deleter: 0 }
  reader = Transaction.begin(ledger)
  expect version.is_visible(reader, ledger) and not version.conflicts_with(reader, ledger)
}
