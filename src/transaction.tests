import ./ring { Ring }

fn start(edit ledger: Ledger) -> Stamp { ledger.assign() else panic("there's headroom") }

test "a snapshot sees just what had committed, wherever the counter stands" {
  var ledger = Ledger(Ring(4))
  for _ in 0..each(0..16) {
    ledger.finish(start(edit ledger), true)
    ledger.trim(ledger.next())
  }

  early = start(edit ledger)
  slow = start(edit ledger)
  undone = start(edit ledger)
  quick = start(edit ledger)
  ledger.finish(early, true)
  ledger.finish(undone, false)
  ledger.finish(quick, true)

  var reader = Transaction.begin(ledger)
  late = start(edit ledger)
  ledger.finish(slow, true)
  ledger.finish(late, true)
  own = start(edit ledger)
  reader.number = own

  expect reader.floor == slow
  expect [early, slow, undone, quick, late, own].filter(stamp => reader.sees(stamp, ledger))
    == [early, quick, own]
}
