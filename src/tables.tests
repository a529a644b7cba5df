import ./ring { Ring }

test "the index forgets a key once its last version has been removed" {
  ledger = Ledger.restore(Ring(4), 0, [true, false], 0) else panic("it fits")
  var table = Table("t", 2)
  table.insert("kept", "1", 0, ledger)
  table.insert("undone", "1", 1, ledger)

  expect table.freeze([0], ledger.next(), ledger).removed == ["undone"]
  expect table.index.keys() == ["kept"]
}
