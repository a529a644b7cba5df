// The numbers in use are 14, 15, 0, 1 and 2.
fn wrapped_ledger() -> Ledger {
  Ledger.restore(Ring(4), 14, [true; 5], 0) else panic("it fits")
}

test "a page tracks its oldest stamp across the wrap" {
  ledger = wrapped_ledger()
  var page = Page()
  expect page.oldest is none

  page.insert(0, "a", "1", 1, ledger)
  expect page.oldest == 1
  page.insert(1, "b", "2", 15, ledger)
  expect page.oldest == 15
  page.insert(2, "c", "3", 2, ledger)
  expect page.oldest == 15
  page.mark_deleted(0, 14, ledger)
  expect page.oldest == 14
}

test "a page fills up" {
  var page = Page()
  expect page.free_slot(1) == 0
  page.insert(0, "a", "1", 0, wrapped_ledger())
  expect page.free_slot(1) is none and page.free_slot(2) == 1
}
