test "a page tracks its oldest stamp across the wrap" {
  ring = Ring(4)
  var page = Page()
  expect page.oldest is none

  page.insert(0, "a", "1", 1, ring)
  expect page.oldest == 1
  page.insert(1, "b", "2", 15, ring)
  expect page.oldest == 15
  page.insert(2, "c", "3", 2, ring)
  expect page.oldest == 15
  page.mark_deleted(0, 14, ring)
  expect page.oldest == 14
}

test "a page fills up" {
  var page = Page()
  expect page.free_slot(1) == 0
  page.insert(0, "a", "1", 0, Ring(4))
  expect page.free_slot(1) is none and page.free_slot(2) == 1
}
