test "a page reads back, under its own name only" (page: SavedPage) {
  file = encode("0.1", page)
  expect decode<SavedPage>("0.1", file) == page
  expect decode<SavedPage>("0.2", file) is none
}

test "a changed byte or a lost end is noticed" (outcomes: Outcomes, position: u16, flips: u8) {
  var file = encode("outcomes", outcomes)
  at = Int(position) % file.size
  if flips == 0 { file.truncate(at) } else { file[at] ^= flips }
  expect decode<Outcomes>("outcomes", file) is none
}
