fn Ledger.spend(edit self, commits: Bool) -> Stamp {
  stamp = @assign() else panic("there's headroom")
  @finish(stamp, commits)
  stamp
}

test "each number keeps its own outcome" {
  var ledger = Ledger(Ring(4))
  expect ledger.spend(true) == 0 and ledger.spend(false) == 1 and ledger.assign() == 2
  expect ledger.is_committed(0) and not ledger.is_rolled_back(0)
  expect not ledger.is_committed(1) and ledger.is_rolled_back(1)
  expect not ledger.is_committed(2) and not ledger.is_rolled_back(2)
  expect not ledger.holds(3) and ledger.spans(3) and ledger.age(0) == 3
}

test "writers are refused short of half the ring, until outcomes are trimmed" {
  var ledger = Ledger(Ring(4))
  for _ in 0..7 { _ = ledger.spend(true) }
  expect ledger.headroom() == 0 and ledger.assign() is none

  ledger.trim(2)
  expect ledger.headroom() == 2 and not ledger.holds(1) and ledger.is_committed(2)
  expect ledger.assign() == 7
}

test "a number that's used again doesn't inherit its old outcome" {
  var ledger = Ledger(Ring(4))
  for count in 0..40 {
    expect ledger.wraps() == count / 16
    commits = count % 3 == 0
    stamp = ledger.spend(commits)
    expect stamp == count % 16 and ledger.is_committed(stamp) == commits
    ledger.trim(stamp)
  }
}

test "a restart keeps the saved outcomes, and a number that's recovered was rolled back" {
  var ledger = Ledger.restore(Ring(4), 14, [true, false, true], 0) else panic("it fits")
  expect ledger.recover(14) and ledger.recover(2) and ledger.recover(1)
  expect ledger.committed == [true, false, true, false, false] and ledger.is_rolled_back(2)

  // The last number that there was headroom for is 4.
  expect not ledger.recover(each(5, 13, 16)) and ledger.next() == 3
  expect ledger.recover(4) and ledger.headroom() == 0
}
