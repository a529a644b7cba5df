// A transaction, and the snapshot that decides whose work it sees.
import ./ledger { Ledger }
import ./ring { Stamp }

pub type Transaction {
  // Everything before `floor` had finished when the snapshot was taken, and nothing from `ceiling`
  // on had begun to write. `running` lists those in between that hadn't finished.
  pub readonly floor: Stamp,
  pub readonly ceiling: Stamp,
  pub readonly running: List<Stamp>,
  // It gets a number at its first write, so readers use none up.
  pub number: Stamp? = none,
}

pub fn Transaction.begin(ledger: Ledger) -> Transaction {
  // It sees exactly the transactions that have committed, wherever the counter stands.
  claim every stamp: Stamp {
    if ledger.holds(stamp) { result.sees(stamp, ledger) == ledger.is_committed(stamp) }
  }

  Transaction { floor: ledger.first_unfinished(), ceiling: ledger.next(), running: ledger.running }
}

// Whether this transaction sees the work of the one with this stamp.
pub fn Transaction.sees(self, stamp: Stamp, ledger: Ledger) -> Bool {
  require ledger.holds(stamp)

  if @number == stamp { return true }
  had_finished = ledger.ring.precedes(stamp, @floor)
    or (ledger.ring.precedes(stamp, @ceiling) and not @running.has(stamp))
  had_finished and ledger.is_committed(stamp)
}
