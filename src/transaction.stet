// A transaction, and the snapshot that decides whose work it sees.
import ./ledger { Ledger }
import ./ring { Stamp }

pub type Transaction {
  // Everything before `floor` had finished when the snapshot was taken, and nothing from `ceiling`
  // on had begun to write. `running` lists those in between that hadn't finished.
  pub readonly floor: Stamp,
  pub readonly ceiling: Stamp,
  pub readonly running: List<Stamp>,
  // It gets a number at its first write, so readers use none up.
  pub number: Stamp? = none,
}

// Whether its bounds and its number are all among the numbers that the ledger can compare.
pub spec fn Transaction.is_known(self, ledger: Ledger) -> Bool {
  ledger.spans(@floor)
    and ledger.spans(@ceiling)
    and ledger.is_in_order(@floor, @ceiling)
    and (if @number is some(stamp) { ledger.holds(stamp) and ledger.is_in_order(@ceiling, stamp) })
}

// Whether the snapshot leaves out every transaction that's running, so that it won't see one
// commit.
pub spec fn Transaction.leaves_out_running(self, ledger: Ledger) -> Bool {
  every stamp in ledger.running {
    ledger.is_in_order(@floor, stamp)
      and (ledger.is_in_order(@ceiling, stamp) or @running.has(stamp))
  }
}

pub fn Transaction.begin(ledger: Ledger) -> Transaction {
  claim result.is_known(ledger) and result.leaves_out_running(ledger) and result.number is none

  // It sees exactly the transactions that have committed, wherever the counter stands.
  claim every stamp: Stamp {
    if ledger.holds(stamp) { result.sees(stamp, ledger) == ledger.is_committed(stamp) }
  }

  Transaction { floor: ledger.first_unfinished(), ceiling: ledger.next(), running: ledger.running }
}

// Whether this transaction sees the work of the one with this stamp.
pub fn Transaction.sees(self, stamp: Stamp, ledger: Ledger) -> Bool {
  require ledger.holds(stamp)

  if @number == stamp { return true }
  had_finished = ledger.ring.precedes(stamp, @floor)
    or (ledger.ring.precedes(stamp, @ceiling) and not @running.has(stamp))
  had_finished and ledger.is_committed(stamp)
}
