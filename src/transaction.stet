// A transaction, and the snapshot that decides whose work it sees.
import ./ledger { Ledger }
import ./ring { Ring, Stamp }

pub type Transaction {
  // Everything before `floor` had finished when the snapshot was taken, or has been rolled back
  // since, and nothing from `ceiling` on had begun to write. `running` lists those in between that
  // hadn't finished, the newest first.
  pub readonly floor: Stamp,
  pub readonly ceiling: Stamp,
  pub readonly running: List<Stamp>,
  // It gets a number at its first write, so readers use none up.
  pub number: Stamp? = none,
  pub readonly is_protected: Bool = false,  // If so, it only reads, and the limit never ends it.
  pub readonly serial: Int = 0,             // It's larger for a session that began later.
  pub was_warned: Bool = false,
}

// Whether its bounds and its number are all among the numbers that the ledger can compare.
pub spec fn Transaction.is_known(self, ledger: Ledger) -> Bool {
  ledger.spans(@floor)
    and ledger.spans(@ceiling)
    and ledger.is_in_order(@floor, @ceiling)
    and (if @number is some(stamp) { ledger.holds(stamp) and ledger.is_in_order(@ceiling, stamp) })
}

// Whether the snapshot leaves out every transaction that's running, so that it won't see one
// commit.
pub spec fn Transaction.leaves_out_running(self, ledger: Ledger) -> Bool {
  every stamp in ledger.running {
    ledger.is_in_order(@floor, stamp)
      and (ledger.is_in_order(@ceiling, stamp) or @running.has(stamp))
  }
}

// Whether `running` goes back from the ceiling to the floor.
pub spec fn Transaction.running_descends_to_floor(self, ring: Ring) -> Bool {
  @floor == (@running.last() else @ceiling)
    and (every stamp in @running { ring.has(stamp) and ring.precedes(stamp, @ceiling) })
    and every older in 0..@running.size {
      every newer in 0..older { ring.precedes(@running[older], @running[newer]) }
    }
}

pub spec fn Transaction.is_sound(self, ledger: Ledger) -> Bool {
  @is_known(ledger) and @leaves_out_running(ledger) and @running_descends_to_floor(ledger.ring)
}

// Whether its floor is its ceiling, or else a number that hasn't been rolled back.
pub spec fn Transaction.needs_its_floor(self, ledger: Ledger) -> Bool {
  @floor == @ceiling or (ledger.holds(@floor) and not ledger.is_rolled_back(@floor))
}

// Whether it's `was`, apart from having dropped writers that were rolled back. It sees the same
// work.
pub spec fn Transaction.is_raised_form_of(self, was: Transaction, ledger: Ledger) -> Bool {
  self == Transaction { ..was, floor: @floor, running: @running }
    and ledger.is_in_order(was.floor, @floor)
    and (every stamp in @running { was.running.has(stamp) })
    and (every stamp in was.running {
      @running.has(stamp) or (ledger.holds(stamp) and ledger.is_rolled_back(stamp))
    })
    and every stamp: Stamp {
      if ledger.holds(stamp) { @sees(stamp, ledger) == was.sees(stamp, ledger) }
    }
}

pub fn Transaction.begin(
  ledger: Ledger,
  is_protected: Bool = false,
  serial: Int = 0,
) -> Transaction {
  claim result.is_known(ledger) and result.leaves_out_running(ledger) and result.number is none
  claim result.running_descends_to_floor(ledger.ring) and result.ceiling == ledger.next()
  claim every stamp: Stamp { result.running.has(stamp) == ledger.running.has(stamp) }

  // It sees exactly the transactions that have committed, wherever the counter stands.
  claim every stamp: Stamp {
    if ledger.holds(stamp) { result.sees(stamp, ledger) == ledger.is_committed(stamp) }
  }

  running = ledger.running.reversed()
  ceiling = ledger.next()
  Transaction { floor: running.last() else ceiling, ceiling, running, is_protected, serial }
}

// Moves the floor past the writers that have been rolled back. Nobody sees their work, so the
// snapshot has no need of their outcomes. The caller finds `first_unfinished` once for all
// sessions, since asking whether each number is running would go through all the writers again.
pub fn Transaction.raise_floor(edit self, first_unfinished: Stamp, ledger: Ledger) {
  proved require @is_sound(ledger)
  proved require first_unfinished == ledger.next() or ledger.running.has(first_unfinished)
  proved require every stamp in ledger.running { ledger.is_in_order(first_unfinished, stamp) }
  claim @is_sound(ledger) and @needs_its_floor(ledger) and @is_raised_form_of(old self, ledger)

  while @running.last() is some(stamp)
      and stamp != first_unfinished
      and not ledger.is_committed(stamp) {
    _ = @running.pop()
  }

  @floor = @running.last() else @ceiling
}

// How many numbers have been given out since the oldest that it needs.
pub fn Transaction.age(self, ledger: Ledger) -> Int { ledger.age(@floor) }

// Whether its age comes from a writer that it began beside, and that's still open. Such a floor
// hasn't been rolled back, so it's running unless it has committed.
pub fn Transaction.inherits_age(self, ledger: Ledger) -> Bool {
  @floor != @ceiling and not ledger.is_committed(@floor)
}

// Whether this transaction sees the work of the one with this stamp.
pub fn Transaction.sees(self, stamp: Stamp, ledger: Ledger) -> Bool {
  require ledger.holds(stamp)

  if @number == stamp { return true }
  had_finished = ledger.ring.precedes(stamp, @floor)
    or (ledger.ring.precedes(stamp, @ceiling) and not @running.has(stamp))
  had_finished and ledger.is_committed(stamp)
}
