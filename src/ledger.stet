// The transaction numbers that are in use, and what became of each.
//
// They form one unbroken stretch of the ring. `assign` adds to its front, `trim` takes from its
// back, and it never grows so long that two of its numbers would compare the wrong way round.
import ./ring { Ring, Stamp }

pub type Ledger {
  pub readonly ring: Ring,
  pub readonly oldest: Stamp = 0,
  // An entry for each number in use, from `oldest` on. One that's false and isn't running has been
  // rolled back, so a restart rolls back whatever was running without having to write anything.
  pub readonly committed: List<Bool> = [],
  pub readonly running: List<Stamp> = [],  // The oldest comes first.
  // How many times `oldest` has passed zero. Only reports use it.
  pub readonly laps: Int = 0,
} where ring.has(oldest) and committed.size <= ring.capacity()
  claim every stamp in @running { @holds(stamp) and not @committed[@position(stamp)] }
  claim every later in 0..@running.size {
    every earlier in 0..later { @ring.precedes(@running[earlier], @running[later]) }
  }

pub fn Ledger.new(ring: Ring) -> Ledger { Ledger { ring } }

// The ledger after a restart, when nothing is running. Returns none if it doesn't fit the ring.
pub fn Ledger.restore(ring: Ring, oldest: Stamp, committed: [Bool], laps: Int) -> Ledger? {
  claim (result is not none) == (oldest < 2 * ring.half and committed.size < ring.half)
  claim if result is some(ledger) {
    ledger.ring == ring
      and ledger.oldest == oldest
      and ledger.committed == committed
      and ledger.running.is_empty()
      and ledger.laps == laps
  }

  if not ring.has(oldest) or committed.size > ring.capacity() { return none }
  Ledger { ring, oldest, committed: copy committed, laps }
}

// Accounts for a stamp that was found on a page after a restart. Pages are saved before outcomes,
// so a kill can leave stamps that the saved ledger never heard of. Those transactions didn't
// commit, and their numbers mustn't be given out again. Returns false if no kill could explain it.
pub fn Ledger.recover(edit self, stamp: Stamp) -> Bool {
  claim result == @holds(stamp)
  claim result == (@ring.has(stamp) and @position(stamp) < @ring.half - 1)
  claim @extends(old self)
  claim if result and not (old self).holds(stamp) { @is_rolled_back(stamp) }

  if not @ring.has(stamp) or @position(stamp) >= @ring.capacity() { return false }
  if not @holds(stamp) { @committed.grow_to(@position(stamp) + 1, false) }
  true
}

// The number that the next writer gets.
pub fn Ledger.next(self) -> Stamp { @ring.advance(@oldest, @committed.size) }

// How many more writers can be given a number before some have to be trimmed.
pub fn Ledger.headroom(self) -> Int { @ring.capacity() - @committed.size }

// How many times the counter has gone back to zero.
pub fn Ledger.wraps(self) -> Int { @laps + Int(@next() < @oldest) }

pub fn Ledger.position(self, stamp: Stamp) -> Int { @ring.distance(@oldest, stamp) }

// Whether this number is in use.
pub fn Ledger.holds(self, stamp: Stamp) -> Bool {
  @ring.has(stamp) and @position(stamp) < @committed.size
}

// Whether this number is in use, or is the next one. Those are the ones that can be compared.
pub fn Ledger.spans(self, stamp: Stamp) -> Bool {
  @ring.has(stamp) and @position(stamp) <= @committed.size
}

// Whether `a` was given out no later than `b`.
pub spec fn Ledger.is_in_order(self, a: Stamp, b: Stamp) -> Bool { @position(a) <= @position(b) }

// Whether it's `earlier` with nothing changed, and perhaps some rolled back numbers added.
pub spec fn Ledger.extends(self, earlier: Ledger) -> Bool {
  @ring == earlier.ring
    and @oldest == earlier.oldest
    and @running == earlier.running
    and @has_just_the_commits(earlier.committed)
}

// Whether its outcomes begin with these, and no later number has committed.
pub spec fn Ledger.has_just_the_commits(self, outcomes: [Bool]) -> Bool {
  @committed.size >= outcomes.size
    and every at in 0..@committed.size { @committed[at] == (at < outcomes.size and outcomes[at]) }
}

// Whether it's `earlier` without some of its oldest outcomes.
pub spec fn Ledger.is_trimmed_form_of(self, earlier: Ledger) -> Bool {
  @ring == earlier.ring
    and earlier.spans(@oldest)
    and @committed == earlier.committed[earlier.position(@oldest)..]
}

// How many numbers have been given out since this one, counting itself.
pub fn Ledger.age(self, stamp: Stamp) -> Int { @ring.distance(stamp, @next()) }

pub fn Ledger.is_committed(self, stamp: Stamp) -> Bool {
  require @holds(stamp)

  @committed[@position(stamp)]
}

pub fn Ledger.is_rolled_back(self, stamp: Stamp) -> Bool {
  require @holds(stamp)

  not @is_committed(stamp) and not @running.has(stamp)
}

// The oldest number whose outcome may still change.
pub fn Ledger.first_unfinished(self) -> Stamp {
  claim result == @next() or @running.has(result)
  claim @spans(result)
  claim every stamp in @running { @is_in_order(result, stamp) }

  @running.min_by(stamp => @position(stamp)) else @next()
}

// Gives a new writer its number, or returns none if there's no headroom.
pub fn Ledger.assign(edit self) -> Stamp? {
  claim (result is none) == (old @committed.size == @ring.half - 1)
  claim if result is none { identical(self, old self) }
  claim @ring == old @ring and @oldest == old @oldest
  claim if result is some(stamp) {
    stamp == (old self).next()
      and @committed == old @committed + [false]
      and @running == old @running + [stamp]
  }

  // The new number isn't in use, and no number that is in use seems to come from its future.
  claim if result is some(stamp) {
    every other: Stamp {
      if (old self).holds(other) {
        @ring.precedes(other, stamp) and @ring.precedes(other, @next())
      }
    }
  }

  if @headroom() == 0 { return none }
  stamp = @next()
  @committed.push(false)
  @running.push(stamp)
  stamp
}

// Records that a running transaction has committed, or has been rolled back.
// allow(slow-guard): it goes through the running transactions anyway.
pub fn Ledger.finish(edit self, stamp: Stamp, commits: Bool) {
  require @holds(stamp), @running.has(stamp)
  claim @ring == old @ring and @oldest == old @oldest and @committed.size == old @committed.size
  claim @is_committed(stamp) == commits and not @running.has(stamp)

  // Every other transaction is as it was.
  claim every other: Stamp {
    if @holds(other) and other != stamp {
      @is_committed(other) == (old self).is_committed(other)
        and @running.has(other) == (old @running).has(other)
    }
  }

  @committed[@position(stamp)] = commits
  @running.retain(other => other != stamp)
}

// Forgets the outcomes of the numbers before `first_kept`, so that they can be used again.
pub fn Ledger.trim(edit self, first_kept: Stamp) {
  require @spans(first_kept)
  proved require every stamp in @running { @is_in_order(first_kept, stamp) }
  claim @ring == old @ring and @oldest == first_kept and @running == old @running
  claim @next() == (old self).next()
  claim @committed == (old @committed)[(old self).position(first_kept)..]

  kept = copy @committed[@position(first_kept)..]
  laps = @laps + Int(first_kept < @oldest)
  self = Ledger { ring: @ring, oldest: first_kept, committed: kept, running: @running, laps }
}
