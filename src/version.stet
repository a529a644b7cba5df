// One version of a row, with the stamps of the transactions that created and deleted it.
import ./ledger { Ledger }
import ./ring { Ring, Stamp }
import ./transaction { Transaction }

// A frozen version is visible to everyone, and no longer depends on any transaction number.
pub type Creator = frozen | stamped(Stamp)

pub data Version { key: Text, value: Text, creator: Creator, deleter: Stamp? = none }

// Whether the ledger has the outcome of each of this version's stamps.
pub spec fn Version.is_known(self, ledger: Ledger) -> Bool {
  (if @creator is :stamped(stamp) { ledger.holds(stamp) })
    and (if @deleter is some(stamp) { ledger.holds(stamp) })
}

// Whether none of its stamps is older than `oldest`. If that's none, it mustn't have any.
pub spec fn Version.is_no_older_than(self, oldest: Stamp?, ledger: Ledger) -> Bool {
  (if @creator is :stamped(stamp) { oldest is some(first) and ledger.is_in_order(first, stamp) })
    and (if @deleter is some(stamp) { oldest is some(first) and ledger.is_in_order(first, stamp) })
}

pub spec fn Version.has_stamp(self, stamp: Stamp) -> Bool {
  (@creator is :stamped(creator) and creator == stamp) or @deleter == stamp
}

// Whether this transaction created it, and nobody has deleted it.
pub spec fn Version.is_new_from(self, stamp: Stamp) -> Bool {
  @creator is :stamped(creator) and creator == stamp and @deleter is none
}

// Whether this transaction both created it and deleted it.
pub fn Version.is_undone_by(self, stamp: Stamp) -> Bool {
  @creator is :stamped(creator) and creator == stamp and @deleter == stamp
}

pub fn Version.is_creation_seen(self, reader: Transaction, ledger: Ledger) -> Bool {
  match @creator {
    :frozen => true
    :stamped(stamp) => reader.sees(stamp, ledger)
  }
}

pub fn Version.is_deletion_seen(self, reader: Transaction, ledger: Ledger) -> Bool {
  @deleter is some(stamp) and reader.sees(stamp, ledger)
}

pub fn Version.is_visible(self, reader: Transaction, ledger: Ledger) -> Bool {
  @is_creation_seen(reader, ledger) and not @is_deletion_seen(reader, ledger)
}

pub fn Version.is_rolled_back(self, ledger: Ledger) -> Bool {
  @creator is :stamped(stamp) and ledger.is_rolled_back(stamp)
}

// Whether nobody has deleted it, apart from a transaction that was rolled back.
pub spec fn Version.is_free_to_delete(self, ledger: Ledger) -> Bool {
  if @deleter is some(stamp) { ledger.holds(stamp) and ledger.is_rolled_back(stamp) }
}

// Whether someone has changed the row, or is changing it, in a way that `writer` can't see.
pub fn Version.conflicts_with(self, writer: Transaction, ledger: Ledger) -> Bool {
  if not @is_creation_seen(writer, ledger) { return true }
  @deleter is some(stamp) and not writer.sees(stamp, ledger) and not ledger.is_rolled_back(stamp)
}

// The key and value that a scan by `reader` finds in a slot.
pub spec fn seen_row(slot: Version?, reader: Transaction, ledger: Ledger) -> (Text, Text)? {
  version = try slot
  if version.is_known(ledger) and version.is_visible(reader, ledger) {
    (version.key, version.value)
  } else {
    none
  }
}

// The key and value in a slot, if they've been committed and their deletion hasn't.
pub spec fn committed_row(slot: Version?, ledger: Ledger) -> (Text, Text)? {
  version = try slot
  if not version.is_known(ledger) { return none }
  if version.creator is :stamped(creator) and not ledger.is_committed(creator) { return none }
  if version.deleter is some(deleter) and ledger.is_committed(deleter) { return none }
  (version.key, version.value)
}

// Freezing works up to a *horizon*: a number before which every transaction has finished, and
// looks the same to all open snapshots.

// Whether no snapshot, open or yet to be taken, can see this version.
pub fn Version.is_dead(self, horizon: Stamp, ledger: Ledger) -> Bool {
  was_never_created = @creator is :stamped(creator)
    and ledger.ring.precedes(creator, horizon)
    and not ledger.is_committed(creator)
  was_deleted = @deleter is some(deleter)
    and ledger.ring.precedes(deleter, horizon)
    and ledger.is_committed(deleter)
  was_never_created or was_deleted
}

// Takes the stamps from before the horizon off a version that isn't dead. Such a creator has
// committed, and such a deleter was rolled back. Returns whether this froze the version.
pub fn Version.freeze(edit self, horizon: Stamp, ring: Ring) -> Bool {
  if @deleter is some(deleter) and ring.precedes(deleter, horizon) { @deleter = none }
  freezes = @creator is :stamped(creator) and ring.precedes(creator, horizon)
  if freezes { @creator = :frozen }
  freezes
}

// All that freezing may do to a slot: empty it of a dead version, or take off a stamp from before
// the horizon whose outcome that preserves.
pub spec fn is_frozen_form(now: Version?, was: Version?, horizon: Stamp, ledger: Ledger) -> Bool {
  before = was else return now is none
  after = now
    else return (before.creator is :stamped(creator)
        and is_settled(creator, false, horizon, ledger))
      or (before.deleter is some(deleter) and is_settled(deleter, true, horizon, ledger))

  keeps_creator = after.creator == before.creator
    or (after.creator is :frozen
      and before.creator is :stamped(creator)
      and is_settled(creator, true, horizon, ledger))
  keeps_deleter = after.deleter == before.deleter
    or (after.deleter is none
      and before.deleter is some(deleter)
      and is_settled(deleter, false, horizon, ledger))
  after.key == before.key and after.value == before.value and keeps_creator and keeps_deleter
}

spec fn is_settled(stamp: Stamp, committed: Bool, horizon: Stamp, ledger: Ledger) -> Bool {
  ledger.holds(stamp)
    and ledger.ring.precedes(stamp, horizon)
    and ledger.is_committed(stamp) == committed
}

// The two things that a freeze counts of a version.
pub type Fate = frozen | removed

pub spec fn has_met(fate: Fate, now: Version?, was: Version?) -> Bool {
  before = was else return false
  match fate {
    :frozen => before.creator is not :frozen and now is some(after) and after.creator is :frozen
    :removed => now is none
  }
}

// Engine.freeze's claims rest on these three facts about a single slot.

pub proof fn freezing_is_unseen(
  now: Version?,
  was: Version?,
  horizon: Stamp,
  reader: Transaction,
  ledger: Ledger,
) {
  require is_frozen_form(now, was, horizon, ledger), ledger.spans(horizon)
  require if was is some(version) { version.is_known(ledger) }
  require reader.is_known(ledger), ledger.is_in_order(horizon, reader.floor)

  claim seen_row(now, reader, ledger) == seen_row(was, reader, ledger)
}

pub proof fn trimming_is_unseen(slot: Version?, reader: Transaction, now: Ledger, was: Ledger) {
  require now.is_trimmed_form_of(was), reader.is_known(now)
  require if slot is some(version) { version.is_known(now) }

  claim seen_row(slot, reader, now) == seen_row(slot, reader, was)
}

pub proof fn trimming_keeps_commits(slot: Version?, now: Ledger, was: Ledger) {
  require now.is_trimmed_form_of(was)
  require if slot is some(version) { version.is_known(now) }

  claim committed_row(slot, now) == committed_row(slot, was)
}
