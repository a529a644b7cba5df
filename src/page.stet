// A page: a fixed number of slots for row versions, and the oldest stamp that's on any of them.
//
// Pages are the unit of freezing and of saving. A version never moves, so each page can be saved
// without the others.
import ./ledger { Ledger }
import ./ring { Ring, Stamp }
import ./version { Version }

pub type Page {
  pub readonly slots: List<Version?> = [],  // The list grows as slots are first used.
  pub readonly oldest: Stamp? = none,
}

pub fn Page.new() -> Page { Page {} }

pub fn Page.restore(take slots: List<Version?>, ring: Ring) -> Page {
  oldest = oldest_stamp(slots, ring)
  Page { slots, oldest }
}

// The first slot that's free, if the page has `slot_count` of them.
pub fn Page.free_slot(self, slot_count: Int) -> Int? {
  @slots.find_where(slot => slot is none)
    else if @slots.size < slot_count { @slots.size } else { none }
}

pub fn Page.insert(edit self, slot: Int, key: Str, value: Str, creator: Stamp, ring: Ring) {
  require slot == @slots.size or @slots.get(slot) is some(none)

  version = Version { key, value, creator: :stamped(creator) }
  if slot == @slots.size { @slots.push(version) } else { @slots[slot] = version }
  @oldest = oldest_with(@oldest, creator, ring)
}

// If this replaces the stamp of a deleter that was rolled back, `oldest` may be left older than it
// need be. That's safe, and the page's next freeze corrects it.
pub fn Page.mark_deleted(edit self, slot: Int, deleter: Stamp, ring: Ring) {
  edit version = @slots[slot] else panic("only a version that exists is deleted")
  version.deleter = deleter
  @oldest = oldest_with(@oldest, deleter, ring)
}

// What freezing did: how many versions it froze, and the key of each dead one that it removed.
pub data Sweep { frozen: Int = 0, removed: List<Text> = [] }

// Rids the page of every stamp from before the horizon.
pub fn Page.freeze(edit self, horizon: Stamp, ledger: Ledger, edit sweep: Sweep) {
  for edit slot in @slots {
    edit version = slot else continue
    if version.is_dead(horizon, ledger) {
      sweep.removed.push(version.key)
      slot = none
    } else if version.freeze(horizon, ledger.ring) {
      sweep.frozen += 1
    }
  }

  @oldest = oldest_stamp(@slots, ledger.ring)
}

fn oldest_stamp(slots: [Version?], ring: Ring) -> Stamp? {
  var oldest: Stamp? = none
  for slot in slots {
    version = slot else continue
    if version.creator is :stamped(creator) { oldest = oldest_with(oldest, creator, ring) }
    if version.deleter is some(deleter) { oldest = oldest_with(oldest, deleter, ring) }
  }

  oldest
}

fn oldest_with(oldest: Stamp?, stamp: Stamp, ring: Ring) -> Stamp {
  ring.older(oldest else stamp, stamp)
}
