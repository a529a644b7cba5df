// A page: a fixed number of slots for row versions, and the oldest stamp that's on any of them.
//
// Pages are the unit of freezing and of saving. A version never moves, so each page can be saved
// without the others.
import ./ledger { Ledger }
import ./ring { Ring, Stamp }
import ./version { Fate, Version, has_met, is_frozen_form }

pub type Page {
  pub readonly slots: List<Version?> = [],  // The list grows as slots are first used.
  pub readonly oldest: Stamp? = none,
}
  // `oldest` is really on the page. That nothing there is older takes a ledger: see `is_tracked`.
  claim if @oldest is some(stamp) { is_on(@slots, stamp) }

spec fn is_on(slots: [Version?], stamp: Stamp) -> Bool {
  any slot in slots { slot is some(version) and version.has_stamp(stamp) }
}

// Whether the ledger has the outcome of every stamp on the page, and none is older than `oldest`.
pub spec fn Page.is_tracked(self, ledger: Ledger) -> Bool { is_bound(@oldest, @slots, ledger) }

pub spec fn are_known(slots: [Version?], ledger: Ledger) -> Bool {
  every slot in slots {
    if slot is some(version) { version.is_known(ledger) }
  }
}

spec fn is_bound(oldest: Stamp?, slots: [Version?], ledger: Ledger) -> Bool {
  (if oldest is some(stamp) { ledger.holds(stamp) })
    and are_known(slots, ledger)
    and every slot in slots {
      if slot is some(version) { version.is_no_older_than(oldest, ledger) }
    }
}

pub spec fn Page.slot(self, at: Int) -> Version? { try @slots.get(at) }

spec fn Page.is_same_apart_from(self, changed: Int, was: Page) -> Bool {
  every at: Int { at == changed or @slot(at) == was.slot(at) }
}

pub fn Page.new() -> Page { Page {} }

pub fn Page.restore(take slots: List<Version?>, ledger: Ledger) -> Page {
  proved require are_known(slots, ledger)
  claim result.is_tracked(ledger)
  claim result.slots == old slots

  oldest = oldest_stamp(slots, ledger)
  Page { slots, oldest }
}

// Whether this transaction created or deleted a version that's on the page.
pub fn Page.has_stamp(self, stamp: Stamp) -> Bool {
  claim result == is_on(@slots, stamp)

  @slots.any(slot => {
    slot is some(version) and (version.creator == :stamped(stamp) or version.deleter == stamp)
  })
}

// The first slot that's free, if the page has `slot_count` of them.
pub fn Page.free_slot(self, slot_count: Int) -> Int? {
  @slots.find_where(slot => slot is none)
    else if @slots.size < slot_count { @slots.size } else { none }
}

pub fn Page.insert(edit self, slot: Int, key: Str, value: Str, creator: Stamp, ledger: Ledger) {
  require slot == @slots.size or @slots.get(slot) is some(none)
  proved require @is_tracked(ledger) and ledger.holds(creator)
  claim @is_tracked(ledger)
  claim @slot(slot) == Version { key, value, creator: :stamped(creator) }
  claim (old self).slot(slot) is none and @is_same_apart_from(slot, old self)

  version = Version { key, value, creator: :stamped(creator) }
  if slot == @slots.size { @slots.push(version) } else { @slots[slot] = version }
  @oldest = oldest_with(@oldest, creator, ledger.ring)
}

pub fn Page.mark_deleted(edit self, slot: Int, deleter: Stamp, ledger: Ledger) {
  proved require @is_tracked(ledger) and ledger.holds(deleter)
  claim @is_tracked(ledger)
  claim (old self).slot(slot) is some(was) and @slot(slot) == Version { ..was, deleter }
  claim @is_same_apart_from(slot, old self)

  edit version = @slots[slot] else panic("only a version that exists is deleted")

  // This may write over the stamp of a deleter that was rolled back.
  replaces_oldest = version.deleter is some(stamp) and @oldest == stamp
  version.deleter = deleter
  @oldest = if replaces_oldest {
    oldest_stamp(@slots, ledger)
  } else {
    oldest_with(@oldest, deleter, ledger.ring)
  }
}

// What a table gathers as it freezes its pages. It needs a key for each version that was removed,
// to mend its key index.
pub data Sweep { frozen_count: Int = 0, removed_keys: List<Text> = [] }

pub spec fn Page.is_frozen_form_of(self, was: Page, horizon: Stamp, ledger: Ledger) -> Bool {
  @slots.size == was.slots.size
    and every at in 0..@slots.size { is_frozen_form(@slots[at], was.slots[at], horizon, ledger) }
}

// Whether the page has no need of the outcomes before this one.
pub spec fn Page.is_clear_before(self, first_kept: Stamp, ledger: Ledger) -> Bool {
  if @oldest is some(stamp) { ledger.is_in_order(first_kept, stamp) }
}

// How many of the versions on `was` have met this fate.
pub spec fn Page.count_since(self, was: Page, fate: Fate) -> Int {
  count_before(was.slots.size, fate, @slots, was.slots)
}

spec fn count_before(end: Int, fate: Fate, now: [Version?], was: [Version?]) -> Int {
  range_list(0, end).count(at => has_met(fate, now.get(at) else none, was.get(at) else none))
}

// Rids the page of every stamp from before the horizon.
pub fn Page.freeze(edit self, horizon: Stamp, ledger: Ledger, edit sweep: Sweep) {
  proved require @is_tracked(ledger) and ledger.spans(horizon)
  claim @is_tracked(ledger) and @is_clear_before(horizon, ledger)
  claim @is_frozen_form_of(old self, horizon, ledger)
  claim every key in old sweep.removed_keys { sweep.removed_keys.has(key) }
  claim every at, slot in old @slots {
    if slot is some(version) and @slots[at] is none { sweep.removed_keys.has(version.key) }
  }

  claim sweep.frozen_count == old sweep.frozen_count + @count_since(old self, :frozen)
  claim sweep.removed_keys.size == old sweep.removed_keys.size + @count_since(old self, :removed)
  claim (self == old self) == (old self).is_clear_before(horizon, ledger)

  for at, edit slot in @slots {
    invariant sweep.frozen_count
      == old sweep.frozen_count + count_before(at, :frozen, @slots, old @slots)
    invariant sweep.removed_keys.size
      == old sweep.removed_keys.size + count_before(at, :removed, @slots, old @slots)

    edit version = slot else continue
    if version.is_dead(horizon, ledger) {
      sweep.removed_keys.push(version.key)
      slot = none
    } else if version.freeze(horizon, ledger.ring) {
      sweep.frozen_count += 1
    }
  }

  @oldest = oldest_stamp(@slots, ledger)
}

fn oldest_stamp(slots: [Version?], ledger: Ledger) -> Stamp? {
  proved require are_known(slots, ledger)
  claim is_bound(result, slots, ledger)
  claim if result is some(stamp) { is_on(slots, stamp) }

  ring = ledger.ring
  var oldest: Stamp? = none
  for slot in slots {
    version = slot else continue
    if version.creator is :stamped(creator) { oldest = oldest_with(oldest, creator, ring) }
    if version.deleter is some(deleter) { oldest = oldest_with(oldest, deleter, ring) }
  }

  oldest
}

fn oldest_with(oldest: Stamp?, stamp: Stamp, ring: Ring) -> Stamp {
  ring.older(oldest else stamp, stamp)
}
