// A table: its pages, and a key index that finds a key's versions on them.
import sorted { SortedSet }
import ./ledger { Ledger }
import ./page { Page, Sweep }
import ./ring { Stamp }
import ./transaction { Transaction }
import ./version { Fate, Version, committed_row, seen_row }

pub type PageRows = Int where it >= 1

pub data Place { page: Int, slot: Int }

pub type Table {
  pub readonly name: Text,
  page_rows: PageRows,
  pub readonly pages: List<Page> = [],
  // Each key's versions that matter, the oldest first.
  key_index: Map<Text, List<Place>> = Map(),
  pages_with_room: SortedSet<Int> = SortedSet.new(),
  pub readonly unsaved_pages: Set<Int> = Set(),
}
  // The key index never leads to an empty slot, or to another key's row.
  claim every key, places in @key_index {
    every place in places { is_indexed(key, place, @pages) }
  }

  // A page that's new or has changed stays marked until it's saved.
  claim every method except [mark_saved] {
    (every page_index in old @unsaved_pages { @unsaved_pages.has(page_index) })
      and every page_index, page in @pages {
        @unsaved_pages.has(page_index)
          or (page_index < old @pages.size and page == (old @pages)[page_index])
      }
  }

spec fn is_indexed(key: Str, place: Place, pages: [Page]) -> Bool {
  slot_at(pages, place) is some(version) and version.key == key
}

spec fn is_emptied(place: Place, pages: [Page]) -> Bool { slot_at(pages, place) is none }

pub spec fn slot_at(pages: [Page], place: Place) -> Version? {
  (try pages.get(place.page)).slot(place.slot)
}

pub spec fn Table.slot(self, place: Place) -> Version? { slot_at(@pages, place) }

spec fn Table.is_same_apart_from(self, changed: Place, was: Table) -> Bool {
  @name == was.name and every place: Place { place == changed or @slot(place) == was.slot(place) }
}

pub spec fn Table.is_tracked(self, ledger: Ledger) -> Bool {
  every page in @pages { page.is_tracked(ledger) }
}

spec fn committed_key(pages: [Page], place: Place, ledger: Ledger) -> Text? {
  (try committed_row(slot_at(pages, place), ledger)).0
}

spec fn has_one_row_per_key(pages: [Page], ledger: Ledger) -> Bool {
  every first: Place {
    every second: Place {
      if first != second and committed_key(pages, first, ledger) is some(key) {
        committed_key(pages, second, ledger) != key
      }
    }
  }
}

pub fn Table.new(name: Str, page_rows: PageRows) -> Table { Table { name, page_rows } }

// The table after a restart. No snapshot is open, and every later one sees at least what's
// committed now, so the key index needs only the versions that are visible now. Returns none if a
// key has two of those, which no kill can explain.
pub fn Table.restore(
  name: Str,
  page_rows: PageRows,
  take pages: List<Page>,
  ledger: Ledger,
) -> Table? {
  proved require every page in pages { page.is_tracked(ledger) }
  claim if result is some(table) { table.name == name and table.pages == old pages }
  claim (result is not none) == has_one_row_per_key(old pages, ledger)

  reader = Transaction.begin(ledger)
  var key_index = Map<Text, List<Place>>(), pages_with_room = SortedSet<Int>()
  for page_index, page in pages {
    if page.free_slot(page_rows) is not none { _ = pages_with_room.add(page_index) }
    for slot, contents in page.slots {
      invariant indexes_rows_before(Place { page: page_index, slot }, key_index, pages, ledger)

      if contents is some(version) and version.is_visible(reader, ledger) {
        if key_index.has(version.key) { return none }
        key_index[version.key] = [Place { page: page_index, slot }]
      }
    }
  }

  Table { name, page_rows, pages, key_index, pages_with_room }
}

// Whether the key index has the place of each committed row before `end`, and nothing else.
spec fn indexes_rows_before(
  end: Place,
  key_index: Map<Text, List<Place>>,
  pages: [Page],
  ledger: Ledger,
) -> Bool {
  (every key, places in key_index {
    places.size == 1
      and is_before(places[0], end)
      and committed_key(pages, places[0], ledger) == key
  })
    and every place: Place {
      if is_before(place, end) and committed_key(pages, place, ledger) is some(key) {
        key_index.get(key) is some(places) and places.first() == place
      }
    }
}

spec fn is_before(a: Place, b: Place) -> Bool {
  a.page < b.page or (a.page == b.page and a.slot < b.slot)
}

pub fn Table.mark_saved(edit self, page_index: Int) { _ = @unsaved_pages.swap_remove(page_index) }

pub fn Table.version_at(self, place: Place) -> read Version {
  @pages[place.page].slots[place.slot] else panic("the key index lists only versions that exist")
}

// The version of this key that `reader` sees.
pub fn Table.find(self, key: Str, reader: Transaction, ledger: Ledger) -> Place? {
  claim if result is some(place) {
    @slot(place) is some(version) and version.key == key and version.is_visible(reader, ledger)
  }

  place = try @newest_where(key, version => version.is_creation_seen(reader, ledger))
  if @version_at(place).is_deletion_seen(reader, ledger) { none } else { place }
}

// Whether a transaction that `writer` can't see has written this key.
pub fn Table.has_conflict(self, key: Str, writer: Transaction, ledger: Ledger) -> Bool {
  // Without one, the row that the writer would replace hasn't been deleted by anyone else.
  claim if not result
      and @is_tracked(ledger)
      and (if writer.number is some(own) { ledger.running.has(own) })
      and @find(key, writer, ledger) returns some(place) {
    @slot(place) is some(version) and version.is_free_to_delete(ledger)
  }

  @newest_where(key, version => not version.is_rolled_back(ledger)) is some(place)
    and @version_at(place).conflicts_with(writer, ledger)
}

fn Table.newest_where(self, key: Str, is_wanted: fn(Version) -> Bool) -> Place? {
  places = try @key_index.get(key)
  places.last_where(place => is_wanted(@version_at(place)))
}

// Whether `reader` sees this key and value in some slot.
pub spec fn Table.shows(self, row: (Text, Text), reader: Transaction, ledger: Ledger) -> Bool {
  any page in @pages {
    any slot in page.slots { seen_row(slot, reader, ledger) == row }
  }
}

// The keys and values that `reader` sees, in the order of the keys.
pub fn Table.scan(self, reader: Transaction, ledger: Ledger) -> List<(Text, Text)> {
  proved require @is_tracked(ledger)
  claim every row: (Text, Text) { result.has(row) == @shows(row, reader, ledger) }
  claim result.is_sorted()

  var rows = List<(Text, Text)>()
  for page in @pages {
    for slot in page.slots {
      if slot is some(version) and version.is_visible(reader, ledger) {
        rows.push((version.key, version.value))
      }
    }
  }

  rows.sort()
  rows
}

// Adds a version on the first page that has room.
pub fn Table.insert(edit self, key: Str, value: Str, creator: Stamp, ledger: Ledger) {
  proved require @is_tracked(ledger) and ledger.holds(creator)
  claim @is_tracked(ledger)
  claim any place: Place {
    (old self).slot(place) is none
      and @slot(place) == Version { key, value, creator: :stamped(creator) }
      and @is_same_apart_from(place, old self)
  }

  page_index: Int = @pages_with_room.first() else @pages.size
  if page_index == @pages.size {
    _ = @pages_with_room.add(page_index)
    @pages.push(Page())
  }

  edit page = @pages[page_index]
  slot = page.free_slot(@page_rows) else panic("the page is listed as having room")
  page.insert(slot, key, value, creator, ledger)
  if page.free_slot(@page_rows) is none { _ = @pages_with_room.remove(page_index) }
  _ = @unsaved_pages.add(page_index)

  // Nobody can see a version that its own creator deleted, and the new one conflicts with the same
  // writers. Dropping it keeps a lookup to one version for each transaction.
  supersedes =
    @newest_where(key, _ => true) is some(last) and @version_at(last).is_undone_by(creator)
  edit places = @key_index.get_or_insert(key, [])
  if supersedes { _ = places.pop() }
  places.push(Place { page: page_index, slot })
}

pub fn Table.mark_deleted(edit self, place: Place, deleter: Stamp, ledger: Ledger) {
  proved require @is_tracked(ledger) and ledger.holds(deleter)
  claim @is_tracked(ledger)
  claim (old self).slot(place) is some(was) and @slot(place) == Version { ..was, deleter }
  claim @is_same_apart_from(place, old self)

  @pages[place.page].mark_deleted(place.slot, deleter, ledger)
  _ = @unsaved_pages.add(place.page)
}

pub spec fn Table.is_frozen_form_of(self, was: Table, horizon: Stamp, ledger: Ledger) -> Bool {
  @name == was.name
    and @pages.size == was.pages.size
    and every at in 0..@pages.size { @pages[at].is_frozen_form_of(was.pages[at], horizon, ledger) }
}

// How many of the versions in `was` have met this fate.
pub spec fn count_since(now: [Page], was: [Page], fate: Fate) -> Int {
  range_list(0, was.size).sum(at => count_on(at, now, was, fate))
}

spec fn count_on(page_index: Int, now: [Page], was: [Page], fate: Fate) -> Int {
  page = now.get(page_index) else return 0
  before = was.get(page_index) else return 0
  page.count_since(before, fate)
}

// A page that changes for the first time adds its own count to the table's.
proof fn counts_add_up(page_index: Int, now: [Page], last: [Page], was: [Page], fate: Fate) {
  require 0 <= page_index < was.size, now.size == was.size, last.size == was.size
  require last[page_index] == was[page_index]
  require every at in 0..was.size { at == page_index or now[at] == last[at] }

  claim count_since(now, was, fate)
    == count_since(last, was, fate) + now[page_index].count_since(last[page_index], fate)

  sum_differs_at(
    range_list(0, was.size),
    page_index,
    at => count_on(at, now, was, fate),
    at => count_on(at, last, was, fate),
  )
}

pub fn Table.freeze(edit self, page_indexes: [Int], horizon: Stamp, ledger: Ledger) -> Sweep {
  proved require @is_tracked(ledger) and ledger.spans(horizon)
  claim @is_tracked(ledger)
  claim @is_frozen_form_of(old self, horizon, ledger)
  claim every at, page in @pages {
    if page_indexes.has(at) {
      page.is_clear_before(horizon, ledger)
    } else {
      page == (old @pages)[at]
    }
  }

  claim result.frozen_count == count_since(@pages, old @pages, :frozen)
  claim result.removed_keys.size == count_since(@pages, old @pages, :removed)

  var sweep = Sweep {}
  for page_index in page_indexes {
    invariant @pages.size == old @pages.size and every at, page in @pages {
      page == (old @pages)[at] or page.is_clear_before(horizon, ledger)
    }

    invariant sweep.frozen_count == count_since(@pages, old @pages, :frozen)
    invariant sweep.removed_keys.size == count_since(@pages, old @pages, :removed)
    invariant every key, places in @key_index {
      every place in places {
        is_indexed(key, place, @pages)
          or (is_emptied(place, @pages) and sweep.removed_keys.has(key))
      }
    }

    spec last = @pages
    spec swept = sweep
    @pages[page_index].freeze(horizon, ledger, edit sweep)
    prove every fate: Fate { last[page_index].count_since(last[page_index], fate) == 0 }
    prove if last[page_index] != (old @pages)[page_index] {
      @pages == last
        and sweep.frozen_count == swept.frozen_count
        and sweep.removed_keys.size == swept.removed_keys.size
    }

    prove if last[page_index] == (old @pages)[page_index] {
      sweep.frozen_count == count_since(@pages, old @pages, :frozen)
        and sweep.removed_keys.size == count_since(@pages, old @pages, :removed)
    } by {
      counts_add_up(page_index, @pages, last, old @pages, :frozen)
      counts_add_up(page_index, @pages, last, old @pages, :removed)
    }

    _ = @unsaved_pages.add(page_index)
    if @pages[page_index].free_slot(@page_rows) is not none { _ = @pages_with_room.add(page_index) }
  }

  // Once for each key, since a busy key may have lost thousands of versions.
  keys = Set.of(sweep.removed_keys)
  for key in keys {
    invariant every indexed, places in @key_index {
      every place in places {
        is_indexed(indexed, place, @pages) or (is_emptied(place, @pages) and _rest.has(indexed))
      }
    }

    edit places = @key_index.get(key) else continue
    places.retain(place => @pages[place.page].slots[place.slot] is not none)
    if places.is_empty() { _ = @key_index.swap_remove(key) }
  }

  sweep
}
