// The database in memory: its tables, its ledger and its open sessions. It uses no files.
//
// A call that's refused changes nothing. A *number* is always a transaction's, while a table or a
// page has an *index* in its list.
import ./ages { Ages }
import ./ledger { Ledger }
import ./page { Page }
import ./ring { Ring, Stamp }
import ./tables { PageRows, Place, Table, count_since }
import ./transaction { Transaction }
import ./version {
  Fate, Version, committed_row, freezing_is_unseen, is_frozen_form, seen_row, trimming_is_unseen,
  trimming_keeps_commits,
}

pub type Refusal =
  | no_such_table
  | table_exists
  | not_open
  | already_open
  | conflict
  | out_of_numbers
  | protected
  | bad_age

pub data PageId { table: Int, page: Int }

// What a freeze reports: the pages that it changed, the versions that it froze and removed, and the
// outcomes that it trimmed.
pub data FreezeCounts { pages: Int = 0, frozen: Int = 0, removed: Int = 0, trimmed: Int = 0 }

pub type Engine {
  pub readonly ledger: Ledger,
  pub readonly page_rows: PageRows,
  pub readonly tables: List<Table> = [],
  pub readonly sessions: Map<Text, Transaction> = Map(),
  pub readonly ages: Ages = Ages {},
  sessions_begun: Int = 0,
  // Whether no number has been given out or finished, and no age set, since the last check. That
  // saves going through every session after every read.
  pub readonly is_checked: Bool = true,
}
  // Every stamp on every page, and every number that an open session compares stamps with, is still
  // in the ledger. So none has been given out twice, and none seems to come from the future.
  claim every table in @tables { table.is_tracked(@ledger) }
  claim every _, transaction in @sessions { transaction.is_known(@ledger) }

  // Each writer has a running number of its own, which no other snapshot will ever see.
  claim every _, transaction in @sessions { transaction.leaves_out_running(@ledger) }
  claim every _, transaction in @sessions {
    if transaction.number is some(stamp) { @ledger.running.has(stamp) }
  }
  claim every name, transaction in @sessions {
    every other_name, other in @sessions {
      if name != other_name and transaction.number is some(stamp) { other.number != stamp }
    }
  }

  // A session needs outcomes from the oldest writer that it lists, which hasn't been rolled back.
  claim every _, transaction in @sessions { transaction.running_descends_to_floor(@ledger.ring) }
  claim every _, transaction in @sessions { transaction.needs_its_floor(@ledger) }

  // A protected session never writes.
  claim every _, transaction in @sessions {
    if transaction.is_protected { transaction.number is none }
  }

  // The check of ages is skipped only when it would do nothing.
  claim @ages.fits(@ledger.ring)
  claim if @is_checked { @has_none_due() }
  claim every _, transaction in @sessions { transaction.serial < @sessions_begun }

  // Nothing runs outside a session, so only a session can hold freezing back.
  claim every stamp in @ledger.running {
    any _, transaction in @sessions { transaction.number == stamp }
  }

  // A session goes on seeing the same rows, whoever gets a number, commits or rolls back, and only
  // a commit changes which rows are committed.
  claim every method except [write] {
    every name, _ in old @sessions {
      if @sessions.has(name) { @looks_the_same_to(name, old self) }
    }
  }
  claim every method except [finish] { @has_same_commits(old self) }

  // Nothing but a commit or a rollback ends a session, or changes what it needs.
  claim every method except [finish] {
    every name, _ in old @sessions { @sessions.has(name) }
  }
  claim every method except [finish] {
    every name, was in old @sessions {
      @sessions.get(name) is some(now)
        and now.running == was.running
        and now.ceiling == was.ceiling
        and now.is_protected == was.is_protected
    }
  }

pub spec fn Engine.has_none_due(self) -> Bool {
  every _, transaction in @sessions { not @ages.is_due(transaction, @ledger) }
}

spec fn Engine.page(self, id: PageId) -> Page? { (try @tables.get(id.table)).pages.get(id.page) }

data SlotId { table: Int, place: Place }

spec fn Engine.slot(self, id: SlotId) -> Version? { (try @tables.get(id.table)).slot(id.place) }

// The key and value that an open session sees in a slot.
spec fn Engine.seen_at(self, id: SlotId, session: Str) -> (Text, Text)? {
  seen_row(@slot(id), try @sessions.get(session), @ledger)
}

spec fn Engine.committed_at(self, id: SlotId) -> (Text, Text)? { committed_row(@slot(id), @ledger) }

spec fn is_version_of(key: Str, slot: Version?) -> Bool {
  slot is some(version) and version.key == key
}

// All that a write may do to a slot: fill an empty one, or mark a version as deleted.
spec fn is_written_form(
  now: Version?,
  was: Version?,
  key: Str,
  writer: Stamp,
  ledger: Ledger,
) -> Bool {
  after = now else return false
  before = was else return after.key == key and after.is_new_from(writer)
  before.key == key
    and before.is_free_to_delete(ledger)
    and after == Version { ..before, deleter: writer }
}

pub spec fn Engine.looks_the_same_to(self, session: Str, was: Engine) -> Bool {
  every id: SlotId { @seen_at(id, session) == was.seen_at(id, session) }
}

pub spec fn Engine.has_same_commits(self, was: Engine) -> Bool {
  every id: SlotId { @committed_at(id) == was.committed_at(id) }
}

pub fn Engine.new(ring: Ring, page_rows: PageRows) -> Engine {
  Engine { ledger: Ledger(ring), page_rows }
}

pub fn Engine.restore(
  take ledger: Ledger,
  page_rows: PageRows,
  take tables: List<Table>,
  ages: Ages,
) -> Engine {
  proved require every table in tables { table.is_tracked(ledger) }
  proved require ledger.running.is_empty() and ages.fits(ledger.ring)
  claim result.ledger == old ledger and identical(result.tables, old tables)
  claim result.ages == ages and result.is_checked

  Engine { ledger, page_rows, tables, ages }
}

// Whether it's `was`, apart from which pages are marked as unsaved.
pub spec fn Engine.differs_only_in_marks(self, was: Engine) -> Bool {
  @ledger == was.ledger
    and identical(@sessions, was.sessions)
    and @ages == was.ages
    and @is_checked == was.is_checked
    and @tables.size == was.tables.size
    and every at, table in @tables {
      table.name == was.tables[at].name and table.pages == was.tables[at].pages
    }
}

pub fn Engine.mark_saved(edit self, pages: [PageId]) {
  claim @differs_only_in_marks(old self)

  for id in pages { @tables[id.table].mark_saved(id.page) }
}

pub fn Engine.create_table(edit self, name: Str) {
  if @tables.any(table => table.name == name) { fail Refusal.table_exists }
  @tables.push(Table(name, @page_rows))
}

pub fn Engine.set_ages(edit self, ages: Ages) {
  claim succeeds == ages.fits(@ledger.ring)
  claim @ages == if succeeds { ages } else { old @ages }

  if not ages.fits(@ledger.ring) { fail Refusal.bad_age }
  @ages = ages
  @is_checked = false
}

pub fn Engine.table_index(self, name: Str) -> Int {
  claim succeeds == @tables.any(table => table.name == name)
  claim if succeeds { @tables[result].name == name }

  @tables.find_where(table => table.name == name) else fail Refusal.no_such_table
}

fn Engine.transaction(self, session: Str) -> read Transaction {
  @sessions.get(session) else fail Refusal.not_open
}

pub fn Engine.mark_warned(edit self, session: Str) { @sessions[session].was_warned = true }

// The sessions that are due to be ended or warned, in the order that they began. The list stops at
// the first writer that's to be ended, since that may change the ages of those that began later.
pub fn Engine.due_sessions(self) -> List<Text> {
  claim result.is_empty() == @has_none_due()

  if @is_checked or @ages.are_off() { return [] }

  var last_turn = @sessions_begun
  for _, open in @sessions {
    invariant last_turn == @sessions_begun
      or any _, writer in @sessions { writer.serial == last_turn and @ages.ends(writer, @ledger) }

    if open.number is not none and @ages.ends(open, @ledger) {
      last_turn = min(last_turn, open.serial)
    }
  }

  var names = @sessions.filter_map((name, open) => {
    if open.serial <= last_turn and @ages.is_due(open, @ledger) { some(copy name) } else { none }
  })

  names.sort_by_int(name => @sessions[name].serial)
  names
}

pub fn Engine.mark_checked(edit self) {
  proved require @has_none_due()

  @is_checked = true
}

pub fn Engine.begin(edit self, session: Str, is_protected: Bool = false) {
  claim fails == (old @sessions).has(session)
  claim if succeeds {
    @sessions.has(session) and every id: SlotId { @seen_at(id, session) == @committed_at(id) }
  }

  claim if succeeds {
    @sessions[session].is_protected == is_protected
      and @sessions[session].ceiling == @ledger.next()
      and every stamp: Stamp {
        @sessions[session].running.has(stamp) == @ledger.running.has(stamp)
      }
  }

  if @sessions.has(session) { fail Refusal.already_open }
  @sessions[session] = Transaction.begin(@ledger, is_protected, @sessions_begun)
  @sessions_begun += 1
}

// Commits or rolls back the session's transaction, and returns its number if it wrote anything.
pub fn Engine.finish(edit self, session: Str, commits: Bool) -> Stamp? {
  claim succeeds == (old @sessions).has(session)
  claim every name: Text {
    @sessions.has(name) == (name != session and (old @sessions).has(name))
  }

  claim if fails or not commits { @has_same_commits(old self) }
  claim if succeeds { result == (old @sessions)[session].number }
  claim if succeeds and result is none { @has_same_commits(old self) }

  // The other sessions stop needing the numbers that have been rolled back, and no others.
  claim every name, other in @sessions { other.is_raised_form_of((old @sessions)[name], @ledger) }

  claim @ages == old @ages
  claim if fails or result is none {
    @ledger == old @ledger
      and @is_checked == old @is_checked
      and every name, other in old @sessions { name == session or @sessions.get(name) == other }
  }

  // A commit adds the versions that the session created, takes away those that it deleted, and
  // leaves the rest.
  claim if succeeds and commits and result is some(stamp) {
    every id: SlotId {
      @slot(id) == (old self).slot(id)
        and if @slot(id) is some(version) {
          (if version.is_new_from(stamp) { @committed_at(id) == (version.key, version.value) })
            and (if version.deleter == stamp { @committed_at(id) is none })
            and (version.has_stamp(stamp) or @committed_at(id) == (old self).committed_at(id))
        }
    }
  }

  transaction = @sessions.swap_remove(session) else fail Refusal.not_open
  stamp = try transaction.number
  @ledger.finish(stamp, commits)
  @is_checked = false
  if not commits { raise_floors(edit @sessions, stamp, @ledger) }

  // The other writers keep their numbers, so whatever is still running has a session.
  prove every name, was in old @sessions {
    name == session or (@sessions.get(name) is some(now) and now.number == was.number)
  }

  prove every other in @ledger.running { other != stamp and (old @ledger).running.has(other) }
  stamp
}

// The engine as a plain commit of this session would leave it. Only claims use this.
pub fn Engine.after_commit(self, session: Str) -> Engine {
  var engine = self
  _ = engine.finish(session, true)
  engine
}

// Lets each session whose floor has just been rolled back move on from it.
fn raise_floors(edit sessions: Map<Text, Transaction>, rolled_back: Stamp, ledger: Ledger) {
  proved require every _, open in sessions {
    open.is_sound(ledger) and (open.floor == rolled_back or open.needs_its_floor(ledger))
  }

  claim every name: Text { sessions.has(name) == (old sessions).has(name) }
  claim every name, open in sessions {
    open.is_sound(ledger)
      and open.needs_its_floor(ledger)
      and open.is_raised_form_of((old sessions)[name], ledger)
  }

  first_unfinished = ledger.first_unfinished()
  for _, edit open in sessions {
    invariant every name: Text { sessions.has(name) == (old sessions).has(name) }
    invariant every name, other in sessions {
      if _rest.has(name) {
        other == (old sessions)[name]
      } else {
        other.is_sound(ledger)
          and other.needs_its_floor(ledger)
          and other.is_raised_form_of((old sessions)[name], ledger)
      }
    }

    if open.floor == rolled_back { open.raise_floor(first_unfinished, ledger) }
  }
}

// A read needs no headroom, and conflicts with nobody.
spec fn Engine.can_read(self, session: Str, table_name: Str) -> Bool {
  @sessions.has(session) and @tables.any(table => table.name == table_name)
}

pub fn Engine.get(self, session: Str, table_name: Str, key: Str) -> Text? {
  claim succeeds == @can_read(session, table_name)
  claim if succeeds and result is some(value) {
    @table_index(table_name) returns table_index and any place: Place {
      seen_row(@tables[table_index].slot(place), @sessions[session], @ledger) is some(row)
        and row.0 == key
        and row.1 == value
    }
  }

  reader = @transaction(session)
  table = @tables[@table_index(table_name)]
  table.version_at(try table.find(key, reader, @ledger)).value
}

pub fn Engine.scan(self, session: Str, table_name: Str) -> List<(Text, Text)> {
  claim succeeds == @can_read(session, table_name)
  claim if succeeds {
    @table_index(table_name) returns table_index and every row: (Text, Text) {
      result.has(row) == @tables[table_index].shows(row, @sessions[session], @ledger)
    }
  }

  reader = @transaction(session)
  @tables[@table_index(table_name)].scan(reader, @ledger)
}

// Sets the key's value, or deletes its row if `value` is none. Returns whether it had a row.
pub fn Engine.write(edit self, session: Str, table_name: Str, key: Str, value: Str?) -> Bool {
  claim if fails { identical(self, old self) }
  claim (fails :protected) == ((old @sessions).get(session) is some(open) and open.is_protected)
  claim if fails :out_of_numbers { @lacks_a_number_for(session) }

  // No other session can tell.
  claim every name, _ in old @sessions {
    @sessions.has(name) and (name == session or @looks_the_same_to(name, old self))
  }

  // Only versions of this key in this table are touched.
  claim every id: SlotId {
    @slot(id) == (old self).slot(id)
      or (@tables[id.table].name == table_name
        and is_version_of(key, @slot(id))
        and ((old self).slot(id) is none or is_version_of(key, (old self).slot(id))))
  }

  // The rest look to the writer as they did.
  claim every id: SlotId {
    if @slot(id) == (old self).slot(id) { @seen_at(id, session) == (old self).seen_at(id, session) }
  }

  // The writer stops seeing the row that it had, and sees the value that it put.
  claim if succeeds and result {
    @table_index(table_name) returns table_index and any place: Place {
      seen_row((old @tables)[table_index].slot(place), (old @sessions)[session], old @ledger)
          is some(row)
        and row.0 == key
        and seen_row(@tables[table_index].slot(place), @sessions[session], @ledger) is none
    }
  }

  claim if succeeds and value is some(text) {
    @table_index(table_name) returns table_index and any place: Place {
      seen_row(@tables[table_index].slot(place), @sessions[session], @ledger) is some(row)
        and row.0 == key
        and row.1 == text
    }
  }

  writer = @transaction(session)
  if writer.is_protected { fail Refusal.protected }
  table_index = @table_index(table_name)
  current = @tables[table_index].find(key, writer, @ledger)
  if current is none and value is none { return false }
  if @tables[table_index].has_conflict(key, writer, @ledger) { fail Refusal.conflict }

  stamp = @writer_number(session)
  spec numbered = self
  prove if current is some(place) {
    @tables[table_index].slot(place) is some(version)
      and version.key == key
      and version.is_free_to_delete(@ledger)
  }

  edit table = @tables[table_index]
  if current is some(place) { table.mark_deleted(place, stamp, @ledger) }
  if value is some(text) { table.insert(key, text, stamp, @ledger) }
  prove every id: SlotId {
    @slot(id) == numbered.slot(id)
      or (id.table == table_index
        and is_written_form(@slot(id), numbered.slot(id), key, stamp, @ledger))
  }

  prove every id: SlotId { @committed_at(id) == numbered.committed_at(id) }
  prove every name, reader in @sessions {
    if name != session {
      every id: SlotId {
        seen_row(@slot(id), reader, @ledger) == seen_row(numbered.slot(id), reader, @ledger)
      }
    }
  }

  current is not none
}

pub spec fn Engine.lacks_a_number_for(self, session: Str) -> Bool {
  @sessions.get(session) is some(transaction)
    and transaction.number is none
    and @ledger.headroom() == 0
}

// The session's transaction number, which it's given now if it has none yet.
pub fn Engine.writer_number(edit self, session: Str) -> Stamp {
  proved require if @sessions.get(session) is some(writer) { not writer.is_protected }
  claim if succeeds {
    @ledger.holds(result) and @sessions.has(session) and @sessions[session].number == result
  }

  claim if fails { identical(self, old self) }
  claim (fails :out_of_numbers) == (old self).lacks_a_number_for(session)

  edit transaction = @sessions.get(session) else fail Refusal.not_open
  if transaction.number is some(stamp) { return stamp }
  stamp = @ledger.assign() else fail Refusal.out_of_numbers
  transaction.number = stamp
  @is_checked = false
  stamp
}

// How far freezing may go: every transaction before this one has finished, and looks the same to
// all open snapshots.
pub fn Engine.horizon(self) -> Stamp {
  claim @is_safe_horizon(result)
  claim result == @ledger.next() or any _, transaction in @sessions { transaction.floor == result }

  var horizon = @ledger.first_unfinished()
  for _, transaction in @sessions {
    invariant horizon == @ledger.next()
      or any _, open in @sessions { @ledger.is_in_order(open.floor, horizon) }

    horizon = @ledger.ring.older(horizon, transaction.floor)
  }

  horizon
}

// Whether an open session needs the oldest outcome that's kept, so that no freeze can free a
// number.
pub spec fn Engine.session_needs_oldest_outcome(self) -> Bool {
  any _, transaction in @sessions { transaction.floor == @ledger.oldest }
}

// Whether this session holds freezing back: it's open, is behind the counter, and needs as old a
// number as any session does.
pub spec fn Engine.is_blocker(self, session: Str) -> Bool {
  @sessions.get(session) is some(blocker)
    and blocker.floor != @ledger.next()
    and every _, other in @sessions { @ledger.is_in_order(blocker.floor, other.floor) }
}

spec fn Engine.is_safe_horizon(self, horizon: Stamp) -> Bool {
  @ledger.spans(horizon)
    and (every stamp in @ledger.running { @ledger.is_in_order(horizon, stamp) })
    and every _, transaction in @sessions { @ledger.is_in_order(horizon, transaction.floor) }
}

// Whether trimming up to this number would free every outcome that nothing needs.
spec fn Engine.is_past_all_that_is_free(self, stamp: Stamp) -> Bool {
  every cutoff: Stamp {
    if @is_freed_by(cutoff, []) { @ledger.is_in_order(cutoff, stamp) }
  }
}

// The oldest number that a page or an open session still needs.
fn Engine.oldest_needed(self) -> Stamp {
  claim @is_safe_horizon(result)
  claim every table in @tables {
    every page in table.pages { page.is_clear_before(result, @ledger) }
  }

  claim @is_past_all_that_is_free(result)

  var oldest = @horizon()
  for table_index, table in @tables {
    invariant @is_safe_horizon(oldest) and @is_past_all_that_is_free(oldest)
    invariant every done in @tables[..table_index] {
      every page in done.pages { page.is_clear_before(oldest, @ledger) }
    }

    for page_index, page in table.pages {
      invariant @is_safe_horizon(oldest) and @is_past_all_that_is_free(oldest)
      invariant every done in @tables[..table_index] {
        every other in done.pages { other.is_clear_before(oldest, @ledger) }
      }

      invariant every done in table.pages[..page_index] { done.is_clear_before(oldest, @ledger) }

      if page.oldest is some(stamp) { oldest = @ledger.ring.older(oldest, stamp) }
    }
  }

  oldest
}

// Whether no session, and no page but these, needs an outcome from before `cutoff`.
pub spec fn Engine.is_freed_by(self, cutoff: Stamp, pages: [PageId]) -> Bool {
  @is_safe_horizon(cutoff) and @has_only_these_before(cutoff, pages)
}

pub spec fn Engine.has_only_these_before(self, cutoff: Stamp, pages: [PageId]) -> Bool {
  every table_index, table in @tables {
    every page_index, page in table.pages {
      page.is_clear_before(cutoff, @ledger)
        or pages.has(PageId { table: table_index, page: page_index })
    }
  }
}

// Whether only these pages differ from `was`, and they have no stamps left if no session is open.
pub spec fn Engine.has_frozen_just(self, pages: [PageId], was: Engine) -> Bool {
  @tables.size == was.tables.size and every table_index, table in @tables {
    table.pages.size == was.tables[table_index].pages.size
      and every page_index, page in table.pages {
        if pages.has(PageId { table: table_index, page: page_index }) {
          page.oldest is none or not was.sessions.is_empty()
        } else {
          page == was.tables[table_index].pages[page_index]
        }
      }
  }
}

// Whether these are all different pages, and each has a stamp from before `cutoff`.
pub spec fn Engine.has_each_before(self, cutoff: Stamp, pages: [PageId]) -> Bool {
  pages.all_distinct(id => id) and every id in pages { @has_page_before(cutoff, id) }
}

pub spec fn Engine.has_page_before(self, cutoff: Stamp, id: PageId) -> Bool {
  @page(id) is some(page) and not page.is_clear_before(cutoff, @ledger)
}

// Whether a freeze would find something to do on each of these pages.
pub spec fn Engine.is_worth_freezing(self, pages: [PageId]) -> Bool {
  any cutoff: Stamp { @is_safe_horizon(cutoff) and @has_each_before(cutoff, pages) }
}

// Whether this lists each page that differs from `was` once, and no other.
pub spec fn Engine.differs_in_just(self, pages: [PageId], was: Engine) -> Bool {
  pages.all_distinct(id => id) and every id: PageId { pages.has(id) == (@page(id) != was.page(id)) }
}

// Whether `done` counts the versions and the outcomes that have changed since `was`.
pub spec fn Engine.is_counted_by(self, done: FreezeCounts, was: Engine) -> Bool {
  done.frozen == count_in_first(was.tables.size, @tables, was.tables, :frozen)
    and done.removed == count_in_first(was.tables.size, @tables, was.tables, :removed)
    and done.trimmed == was.ledger.committed.size - @ledger.committed.size
}

// How many of the versions in the first tables of `was` have met this fate.
spec fn count_in_first(table_count: Int, now: [Table], was: [Table], fate: Fate) -> Int {
  range_list(0, table_count).sum(at => count_in(at, now, was, fate))
}

spec fn count_in(table_index: Int, now: [Table], was: [Table], fate: Fate) -> Int {
  table = now.get(table_index) else return 0
  before = was.get(table_index) else return 0
  count_since(table.pages, before.pages, fate)
}

// Freezes these pages up to the horizon, and then trims the outcomes that nothing needs any more.
// Any choice of pages is safe. A poor one just frees fewer numbers.
pub fn Engine.freeze(edit self, pages: [PageId]) -> FreezeCounts {
  // A row is frozen only when every open snapshot sees its creation.
  claim every id: SlotId {
    if (old self).slot(id) is some(was)
        and was.creator is :stamped(creator)
        and @slot(id) is some(now)
        and now.creator is :frozen {
      (old @ledger).is_committed(creator)
        and every _, reader in @sessions { reader.sees(creator, old @ledger) }
    }
  }

  claim @ages == old @ages and @is_checked == old @is_checked
  claim @has_frozen_just(pages, old self)
  claim @is_counted_by(result, old self) and result.pages == pages.size
  claim if (old self).is_worth_freezing(pages) { @differs_in_just(pages, old self) }

  // No open session can tell that it happened.
  claim identical(@sessions, old @sessions)
  claim every id: SlotId {
    every _, reader in @sessions {
      seen_row(@slot(id), reader, @ledger) == seen_row((old self).slot(id), reader, old @ledger)
    }
  }

  // No committed row goes, and no other row comes. That holds for each slot by itself, and with the
  // outcomes from before the trim too, which are what a kill would leave with it.
  claim every id: SlotId {
    committed_row(@slot(id), @ledger) == committed_row((old self).slot(id), old @ledger)
      and committed_row(@slot(id), old @ledger) == committed_row((old self).slot(id), old @ledger)
  }

  // It frees every number that only these pages needed, and says how many that was.
  claim @ledger.headroom() == (old @ledger).headroom() + result.trimmed and result.trimmed >= 0
  claim every cutoff: Stamp {
    if (old self).is_freed_by(cutoff, pages) { result.trimmed >= (old @ledger).position(cutoff) }
  }

  horizon = @horizon()
  var done = FreezeCounts { pages: pages.size }
  for table_index, edit table in @tables {
    invariant done.frozen == count_in_first(table_index, @tables, old @tables, :frozen)
    invariant done.removed == count_in_first(table_index, @tables, old @tables, :removed)

    sweep =
      table.freeze(pages.filter(id => id.table == table_index).map(id => id.page), horizon, @ledger)
    done.frozen += sweep.frozen_count
    done.removed += sweep.removed_keys.size
  }

  prove every table_index, table in @tables {
    every page_index, page in table.pages {
      if pages.has(PageId { table: table_index, page: page_index }) {
        page.is_clear_before(horizon, @ledger)
      } else {
        page == (old @tables)[table_index].pages[page_index]
      }
    }
  }

  prove every cutoff: Stamp {
    if (old self).is_freed_by(cutoff, pages) {
      @ledger.is_in_order(cutoff, horizon) and @is_freed_by(cutoff, [])
    }
  }

  first_kept = @oldest_needed()
  done.trimmed = @ledger.position(first_kept)

  // The proof takes the pages' change and the trim one at a time.
  prove every id: SlotId {
    is_frozen_form(@slot(id), (old self).slot(id), horizon, @ledger)
  }

  prove every id: SlotId {
    committed_row(@slot(id), @ledger) == (old self).committed_at(id)
  }

  @ledger.trim(first_kept)

  prove every id: SlotId {
    if @slot(id) is some(version) { version.is_known(@ledger) }
  }

  prove every id: SlotId { @committed_at(id) == committed_row(@slot(id), old @ledger) } by {
    trimming_keeps_commits(@slot(id), @ledger, old @ledger)
  }

  prove every id: SlotId {
    every _, reader in @sessions {
      seen_row(@slot(id), reader, @ledger) == seen_row((old self).slot(id), reader, old @ledger)
    }
  } by {
    freezing_is_unseen(@slot(id), (old self).slot(id), horizon, reader, old @ledger)
    trimming_is_unseen(@slot(id), reader, @ledger, old @ledger)
  }

  done
}
