// Decides when to freeze and which pages, and says which sessions hold freezing back.
//
// Automatic freezing is due once `in_use_when_due` numbers are in use. It takes the pages with a
// stamp from before the horizon, unless that's one of the newest `young_count` numbers. It's
// *postponed* while an open session would keep it from freeing `least_gain` numbers.
//
// A session *holds freezing back*, and is a *blocker*, if the horizon can't move until it's over.
// That's a matter for the reports, and doesn't depend on whether it postpones anything.
//
// Nothing here can lose a row, since the engine is safe with any choice of pages. What's at stake
// is whether writers run out of numbers, and how many pages are rewritten.
import ./engine { Engine, PageId }
import ./ledger { Ledger }
import ./page { Page }
import ./ring { Ring, Stamp }
import ./transaction { Transaction }

// A quarter of the ring, which is when about half of the headroom is left.
fn in_use_when_due(ring: Ring) -> Int { ring.size() / 4 }

// An eighth of the ring. A page with only such young stamps is likely to be written again soon.
fn young_count(ring: Ring) -> Int { ring.size() / 8 }

// One less than an eighth of the ring. Sessions that overlap let go of numbers one at a time, and
// each freeze costs two saves, so it waits for that many. With no headroom left, one is enough.
fn least_gain(ledger: Ledger) -> Int {
  if ledger.headroom() > 0 { ledger.ring.size() / 8 - 1 } else { 1 }
}

pub type Planner {
  // The sessions that postponed freezing at the last search, so that each write needn't go through
  // every session. They're searched again only once none of these still does.
  postponers: List<Text> = [],
}

pub fn Planner.new() -> Planner { Planner {} }

// The pages to freeze before a write, or none if it isn't time to. An empty list means that
// trimming alone will free some numbers.
pub fn Planner.due_pages(edit self, engine: Engine) -> List<PageId>? {
  // A freeze that's due frees a number. One is always due before they run out, unless it couldn't.
  claim if result is some(pages) {
    any cutoff: Stamp {
      cutoff != engine.ledger.oldest and engine.is_freed_by(cutoff, pages)
    }
  }

  claim if result is none {
    engine.ledger.headroom() > 0 or engine.session_needs_oldest_outcome()
  }

  // While writers can go on without it, a freeze is worth its saves: it frees an eighth of the ring
  // less one, or more.
  claim if result is some(pages) and engine.ledger.headroom() > 0 {
    any cutoff: Stamp {
      engine.ledger.position(cutoff) >= engine.ledger.ring.size() / 8 - 1
        and engine.is_freed_by(cutoff, pages)
    }
  }

  ledger = engine.ledger
  in_use = ledger.committed.size
  if in_use < in_use_when_due(ledger.ring) or @is_postponed(engine) { return none }

  first_young = ledger.ring.advance(ledger.oldest, in_use - young_count(ledger.ring))
  cutoff = ledger.ring.older(engine.horizon(), first_young)
  pages_before(cutoff, engine)
}

fn Planner.is_postponed(edit self, engine: Engine) -> Bool {
  // The answer is right whatever `postponers` had in it.
  claim result == any _, open in engine.sessions { postpones(open, engine.ledger) }

  while @postponers.last() is some(name) {
    if engine.sessions.get(name) is some(open) and postpones(open, engine.ledger) { return true }
    _ = @postponers.pop()
  }

  @postponers = engine.sessions.filter_map((name, open) => {
    if postpones(open, engine.ledger) { some(copy name) } else { none }
  })

  not @postponers.is_empty()
}

fn postpones(transaction: Transaction, ledger: Ledger) -> Bool {
  ledger.position(transaction.floor) < least_gain(ledger)
}

// Every page that freezing can do something for, the one with the oldest stamp first.
pub fn freezable_pages(engine: Engine) -> List<PageId> {
  claim engine.is_freed_by(engine.horizon(), result)
  claim engine.has_each_before(engine.horizon(), result)

  pages_before(engine.horizon(), engine)
}

// The freezable pages on which this transaction created or deleted a version. Its stamps mark them,
// since nothing takes a stamp off while its transaction is running.
pub fn pages_written_by(writer: Stamp, engine: Engine) -> List<PageId> {
  claim engine.is_worth_freezing(result)
  claim every table_index, table in engine.tables {
    every page_index, page in table.pages {
      if result.has(PageId { table: table_index, page: page_index }) {
        page.has_stamp(writer)
      } else {
        not page.has_stamp(writer) or not engine.sessions.is_empty()
      }
    }
  }

  freezable_pages(engine).filter(id => engine.tables[id.table].pages[id.page].has_stamp(writer))
}

fn pages_before(cutoff: Stamp, engine: Engine) -> List<PageId> {
  proved require engine.ledger.spans(cutoff)
  claim engine.has_only_these_before(cutoff, result)
  claim engine.has_each_before(cutoff, result)

  var chosen = List<(Int, PageId)>()
  for table_index, table in engine.tables {
    for page_index, page in table.pages {
      invariant chosen.all_distinct(entry => entry.1)
      invariant every entry in chosen {
        engine.has_page_before(cutoff, entry.1)
          and (entry.1.table < table_index
            or (entry.1.table == table_index and entry.1.page < page_index))
      }

      invariant every at in 0..table_index {
        covers(chosen, at, engine.tables[at].pages, cutoff, engine.ledger)
      }

      // The earlier tables are covered, and so is this one as far as this page.
      invariant covers(chosen, table_index, table.pages[..page_index], cutoff, engine.ledger)

      if page.oldest is some(stamp) and engine.ledger.ring.precedes(stamp, cutoff) {
        chosen.push(
          (engine.ledger.position(stamp), PageId { table: table_index, page: page_index })
        )
      }
    }
  }

  chosen.sort_by(((position, _)) => position)
  chosen.map(((_, id)) => id)
}

// Whether each of a table's pages that has a stamp from before the cutoff has been chosen.
spec fn covers(
  chosen: [(Int, PageId)],
  table_index: Int,
  pages: [Page],
  cutoff: Stamp,
  ledger: Ledger,
) -> Bool {
  every page_index, page in pages {
    page.is_clear_before(cutoff, ledger)
      or any entry in chosen { entry.1.table == table_index and entry.1.page == page_index }
  }
}

// The open sessions that all have to end before the horizon can move, in order of name. There are
// none if it's up to date.
pub fn blockers(engine: Engine) -> List<Text> {
  claim every name: Text { result.has(name) == engine.is_blocker(name) }

  // Freezing is never held back with nobody to blame, and it's not held there by anyone else.
  claim result.is_empty() == (engine.horizon() == engine.ledger.next())
  claim every name, transaction in engine.sessions {
    result.is_empty() or result.has(name) == (transaction.floor == engine.horizon())
  }

  horizon = engine.horizon()
  if horizon == engine.ledger.next() { return [] }

  var names = engine.sessions.filter_map((name, transaction) => {
    if transaction.floor == horizon { some(copy name) } else { none }
  })

  names.sort()
  names
}
