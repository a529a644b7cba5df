// Decides when to freeze, and which pages. It looks only at each page's oldest stamp.
//
// Nothing here can lose a row, since the engine is safe with any choice of pages. What's at stake
// is whether writers run out of numbers, and how many pages are rewritten.
import ./engine { Engine, PageId }
import ./ledger { Ledger }
import ./page { Page }
import ./ring { Stamp }
import ./transaction { Transaction }

// Every page that freezing can do something for, the one with the oldest stamp first.
pub fn freezable_pages(engine: Engine) -> List<PageId> {
  claim engine.is_freed_by(engine.horizon(), result)
  claim engine.has_each_before(engine.horizon(), result)

  pages_before(engine.horizon(), engine)
}

// The freezable pages on which this transaction created or deleted a version. Its stamps mark them,
// since nothing takes a stamp off while its transaction is running.
pub fn pages_written_by(writer: Stamp, engine: Engine) -> List<PageId> {
  claim engine.is_worth_freezing(result)
  claim every table_number, table in engine.tables {
    every number, page in table.pages {
      if result.has(PageId { table: table_number, page: number }) {
        page.has_stamp(writer)
      } else {
        not page.has_stamp(writer) or not engine.sessions.is_empty()
      }
    }
  }

  freezable_pages(engine).filter(id => engine.tables[id.table].pages[id.page].has_stamp(writer))
}

// The pages to freeze before a write, or none if it isn't time to. An empty list means that
// trimming alone will free some numbers.
//
// It's time once a quarter of the ring is in use. Pages whose stamps are all within the last eighth
// are left alone, since they're likely to be written again soon. It's put off while a session keeps
// it from freeing enough.
//
// The caller keeps `holders` from one write to the next, for `is_held_back`.
pub fn due_pages(engine: Engine, edit holders: List<Text>) -> List<PageId>? {
  // A freeze that's due frees a number. One is always due before they run out, unless it couldn't.
  claim if result is some(pages) {
    any cutoff: Stamp {
      cutoff != engine.ledger.oldest and engine.is_freed_by(cutoff, pages)
    }
  }

  claim if result is none { engine.ledger.headroom() > 0 or engine.is_blocked() }

  // While writers can go on without it, a freeze is worth its saves: it frees about an eighth of
  // the ring, or more.
  claim if result is some(pages) and engine.ledger.headroom() > 0 {
    any cutoff: Stamp {
      engine.ledger.position(cutoff) >= engine.ledger.ring.size() / 8 - 1
        and engine.is_freed_by(cutoff, pages)
    }
  }

  ledger = engine.ledger
  in_use = ledger.committed.size
  if in_use < ledger.ring.size() / 4 or is_held_back(engine, edit holders) { return none }

  first_young = ledger.ring.advance(ledger.oldest, in_use - ledger.ring.size() / 8)
  cutoff = ledger.ring.older(engine.horizon(), first_young)
  pages_before(cutoff, engine)
}

// Whether an open session holds automatic freezing back. `holders` names those that did at the last
// search, so that the sessions are searched again only once all of those are out of the way.
fn is_held_back(engine: Engine, edit holders: List<Text>) -> Bool {
  // The answer is right whatever `holders` had in it.
  claim result == any _, open in engine.sessions { holds_back(open, engine.ledger) }

  while holders.last() is some(name) {
    if engine.sessions.get(name) is some(open) and holds_back(open, engine.ledger) { return true }
    _ = holders.pop()
  }

  holders = engine.sessions.filter_map((name, open) => {
    if holds_back(open, engine.ledger) { some(copy name) } else { none }
  })

  not holders.is_empty()
}

fn holds_back(transaction: Transaction, ledger: Ledger) -> Bool {
  ledger.position(transaction.floor) < least_gain(ledger)
}

// The fewest numbers that an automatic freeze has to free. Sessions that overlap let go of them one
// at a time, and each freeze costs two saves, so it waits for a batch until there's no headroom.
fn least_gain(ledger: Ledger) -> Int {
  if ledger.headroom() > 0 { ledger.ring.capacity() / 4 } else { 1 }
}

fn pages_before(cutoff: Stamp, engine: Engine) -> List<PageId> {
  proved require engine.ledger.spans(cutoff)
  claim engine.has_only_these_before(cutoff, result)
  claim engine.has_each_before(cutoff, result)

  var chosen = List<(Int, PageId)>()
  for table_number, table in engine.tables {
    for number, page in table.pages {
      invariant chosen.all_distinct(entry => entry.1)
      invariant every entry in chosen {
        engine.has_page_before(cutoff, entry.1)
          and (entry.1.table < table_number
            or (entry.1.table == table_number and entry.1.page < number))
      }

      invariant every at in 0..table_number {
        covers(chosen, at, engine.tables[at].pages, cutoff, engine.ledger)
      }

      // The earlier tables are covered, and so is this one as far as this page.
      invariant covers(chosen, table_number, table.pages[..number], cutoff, engine.ledger)

      if page.oldest is some(stamp) and engine.ledger.ring.precedes(stamp, cutoff) {
        chosen.push((engine.ledger.position(stamp), PageId { table: table_number, page: number }))
      }
    }
  }

  chosen.sort_by(((position, _)) => position)
  chosen.map(((_, id)) => id)
}

// Whether each of a table's pages that has a stamp from before the cutoff has been chosen.
spec fn covers(
  chosen: [(Int, PageId)],
  table_number: Int,
  pages: [Page],
  cutoff: Stamp,
  ledger: Ledger,
) -> Bool {
  every number, page in pages {
    page.is_clear_before(cutoff, ledger)
      or any entry in chosen { entry.1.table == table_number and entry.1.page == number }
  }
}

// The open sessions that all have to end before the horizon can move, in order of name. There are
// none if it's up to date.
pub fn blockers(engine: Engine) -> List<Text> {
  claim every name: Text { result.has(name) == engine.is_in_the_way(name) }

  // Freezing is never held back with nobody to blame, and it's not held there by anyone else.
  claim result.is_empty() == (engine.horizon() == engine.ledger.next())
  claim every name, transaction in engine.sessions {
    result.is_empty() or result.has(name) == (transaction.floor == engine.horizon())
  }

  horizon = engine.horizon()
  if horizon == engine.ledger.next() { return [] }

  var names = engine.sessions.filter_map((name, transaction) => {
    if transaction.floor == horizon { some(copy name) } else { none }
  })

  names.sort()
  names
}
