// An engine, kept in a folder:
//
//     catalog     the settings, and each table's name and number of pages
//     outcomes    the oldest number in use, and whether each from there on has committed
//     pages/T.P   page P of table T
//
// Each file is replaced whole or not at all. There's no log, because the order of the writes in
// `Database.save` is enough: pages, then the catalog, then the outcomes. Whichever pages a kill
// lets through, the outcomes on disk still give the same rows: new stamps count as rolled back, and
// freezing changes nothing that a reader sees. Replacing the outcomes then commits, and trims, in
// one step.
//
// A *lasting change* is one that a restart has to keep: a commit, a new table, new ages or a trim.
// A save may leave a changed page out if no lasting change depends on it. The page's old file then
// gives the same committed rows, so a kill loses only writes that it would have rolled back anyway.
import bytes { Anywhere, Bytes }
import file_changes
import io
import ./engine { Engine, FreezeCounts, PageId }
import ./formats { Catalog, CatalogEntry, Outcomes, SavedPage }
import ./ledger { Ledger }
import ./page { Page }
import ./ring { Bits, Ring, Stamp }
import ./tables { PageRows, Table }

pub type Problem =
  | already_exists
  | no_database
  | in_use
  | damaged(file: Text)
  | mixed_pages(table: Text)

// How much a save has to make durable, besides where the counter stands. A reply waits only for the
// lasting changes, or a large transaction would save its pages over and over before it committed.
pub type SaveScope = lasting_changes | everything

pub unique type Database {
  pub engine: Engine,
  folder: io.Folder,
  lock: io.Lock,
  // What those two files hold now, so that they aren't rewritten for nothing.
  catalog: Catalog,
  outcomes: Outcomes,
}

// The catalog comes last, so there's no database until all of it is there.
pub fn create(path: Path, bits: Bits, page_rows: PageRows) {
  io.make_folders(path)
  folder = io.Folder.open_to_edit(path)
  _lock = lock(folder)

  if has_database(folder) {
    folder.sync()  // The run that made it may have failed before it was durable.
    fail Problem.already_exists
  }

  folder.make_folders("pages")
  folder.save("outcomes", first_outcomes())
  folder.save("catalog", formats.encode("catalog", Catalog { bits, page_rows, tables: [] }))
}

fn first_outcomes() -> List<u8> { formats.encode("outcomes", Outcomes {}) }

// Whether any file of a database is there, apart from the one that a killed `create` leaves.
fn has_database(folder: io.Folder) -> Bool {
  folder.exists("catalog")
    or (folder.exists("outcomes") and folder.read("outcomes") != first_outcomes())
    or (folder.exists("pages") and folder.list_names("pages").any(is_page_name))
}

// Reads the whole database, and keeps other runs out until it's dropped.
pub fn open(path: Path) -> Database {
  claim if succeeds {
    result.engine.sessions.is_empty() and result.engine.is_checked
  }

  folder = io.Folder.open_to_edit(path) catch io.Error { reason: :missing, .. } {
    fail Problem.no_database
  }

  held = lock(folder)
  if not has_database(folder) { fail Problem.no_database }

  // A killed run may have replaced a file without syncing its name. If we built on that, a power
  // cut could bring back an unfrozen page after its outcomes had been trimmed.
  folder.sync("pages")
  folder.sync()
  _ = file_changes.remove_temps("{path}/pages")

  catalog = read_file<Catalog>(folder, "catalog")
  outcomes = read_file<Outcomes>(folder, "outcomes")
  engine = read_engine(folder, catalog, outcomes)
  Database { engine, folder, lock: held, catalog, outcomes }
}

// It waits a little, since a run that was just killed keeps its lock until it's quite gone.
fn lock(folder: io.Folder) -> io.Lock {
  folder.lock(wait: 5s) catch io.Error { reason: :busy, .. } { fail Problem.in_use }
}

fn page_name(table: Int, page: Int) -> Text { "{table}.{page}" }

fn is_page_name(name: Str) -> Bool {
  (table, some(page)) = name.cut('.') else return false
  table.parse_digits(10) is not none and page.parse_digits(10) is not none
}

fn read_file<T: Bytes<Anywhere> + Owned>(folder: io.Folder, name: Str) -> T {
  formats.decode<T>(name, folder.read(name)) else fail Problem.damaged(name)
}

// Pages beyond the catalog's count are from a run that was killed before it committed them. They're
// ignored, and written over when the table next grows.
fn read_engine(folder: io.Folder, catalog: Catalog, outcomes: Outcomes) -> Engine {
  claim if succeeds { result.sessions.is_empty() and result.is_checked }
  claim if succeeds { result.ages == catalog.ages }

  // What has committed is exactly what the saved outcomes say. The rest has been rolled back.
  claim if succeeds {
    result.ledger.oldest == outcomes.oldest
      and result.ledger.has_just_the_commits(outcomes.committed)
      and result.ledger.running.is_empty()
  }

  // No table or page that's in the catalog is left out.
  claim if succeeds {
    result.tables.size == catalog.tables.size and every at, entry in catalog.tables {
      result.tables[at].name == entry.name and result.tables[at].pages.size == entry.page_count
    }
  }

  ring = Ring(catalog.bits)
  var ledger = Ledger.restore(ring, outcomes.oldest, outcomes.committed, outcomes.laps)
    else fail Problem.damaged("outcomes")

  if not catalog.ages.fits(ring) { fail Problem.damaged("catalog") }

  var tables = List<Table>()
  for table_index, entry in catalog.tables {
    var pages = List<Page>()
    for page_index in 0..entry.page_count {
      pages.push(read_page(folder, "pages/{page_name(table_index, page_index)}", edit ledger))
    }

    restored = Table.restore(entry.name, catalog.page_rows, pages, ledger)
      else fail Problem.mixed_pages(entry.name)
    tables.push(restored)
  }

  Engine.restore(ledger, catalog.page_rows, tables, catalog.ages)
}

fn read_page(folder: io.Folder, name: Str, edit ledger: Ledger) -> Page {
  claim ledger.extends(old ledger)
  claim if succeeds { result.is_tracked(ledger) }
  claim if succeeds {
    any read_file<SavedPage>(_, file) returned contents {
      file == name and result.slots == contents.slots
    }
  }

  saved = read_file<SavedPage>(folder, name)
  for slot in saved.slots {
    version = slot else continue
    if version.creator is :stamped(stamp) and not ledger.recover(stamp) {
      fail Problem.damaged(name)
    }

    if version.deleter is some(stamp) and not ledger.recover(stamp) { fail Problem.damaged(name) }
  }

  Page.restore(saved.slots, ledger)
}

// If a save fails, the database mustn't be used again.
pub fn Database.save(edit self, scope: SaveScope) {
  // Nothing is committed or trimmed on disk until the pages that it depends on are there. The
  // outcomes are saved alone only to record numbers that were given out.
  claim before Database.save_catalog(_) { Database.save_pages returned _ }
  claim before Database.save_outcomes(_) {
    (Database.save_pages returned _ and Database.save_catalog returned _)
      or (scope is :lasting_changes and (old self).has_saved_lasting_changes())
  }

  claim before Database.save_pages(database, chosen) { database.is_enough_for(scope, chosen) }
  claim if succeeds {
    Database.save_outcomes returned _ and @has_saved_lasting_changes()
  }

  claim @engine.differs_only_in_marks(old @engine)

  if scope is :everything or @has_unsaved_lasting_change() {
    @save_pages(@pages_to_save(scope))
    @save_catalog()
  }

  @save_outcomes()
}

// Whether the saved outcomes have just the ledger's commits, and the catalog its tables and ages.
pub spec fn Database.has_saved_lasting_changes(self) -> Bool {
  @outcomes.oldest == @engine.ledger.oldest
    and @engine.ledger.has_just_the_commits(@outcomes.committed)
    and @catalog.tables.size == @engine.tables.size
    and @catalog.ages == @engine.ages
}

fn Database.has_unsaved_lasting_change(self) -> Bool {
  claim result != @has_saved_lasting_changes()

  ledger = @engine.ledger
  saved = @outcomes.committed
  @outcomes.oldest != ledger.oldest
    or ledger.committed.first_items(saved.size) != saved
    or ledger.committed[saved.size..].has(true)
    or @catalog.tables.size != @engine.tables.size
    or @catalog.ages != @engine.ages
}

fn Database.pages_to_save(self, scope: SaveScope) -> List<PageId> {
  match scope {
    :lasting_changes => @unsaved_pages().filter(id => @lasting_changes_depend_on(id))
    :everything => @unsaved_pages()
  }
}

// Whether the catalog is about to count this page for the first time, or it has a stamp of a new
// commit. After a trim that's so of any page, since its file may have stamps from before the trim.
fn Database.lasting_changes_depend_on(self, id: PageId) -> Bool {
  is_on_disk = @catalog.tables.get(id.table) is some(entry) and id.page < entry.page_count
  if not is_on_disk or @outcomes.oldest != @engine.ledger.oldest { return true }

  @engine.tables[id.table].pages[id.page].slots.any(slot => {
    slot is some(version)
      and ((version.creator is :stamped(creator) and @is_new_commit(creator))
        or (version.deleter is some(deleter) and @is_new_commit(deleter)))
  })
}

fn Database.is_new_commit(self, stamp: Stamp) -> Bool {
  ledger = @engine.ledger
  ledger.is_committed(stamp) and @outcomes.committed.get(ledger.position(stamp)) != true
}

// Whether a save of this scope may leave out the unsaved pages that weren't chosen. Each has to be
// in the saved catalog, and every commit that it has a stamp of has to be in the saved outcomes.
spec fn Database.is_enough_for(self, scope: SaveScope, chosen: [PageId]) -> Bool {
  ledger = @engine.ledger
  every at, table in @engine.tables {
    every page_index, page in table.pages {
      if table.unsaved_pages.has(page_index)
          and not chosen.has(PageId { table: at, page: page_index }) {
        scope is :lasting_changes
          and @catalog.tables.get(at) is some(entry)
          and page_index < entry.page_count
          and @outcomes.oldest == ledger.oldest
          and every stamp: Stamp {
            if page.has_stamp(stamp) and ledger.holds(stamp) and ledger.is_committed(stamp) {
              @outcomes.committed.get(ledger.position(stamp)) == true
            }
          }
      }
    }
  }
}

// Freezes these pages and trims the outcomes, durably.
pub fn Database.freeze(edit self, pages: [PageId]) -> FreezeCounts {
  // A frozen row is committed whatever the outcomes say. So its commit has to be on disk already,
  // or a kill could keep the frozen part of a transaction and lose the rest.
  claim before Engine.freeze(_, _) { Database.save(scope: :everything) returned _ }

  // The trim has to be on disk before the numbers that it freed are used.
  claim if succeeds {
    after Engine.freeze(_, _) returned _ { Database.save(scope: :everything) returned _ }
  }

  claim identical(@engine.sessions, old @engine.sessions)
  claim if succeeds { @engine.has_same_commits(old @engine) }
  claim if succeeds { @engine.has_frozen_just(pages, old @engine) }
  claim if succeeds and (old @engine).is_worth_freezing(pages) {
    @engine.differs_in_just(pages, old @engine)
  }

  claim if succeeds {
    @engine.is_counted_by(result, old @engine) and result.pages == pages.size
  }

  claim if succeeds {
    every name, _ in @engine.sessions { @engine.looks_the_same_to(name, old @engine) }
  }

  // It frees as much as the engine's freeze does.
  claim every cutoff: Stamp {
    if succeeds and (old @engine).is_freed_by(cutoff, pages) {
      @engine.ledger.headroom()
        >= (old @engine.ledger).headroom() + (old @engine.ledger).position(cutoff)
    }
  }

  @save(:everything)
  done = @engine.freeze(pages)
  @save(:everything)
  done
}

fn Database.unsaved_pages(self) -> List<PageId> {
  claim every at, table in @engine.tables {
    every page_index in table.unsaved_pages { result.has(PageId { table: at, page: page_index }) }
  }

  var ids = List<PageId>()
  for table_index, table in @engine.tables {
    for page_index in table.unsaved_pages {
      ids.push(PageId { table: table_index, page: page_index })
    }
  }

  ids
}

fn Database.save_pages(edit self, chosen: [PageId]) {
  if chosen.is_empty() { return }

  pages = @folder.subfolder("pages")
  file_changes.save_many((edit batch) => {
    for id in chosen {
      name = page_name(id.table, id.page)
      slots = @engine.tables[id.table].pages[id.page].slots
      file = formats.encode("pages/{name}", SavedPage { slots })
      batch.stage(pages, name, file_changes.SaveOptions { mode: 0o666 }, add => add(file))
    }
  })

  @engine.mark_saved(chosen)
}

fn Database.save_catalog(edit self) {
  claim if succeeds {
    @catalog.tables.size == @engine.tables.size and @catalog.ages == @engine.ages
  }

  tables =
    @engine.tables.map(table => CatalogEntry { name: table.name, page_count: table.pages.size })
  if tables == @catalog.tables and @engine.ages == @catalog.ages { return }

  catalog = Catalog { ..@catalog, tables, ages: @engine.ages }
  @folder.save("catalog", formats.encode("catalog", catalog))
  @catalog = catalog
}

fn Database.save_outcomes(edit self) {
  claim if succeeds {
    @outcomes.oldest == @engine.ledger.oldest and @outcomes.committed == @engine.ledger.committed
  }

  ledger = @engine.ledger
  outcomes = Outcomes { oldest: ledger.oldest, committed: ledger.committed, laps: ledger.laps }
  if outcomes == @outcomes { return }

  @folder.save("outcomes", formats.encode("outcomes", outcomes))
  @outcomes = outcomes
}
