// One version of a row, with the stamps of the transactions that created and deleted it.
import ./ledger { Ledger }
import ./ring { Stamp }
import ./transaction { Transaction }

// A frozen version is visible to everyone, and no longer depends on any transaction number.
pub type Creator = frozen | stamped(Stamp)

pub data Version { key: Text, value: Text, creator: Creator, deleter: Stamp? = none }

pub fn Version.has_stamp(self, stamp: Stamp) -> Bool {
  @creator == :stamped(stamp) or @deleter == stamp
}

pub fn Version.is_creation_seen(self, reader: Transaction, ledger: Ledger) -> Bool {
  match @creator {
    :frozen => true
    :stamped(stamp) => reader.sees(stamp, ledger)
  }
}

pub fn Version.is_deletion_seen(self, reader: Transaction, ledger: Ledger) -> Bool {
  @deleter is some(stamp) and reader.sees(stamp, ledger)
}

pub fn Version.is_visible(self, reader: Transaction, ledger: Ledger) -> Bool {
  @is_creation_seen(reader, ledger) and not @is_deletion_seen(reader, ledger)
}

pub fn Version.is_rolled_back(self, ledger: Ledger) -> Bool {
  @creator is :stamped(stamp) and ledger.is_rolled_back(stamp)
}

// Whether someone has changed the row, or is changing it, in a way that `writer` can't see.
pub fn Version.conflicts_with(self, writer: Transaction, ledger: Ledger) -> Bool {
  if not @is_creation_seen(writer, ledger) { return true }
  @deleter is some(stamp) and not writer.sees(stamp, ledger) and not ledger.is_rolled_back(stamp)
}
