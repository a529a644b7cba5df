// What's in each of a database's files. Every file begins with a checksum.
import bytes { Anywhere, Bytes }
import crc
import ./ages { Ages }
import ./ring { Bits, Stamp }
import ./tables { PageRows }
import ./version { Version }

pub data Catalog {
  bits: Bits,
  page_rows: PageRows,
  tables: List<CatalogEntry>,
  ages: Ages = Ages {},
}

pub data CatalogEntry { name: Text, page_count: Size }

// A transaction that's running is saved as one that didn't commit.
pub data Outcomes { oldest: Stamp = 0, committed: List<Bool> = [], laps: Size = 0 }

pub data SavedPage { slots: List<Version?> }

pub Catalog is Bytes { is_saved = true }
pub Outcomes is Bytes { is_saved = true }
pub SavedPage is Bytes { is_saved = true }

// It covers the file's name too, so one page can't pass for another.
fn checksum(name: Str, body: [u8]) -> u32 { crc.crc32(crc.crc32(0, name), body) }

pub fn encode<T: Bytes<Anywhere>>(name: Str, value: T) -> List<u8> {
  body = bytes.encode(value)
  concat([checksum(name, body).le_bytes(), body])
}

// Returns none if the file is damaged.
pub fn decode<T: Bytes<Anywhere> + Owned>(name: Str, file: [u8]) -> T? {
  expected = try file.le32(0)
  if checksum(name, file[4..]) != expected { return none }
  bytes.try_decode<T>(file[4..])
}
