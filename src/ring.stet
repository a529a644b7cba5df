// Transaction numbers, which wrap around like an odometer.
//
// A ring has no first number, so order is relative: the half of the ring behind a number is its
// past, and the half ahead is its future. A stamp that falls half a ring behind seems to come from
// the future, which is what the rest of the engine is there to prevent.

pub type Bits = Int where 4 <= it <= 16

// A transaction number, as it's written on a row.
pub type Stamp = u16

type Half = Int where 8 <= it <= 1 << 15

pub type Ring { pub readonly half: Half }

pub fn Ring.new(bits: Bits) -> Ring { Ring { half: 1 << (bits - 1) } }

// How many different numbers there are.
pub fn Ring.size(self) -> Int { 2 * @half }

// The most numbers that may be in use at once. Together with the next one to be given out, they
// then all lie less than half a ring apart.
pub fn Ring.capacity(self) -> Int { @half - 1 }

pub fn Ring.has(self, stamp: Stamp) -> Bool { stamp < @size() }

// The number that the counter shows `steps` transactions after `from`.
pub fn Ring.advance(self, from: Stamp, steps: Int) -> Stamp {
  require @has(from), 0 <= steps < @size()

  sum = Int(from) + steps
  u16(if sum < @size() { sum } else { sum - @size() })
}

// How many steps forward it takes to get from one number to another.
pub fn Ring.distance(self, from: Stamp, to: Stamp) -> Int {
  difference = Int(to) - Int(from)
  if difference >= 0 { difference } else { difference + @size() }
}

// Whether `earlier` is in the past of `later`.
pub fn Ring.precedes(self, earlier: Stamp, later: Stamp) -> Bool {
  0 < @distance(earlier, later) < @half
}

pub fn Ring.older(self, a: Stamp, b: Stamp) -> Stamp {
  if @precedes(b, a) { b } else { a }
}

// Wherever the counter stands, the numbers that it gives out within its capacity are all different,
// and compare in the order in which they were given.
pub proof fn order_survives_wrapping(ring: Ring, start: Stamp, a: Int, b: Int) {
  require ring.has(start), 0 <= a <= ring.capacity(), 0 <= b <= ring.capacity()

  claim ring.precedes(ring.advance(start, a), ring.advance(start, b)) == (a < b)
  claim (ring.advance(start, a) == ring.advance(start, b)) == (a == b)
}
