// The ages at which a session that stays open is warned, and is ended.
import ./ledger { Ledger }
import ./ring { Ring }
import ./transaction { Transaction }

// Each is none while it's off.
pub data Ages { warn: Int? = none, limit: Int? = none }

pub type Threshold = warn | limit

pub const least_age = 2

// Whether each age that's on is from the least to the largest headroom.
pub fn Ages.fits(self, ring: Ring) -> Bool { is_allowed(@warn, ring) and is_allowed(@limit, ring) }

fn is_allowed(setting: Int?, ring: Ring) -> Bool {
  age = setting else return true
  least_age <= age <= ring.capacity()
}

pub fn Ages.are_off(self) -> Bool { @warn is none and @limit is none }

pub fn Ages.changed(self, threshold: Threshold, age: Int?) -> Ages {
  match threshold {
    :warn => Ages { ..self, warn: age }
    :limit => Ages { ..self, limit: age }
  }
}

// Whether it's time to end this transaction.
pub fn Ages.ends(self, transaction: Transaction, ledger: Ledger) -> Bool {
  @limit is some(limit) and transaction.age(ledger) >= limit and not transaction.is_protected
}

// Whether it's time to warn this transaction, if it isn't ended.
pub fn Ages.warns(self, transaction: Transaction, ledger: Ledger) -> Bool {
  @warn is some(warn)
    and transaction.age(ledger) >= warn
    and not transaction.was_warned
    and not transaction.inherits_age(ledger)
}

pub fn Ages.is_due(self, transaction: Transaction, ledger: Ledger) -> Bool {
  @ends(transaction, ledger) or @warns(transaction, ledger)
}
