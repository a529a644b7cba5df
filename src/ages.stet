// The ages at which a session that stays open is warned, and is ended.
import ./ring { Ring }

// Each is none while it's off.
pub data Ages { warn: Int? = none, limit: Int? = none }

pub type Threshold = warn | limit

pub const least_age = 2

// Whether each age that's on is from the least to the largest headroom.
pub fn Ages.fits(self, ring: Ring) -> Bool { is_allowed(@warn, ring) and is_allowed(@limit, ring) }

fn is_allowed(setting: Int?, ring: Ring) -> Bool {
  age = setting else return true
  least_age <= age <= ring.capacity()
}

pub fn Ages.are_off(self) -> Bool { @warn is none and @limit is none }

pub fn Ages.changed(self, threshold: Threshold, age: Int?) -> Ages {
  match threshold {
    :warn => Ages { ..self, warn: age }
    :limit => Ages { ..self, limit: age }
  }
}
