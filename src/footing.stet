// Decides which of a performer's contacts with the stage are landings.

import ./motion { Motion }

// A performer has to rise more than this to have left the stage. The rope can lift someone who has
// just landed by a hair, and coming down from that is part of the same touchdown.
const liftoff_height = 0.001

pub type Footing {
  // Whether the performer's next contact with the stage is a landing.
  pub readonly is_aloft: Bool,
}

// Whether the footing suits a performer at this height.
pub spec fn Footing.fits(self, height: F64) -> Bool {
  (if height > 0.001 { @is_aloft }) and (if height <= 0.0 { not @is_aloft })
}

// A performer who starts above the stage, however little, has yet to land.
pub fn Footing.new(height: F64) -> Footing { Footing { is_aloft: height > 0.0 } }

// Notes whether the performer left the stage in a substep that lasted these seconds.
pub fn Footing.note_liftoff(edit self, start: Motion, end: Motion, seconds: F64) {
  if end.position.z > liftoff_height { @is_aloft = true }
  if turning_height(start, end, seconds) is some(top) and top > liftoff_height { @is_aloft = true }
}

// Returns true if coming to this height is a landing.
pub fn Footing.land(edit self, height: F64) -> Bool {
  has_landed = @is_aloft and height <= 0.0
  if has_landed { @is_aloft = false }
  has_landed
}

// A performer who turns from rising to sinking is highest partway through the substep.
fn turning_height(start: Motion, end: Motion, seconds: F64) -> F64? {
  (rising, sinking) = (start.velocity.z, -end.velocity.z)
  if not (rising > 0.0 and sinking > 0.0) { return none }

  until_the_turn = seconds * rising / (rising + sinking)
  start.position.z + 0.5 * rising * until_the_turn
}
