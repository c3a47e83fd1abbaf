// Decides which of a performer's contacts with the stage are landings.

import ./performers { Motion }

// A performer has to rise more than this to have left the stage. The rope can lift someone who has
// just landed by a hair, and coming down from that is part of the same touchdown.
const liftoff_height = 0.001

pub type Footing {
  // Whether the performer's next contact with the stage is a landing.
  pub readonly is_aloft: Bool,
}

// A performer who starts above the stage, however little, has yet to land.
pub fn Footing.new(height: F64) -> Footing { Footing { is_aloft: height > 0.0 } }

// Follows the performer to the end of a substep, and returns true if that's a landing.
pub fn Footing.follow(edit self, end: Motion) -> Bool {
  if end.position.z > liftoff_height { @is_aloft = true }
  has_landed = @is_aloft and end.position.z <= 0.0
  if has_landed { @is_aloft = false }
  has_landed
}
