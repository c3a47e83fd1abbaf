// A performer's position and velocity, and the steps by which those change.

import ./rig { Vector }

// Where a performer's harness is, and how it's moving.
pub data Motion { position: Vector, velocity: Vector }

// A time over which forces change velocities, while positions stay as they are. Each substep is a
// kick for half of its time, a drift for all of it, and then a kick for the other half.
pub data Kick {
  seconds: F64,
  // How many seconds the positions are behind by as the kick ends. Only one that comes before the
  // drift has a lag.
  position_lag: F64 = 0.0,
}

pub fn Motion.is_standing(self) -> Bool { @position.z <= 0.0 and @velocity.z <= 0.0 }

// Whether the performer has reached the stage, and it has yet to stop them.
pub fn Motion.is_sinking_in(self) -> Bool { @position.z <= 0.0 and @velocity.z < 0.0 }

// This looks twice as far ahead as it's asked to, since the performer may be gathering speed.
pub fn Motion.is_about_to_land(self, seconds: F64) -> Bool {
  0.0 < @position.z <= -2.0 * @velocity.z * seconds
}

// Moves on at the present velocity, but not through the stage.
pub fn Motion.drift(edit self, seconds: F64) {
  @position = @position + @velocity * seconds
  if @position.z < 0.0 { @position.z = 0.0 }
}
