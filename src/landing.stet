// Decides whether the flyer may let go of the rope.

import ./motion { Motion }
import ./refusal { Refusal, check }
import ./rig { Flyer, gravity }
import ./simulation { Frame }

// What must hold for the flyer to let go. A limit may be infinite, to leave that condition out.
pub data Landing {
  // The flyer has to come down within `radius` of this spot on the stage.
  x: F64,
  y: F64,
  radius: F64,
  // The greatest height to let go from.
  max_height: F64,
  // The greatest speed at which to hit the stage, counting sideways speed. The flyer's
  // `landing_limit` has to be met too, so make this infinite to go by that alone.
  max_speed: F64,
  // The most tension that may be on the flyer's harness.
  max_tension: F64,
  // Letting go takes the climber's counterweight away. Unless this is set, the climber has to be
  // standing, or on the ladder and in a hold or a climb that would stop above the stage.
  allows_falling_climber: Bool = false,
}

pub type Condition = height | speed | spot | tension | climber_secure

// Where and how fast the flyer would hit the stage, after letting go now.
pub data Touchdown { x: F64, y: F64, speed: F64 }

pub fn touchdown(frame: Frame) -> Touchdown {
  claim if is_within_reason(frame.flyer) {
    any seconds: F64 { is_touchdown(result, frame.flyer, seconds) }
  }

  (position, velocity) = (frame.flyer.position, frame.flyer.velocity)
  from_the_fall = 2.0 * gravity * position.z
  seconds = (velocity.z + (velocity.z * velocity.z + from_the_fall).sqrt()) / gravity
  found = Touchdown {
    x: position.x + velocity.x * seconds,
    y: position.y + velocity.y * seconds,
    speed: (velocity.length_squared() + from_the_fall).sqrt(),
  }

  prove if is_within_reason(frame.flyer) { is_touchdown(found, frame.flyer, seconds) }
  found
}

spec fn is_within_reason(flyer: Motion) -> Bool {
  (at, velocity) = (flyer.position, flyer.velocity)
  at.x.abs() <= 1000.0
    and at.y.abs() <= 1000.0
    and 0.0 <= at.z <= 1000.0
    and velocity.x.abs() <= 100.0
    and velocity.y.abs() <= 100.0
    and velocity.z.abs() <= 100.0
}

// Whether a free fall for these seconds brings the flyer down to the stage, at this spot and speed.
spec fn is_touchdown(touchdown: Touchdown, flyer: Motion, seconds: F64) -> Bool {
  (at, velocity) = (flyer.position, flyer.velocity)
  rising = velocity.z - gravity * seconds
  speed_squared = velocity.x * velocity.x + velocity.y * velocity.y + rising * rising
  seconds >= -1e-6
    and rising <= 1e-6
    and (at.z + velocity.z * seconds - 0.5 * gravity * seconds * seconds).abs() <= 1e-6
    and (at.x + velocity.x * seconds - touchdown.x).abs() <= 1e-6
    and (at.y + velocity.y * seconds - touchdown.y).abs() <= 1e-6
    and touchdown.speed >= 0.0
    and (touchdown.speed * touchdown.speed - speed_squared).abs() <= 1e-6
}

fn Landing.distance_to(self, touchdown: Touchdown) -> F64 {
  (east, north) = (touchdown.x - @x, touchdown.y - @y)
  (east * east + north * north).sqrt()
}

pub spec fn Landing.holds_in(self, frame: Frame, flyer: Flyer) -> Bool {
  frame.flyer.position.z <= @max_height
    and touchdown(frame).speed <= @max_speed
    and (if flyer.landing_limit is some(fastest) { touchdown(frame).speed <= fastest })
    and @distance_to(touchdown(frame)) <= @radius
    and frame.flyer_tension <= @max_tension
    and (frame.is_climber_secure or @allows_falling_climber)
}

// Returns the first condition that doesn't hold. A number that isn't one meets no condition.
// The flyer's landing limit never excuses a speed that the cue itself rules out.
pub fn Landing.first_unmet(self, frame: Frame, flyer: Flyer) -> Condition? {
  claim (result is none) == @holds_in(frame, flyer)

  expected = touchdown(frame)
  if not (frame.flyer.position.z <= @max_height) { return :height }
  if not (expected.speed <= @max_speed) { return :speed }
  if flyer.landing_limit is some(fastest) and not (expected.speed <= fastest) { return :speed }
  if not (@distance_to(expected) <= @radius) { return :spot }
  if not (frame.flyer_tension <= @max_tension) { return :tension }
  if not (frame.is_climber_secure or @allows_falling_climber) { return :climber_secure }
  none
}

pub spec fn Landing.makes_sense(self) -> Bool {
  @x.is_finite()
    and @y.is_finite()
    and @radius >= 0.0
    and @max_height >= 0.0
    and @max_speed >= 0.0
    and @max_tension >= 0.0
}

pub fn Landing.check(self, name: Str) fails Refusal {
  check(@x.is_finite(), "{name}.x", "finite")
  check(@y.is_finite(), "{name}.y", "finite")
  check(@radius >= 0.0, "{name}.radius", "0 or more")
  check(@max_height >= 0.0, "{name}.max_height", "0 or more")
  check(@max_speed >= 0.0, "{name}.max_speed", "0 or more")
  check(@max_tension >= 0.0, "{name}.max_tension", "0 or more")
}
