// Decides how the climber is trying to move, in a hold or a climb.

import ./motion { Motion }
import ./rig { Climber }

// A move along the ladder.
pub data Climb {
  // Where to stop.
  height: F64,
  // The fastest to go on the way, up or down.
  speed: F64,
}

// What the climber is doing with the ladder.
pub type Grip =
  | holding
  // A hold that began at this low speed, which is lost evenly over `settling_time`.
  | settling(F64)
  // A climb, and how many seconds are left of its `onset_time`.
  | climbing(Climb, F64)
  | off

// A climb eases into its last few centimetres over about this many seconds.
pub const settling_time = 0.05

// A climb takes at least this many seconds to get from the climber's velocity to its own. Otherwise
// a slight change would be over within a substep, with a force that depended on that one's length.
const onset_time = 0.005

// A climb is over when the climber is this close to its height, and this slow.
const arrival_distance = 0.01
const arrival_speed = 0.1

// A climb down to the stage ends on it from this height, since easing alone would never get there.
const last_step = 1e-6

// Returns the grip of a climber who is told to hold. One who is all but still comes gently to rest,
// or the last creep of a finished climb would put full strength on the ladder.
pub fn Grip.hold(motion: Motion) -> Grip {
  speed = motion.velocity.z.abs()

  // Round numbers in a cue can give just that speed, and rounding mustn't decide the load.
  if 0.0 < speed <= arrival_speed + 1e-6 { :settling(speed) } else { :holding }
}

// Returns the grip of a climber who is setting off on this climb.
pub fn Grip.climb(climb: Climb) -> Grip { :climbing(climb, onset_time) }

// Returns the upward velocity that the climber is trying to have after these seconds.
pub fn Grip.wanted_velocity(
  self,
  motion: Motion,
  climber: Climber,
  seconds: F64,
  ahead: F64,
) -> F64? {
  match self {
    :holding => 0.0
    :settling(speed) => {
      left = min(motion.velocity.z.abs(), speed) - speed * seconds / settling_time
      if left > 0.0 { left.copysign(motion.velocity.z) } else { 0.0 }
    }
    :off => none
    :climbing(climb, onset) => {
      // The change to the climb's own velocity is spread over these seconds and any of the onset's
      // that come later.
      later = max(onset - ahead, 0.0)
      own = climb.velocity_after(ahead, later, motion, climber)
      ideal = own + (motion.velocity.z - own) * (later / (seconds + later))
      change = climber.acceleration * seconds
      ideal.clamp(motion.velocity.z - change, motion.velocity.z + change)
    }
  }
}

// Returns the upward velocity that the climb calls for at the height that the climber is about to
// reach, by moving at that velocity for `steady` seconds and changing to it for `changing` seconds.
fn Climb.velocity_after(self, steady: F64, changing: F64, motion: Motion, climber: Climber) -> F64 {
  // The part of the way that's due to the new velocity grows with it, as the room for easing does.
  to_go = @height - motion.position.z - motion.velocity.z * changing / 2.0
  easing_time = settling_time + steady + changing / 2.0
  min(stoppable_speed(to_go.abs(), climber.acceleration, easing_time), @speed).copysign(to_go)
}

// Carries a climb on, once the climber has moved for these seconds. One who has all but finished a
// climb down to the stage is put on it, and one who meets the stage has to set off afresh.
pub fn Grip.follow(edit self, edit motion: Motion, seconds: F64) {
  :climbing(climb, onset) = self else return
  is_nearly_down = motion.position.z <= last_step and motion.velocity.z < 0.0
  if is_nearly_down and climb.height == 0.0 { motion.position.z = 0.0 }
  self =
    :climbing(climb, if motion.is_sinking_in() { onset_time } else { max(onset - seconds, 0.0) })
}

pub fn Climb.is_finished(self, motion: Motion) -> Bool {
  (motion.position.z - @height).abs() <= arrival_distance
    and motion.velocity.z.abs() <= arrival_speed
}

// The speed from which a climb can just ease to rest in this distance, which is the inverse of
// `slowing_distance`. It subtracts nothing, so that a huge acceleration can't round it away.
pub fn stoppable_speed(distance: F64, acceleration: F64, easing_time: F64 = settling_time) -> F64 {
  easing = 0.5 * easing_time / distance
  1.0 / (easing + (easing * easing + 0.5 / (acceleration * distance)).sqrt())
}

// How far from its height a climb starts to slow from this speed.
pub fn slowing_distance(speed: F64, climber: Climber) -> F64 {
  speed.powi(2) / (2.0 * climber.acceleration) + speed * settling_time
}
