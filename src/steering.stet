// Decides how the climber is trying to move, in a hold or a climb.

import ./motion { Kick, Motion }
import ./rig { Climber }

// A move along the ladder.
pub data Climb {
  // Where to stop.
  height: F64,
  // The fastest to go on the way, up or down.
  speed: F64,
}

// A climb that's under way.
pub data Climbing {
  climb: Climb,
  // How many seconds are left of its `onset_time`.
  onset_left: F64,
}

// What the climber is doing with the ladder.
pub type Grip =
  // The climber stops as fast as strength allows, and then keeps still.
  | holding
  // A hold that began at this low speed, which is lost evenly over `gentle_hold_time`.
  | holding_gently(F64)
  | climbing(Climbing)
  | off

// A climb takes at least this many seconds to get from the climber's velocity to its own. Otherwise
// a slight change would be over within a substep, with a force that depended on that one's length.
const onset_time = 0.005

// A climb eases into its last few centimetres over about this many seconds.
const easing_time = 0.05

// A climb is over when the climber is this close to its height, and this slow.
const arrival_distance = 0.01
const arrival_speed = 0.1

// A climb down to the stage ends on it from this height, since easing alone would never get there.
const last_step = 1e-6

// A hold from this speed or less is gentle. It covers any climber who has arrived, or the last
// creep of a finished climb would put full strength on the ladder.
const gentle_hold_speed = arrival_speed

// A gentle hold brings the climber to rest in this many seconds.
pub const gentle_hold_time = 0.05

// Returns the grip of a climber who is told to hold.
pub fn Grip.hold(motion: Motion) -> Grip {
  speed = motion.velocity.z.abs()

  // Round numbers in a cue can give just that speed, and rounding mustn't decide the load.
  if 0.0 < speed <= gentle_hold_speed + 1e-6 { :holding_gently(speed) } else { :holding }
}

// Returns the grip of a climber who is setting off on this climb.
pub fn Grip.climb(climb: Climb) -> Grip { :climbing(Climbing { climb, onset_left: onset_time }) }

// Returns the upward velocity that the climber is trying to have after this kick.
pub fn Grip.wanted_velocity(self, motion: Motion, climber: Climber, kick: Kick) -> F64? {
  match self {
    :holding => 0.0
    :holding_gently(speed) => {
      left = min(motion.velocity.z.abs(), speed) - speed * kick.seconds / gentle_hold_time
      if left > 0.0 { left.copysign(motion.velocity.z) } else { 0.0 }
    }
    :climbing(climbing) => climbing.wanted_velocity(motion, climber, kick)
    :off => none
  }
}

// The climber heads for the climb's own velocity at an even rate, so as to have it when this kick
// and the onset are both over, but never changes speed faster than their `acceleration`.
fn Climbing.wanted_velocity(self, motion: Motion, climber: Climber, kick: Kick) -> F64 {
  onset_after_kick = max(@onset_left - kick.position_lag, 0.0)
  target = @climb.target_velocity(motion, climber, kick, onset_after_kick)

  present = motion.velocity.z
  share_put_off = onset_after_kick / (kick.seconds + onset_after_kick)
  wanted = target + (present - target) * share_put_off
  greatest_change = climber.acceleration * kick.seconds
  wanted.clamp(present - greatest_change, present + greatest_change)
}

// Returns the upward velocity that the climb calls for at the height where the climber will have
// it, which is once the kick and the rest of the onset are over.
fn Climb.target_velocity(
  self,
  motion: Motion,
  climber: Climber,
  kick: Kick,
  onset_after_kick: F64,
) -> F64 {
  // Over the rest of the onset, the velocity averages the present one and the target. That's like
  // spending half of the time at each. The position's lag is made up at about the target too.
  to_go = @height - motion.position.z - motion.velocity.z * onset_after_kick / 2.0
  seconds_at_target = easing_time + kick.position_lag + onset_after_kick / 2.0
  min(stoppable_speed(to_go.abs(), climber.acceleration, seconds_at_target), @speed).copysign(to_go)
}

// Runs down a climb's onset, once the climber has moved for these seconds. One who has met the
// stage has to set off afresh.
pub fn Grip.count_down_onset(edit self, motion: Motion, seconds: F64) {
  :climbing(climbing) = self else return
  onset_left = if motion.is_sinking_in() {
    onset_time
  } else {
    max(climbing.onset_left - seconds, 0.0)
  }

  self = :climbing(Climbing { ..climbing, onset_left })
}

// Whether the climber is holding on with full strength, and has yet to stop.
pub fn Grip.is_grabbing(self, motion: Motion) -> Bool {
  self is :holding and motion.velocity.z != 0.0
}

// Whether the climber has all but finished a climb down to the stage.
pub fn Grip.is_stepping_onto_stage(self, motion: Motion) -> Bool {
  self is :climbing(climbing)
    and motion.position.z <= last_step
    and motion.velocity.z < 0.0
    and climbing.climb.height == 0.0
}

pub fn Climb.is_finished(self, motion: Motion) -> Bool {
  (motion.position.z - @height).abs() <= arrival_distance
    and motion.velocity.z.abs() <= arrival_speed
}

// How far from its height a climb starts to slow from this speed.
pub fn slowing_distance(speed: F64, climber: Climber) -> F64 {
  speed.powi(2) / (2.0 * climber.acceleration) + speed * easing_time
}

// Returns the speed at which this distance is just enough to go on for `seconds_at_speed`, and then
// to stop. By default, that's the inverse of `slowing_distance`. It subtracts nothing, so that a
// huge acceleration can't round it away.
pub fn stoppable_speed(
  distance: F64,
  acceleration: F64,
  seconds_at_speed: F64 = easing_time,
) -> F64 {
  easing = 0.5 * seconds_at_speed / distance
  1.0 / (easing + (easing * easing + 0.5 / (acceleration * distance)).sqrt())
}
