// How the flyer and the climber move under gravity, the rope, the stage and the ladder.

import vectors { vec3 }
import ./rig { Climber, Flyer, Vector, gravity }

pub type Performer = flyer | climber

// Where a performer's harness is, and how it's moving.
pub data Motion { position: Vector, velocity: Vector }

// A move along the ladder.
pub data Climb {
  // Where to stop.
  height: F64,
  // The fastest to go on the way, up or down.
  speed: F64,
}

// What the climber is doing with the ladder.
pub type Grip =
  | holding
  // A hold that began at this low speed, which is lost evenly over `settling_time`.
  | settling(F64)
  // A climb, and how many seconds are left of its `onset_time`.
  | climbing(Climb, F64)
  | off

// A climb eases into its last few centimetres over about this many seconds.
const settling_time = 0.05

// A climb takes at least this many seconds to get from the climber's velocity to its own. Otherwise
// a slight change would be over within a substep, with a force that depended on that one's length.
const onset_time = 0.005

// A climb is over when the climber is this close to its height, and this slow.
const arrival_distance = 0.01
const arrival_speed = 0.1

// A climb down to the stage ends on it from this height, since easing alone would never get there.
const last_step = 1e-6

// A rope that's fitted to someone's weight bears a hair more or less, as rounding has it. So the
// rope has to beat gravity by more than this, in m/s², to lift anyone off the stage.
const faintest_lift = 1e-6

// Returns the grip of a climber who is told to hold. One who is all but still comes gently to rest,
// or the last creep of a finished climb would put full strength on the ladder.
pub fn Grip.hold(motion: Motion) -> Grip {
  speed = motion.velocity.z.abs()

  // Round numbers in a cue can give just that speed, and rounding mustn't decide the load.
  if 0.0 < speed <= arrival_speed + 1e-6 { :settling(speed) } else { :holding }
}

// Returns the grip of a climber who is setting off on this climb.
pub fn Grip.climb(climb: Climb) -> Grip { :climbing(climb, onset_time) }

pub fn Motion.is_standing(self) -> Bool { @position.z <= 0.0 and @velocity.z <= 0.0 }

// Whether the performer has reached the stage, and it has yet to stop them.
pub fn Motion.is_sinking_in(self) -> Bool { @position.z <= 0.0 and @velocity.z < 0.0 }

// This looks twice as far ahead as it's asked to, since the performer may be gathering speed.
pub fn Motion.is_about_to_land(self, seconds: F64) -> Bool {
  0.0 < @position.z <= -2.0 * @velocity.z * seconds
}

// Moves on at the present velocity, but not through the stage.
pub fn Motion.drift(edit self, seconds: F64) {
  @position = @position + @velocity * seconds
  if @position.z < 0.0 { @position.z = 0.0 }
}

// Returns the upward acceleration that gravity and the rope's upward pull give a performer.
fn Motion.rise(self, pull: F64, mass: F64) -> F64 {
  rise = pull / mass - gravity
  if @is_standing() and 0.0 < rise <= faintest_lift { 0.0 } else { rise }
}

// Changes the flyer's velocity by the forces that act over these seconds.
pub fn accelerate_flyer(edit motion: Motion, flyer: Flyer, pull: Vector, seconds: F64) {
  acceleration = vec3(pull.x / flyer.mass, pull.y / flyer.mass, motion.rise(pull.z, flyer.mass))
  motion.velocity = motion.velocity + acceleration * seconds
  if not motion.is_standing() { return }

  // The stage takes up the downward speed, and the feet can brake in proportion to that.
  braking = flyer.traction * -motion.velocity.z
  motion.velocity.z = 0.0
  speed = motion.velocity.length()
  motion.velocity = if speed <= braking {
    Vector.zero()
  } else {
    motion.velocity * (1.0 - braking / speed)
  }
}

// Changes the climber's velocity by the forces that act over these seconds, and returns the force
// on the ladder. The ladder takes any sideways pull, even from a climber who is dropping along it.
// The seconds end `ahead` of the moment that the climber's position is for. This runs twice in each
// substep, where a call would cost about 4%.
pub inline fn accelerate_climber(
  edit motion: Motion,
  climber: Climber,
  grip: Grip,
  pull: Vector,
  seconds: F64,
  ahead: F64 = 0.0,
) -> Vector {
  is_on_stage = motion.position.z <= 0.0
  is_being_stopped = motion.is_sinking_in()
  if motion.is_standing() { motion.velocity.z = 0.0 }
  unaided = motion.velocity.z + motion.rise(pull.z, climber.mass) * seconds

  before = motion.velocity.z
  var effort = 0.0
  if grip.wanted_velocity(motion, climber, seconds, ahead) is some(wanted) {
    stage_bears_it = is_on_stage and wanted <= 0.0 and unaided <= 0.0
    needed = if stage_bears_it { 0.0 } else { (wanted - unaided) * climber.mass / seconds }
    effort = needed.clamp(-climber.strength, climber.strength)

    // Taking the wanted velocity as it is keeps rounding from making a still climber creep.
    motion.velocity.z = if effort == needed {
      wanted
    } else {
      unaided + effort / climber.mass * seconds
    }

    // A grab takes full strength, even if it's over in less than these seconds.
    if grip is :holding and before != 0.0 { effort = climber.strength.copysign(-before) }
  } else {
    motion.velocity.z = unaided
  }

  if is_being_stopped or motion.is_standing() { motion.velocity.z = 0.0 }
  vec3(pull.x, pull.y, -effort)
}

// Returns the force that this pull puts on the ladder, with no time for it to move the climber.
pub fn present_force(motion: Motion, climber: Climber, grip: Grip, pull: Vector) -> Vector {
  var trial = motion
  accelerate_climber(edit trial, climber, grip, pull, 1e-6)
}

// Returns the force on the ladder as an act begins, with the climber holding still.
pub fn starting_force(climber: Climber, pull: Vector) -> Vector {
  unborne = climber.mass * gravity - pull.z
  needed = if climber.position.z <= 0.0 { min(unborne, 0.0) } else { unborne }
  vec3(pull.x, pull.y, -needed.clamp(-climber.strength, climber.strength))
}

// Returns the upward velocity that the climber is trying to have after these seconds.
fn Grip.wanted_velocity(self, motion: Motion, climber: Climber, seconds: F64, ahead: F64) -> F64? {
  match self {
    :holding => 0.0
    :settling(speed) => {
      left = min(motion.velocity.z.abs(), speed) - speed * seconds / settling_time
      if left > 0.0 { left.copysign(motion.velocity.z) } else { 0.0 }
    }
    :off => none
    :climbing(climb, onset) => {
      // The change to the climb's own velocity is spread over these seconds and any of the onset's
      // that come later.
      later = max(onset - ahead, 0.0)
      own = climb.velocity_after(ahead, later, motion, climber)
      ideal = own + (motion.velocity.z - own) * (later / (seconds + later))
      change = climber.acceleration * seconds
      ideal.clamp(motion.velocity.z - change, motion.velocity.z + change)
    }
  }
}

// Returns the upward velocity that the climb calls for at the height that the climber is about to
// reach, by moving at that velocity for `steady` seconds and changing to it for `changing` seconds.
fn Climb.velocity_after(self, steady: F64, changing: F64, motion: Motion, climber: Climber) -> F64 {
  // The part of the way that's due to the new velocity grows with it, as the room for easing does.
  to_go = @height - motion.position.z - motion.velocity.z * changing / 2.0
  easing_time = settling_time + steady + changing / 2.0
  min(stoppable_speed(to_go.abs(), climber.acceleration, easing_time), @speed).copysign(to_go)
}

// Carries a climb on, once the climber has moved for these seconds. One who has all but finished a
// climb down to the stage is put on it, and one who meets the stage has to set off afresh.
pub fn Grip.follow(edit self, edit motion: Motion, seconds: F64) {
  :climbing(climb, onset) = self else return
  is_nearly_down = motion.position.z <= last_step and motion.velocity.z < 0.0
  if is_nearly_down and climb.height == 0.0 { motion.position.z = 0.0 }
  self =
    :climbing(climb, if motion.is_sinking_in() { onset_time } else { max(onset - seconds, 0.0) })
}

pub fn Climb.is_finished(self, motion: Motion) -> Bool {
  (motion.position.z - @height).abs() <= arrival_distance
    and motion.velocity.z.abs() <= arrival_speed
}

// Whether the climber is standing, or would stop above the stage with this grip and no rope. A
// climb that eases to rest on the stage counts as stopping.
pub fn is_secure(motion: Motion, climber: Climber, grip: Grip) -> Bool {
  // Nobody in the air is secure who is off the ladder, or hasn't the strength or the room to stop.
  claim if result {
    motion.is_standing() or (grip is not :off and could_grab(motion, climber))
  }

  claim if result and not motion.is_standing() and grip is :climbing(_, _) {
    motion.stops_at(climber.acceleration)
  }

  claim if motion.is_standing() { result }
  claim if grip is :holding and motion.velocity.z == 0.0 and 0.0 <= motion.position.z <= 1e6 {
    if gravity <= climber.strength / climber.mass <= 1e6 { result }
  }

  if motion.is_standing() { return true }

  descent = min(motion.velocity.z, 0.0)
  match grip {
    :off => false
    :holding => can_stop(descent, full_braking(climber), motion.position.z)
    :settling(speed) => {
      can_stop(descent, full_braking(climber), motion.position.z)
        and can_stop(max(descent, -speed), speed / settling_time, motion.position.z)
    }
    :climbing(climb, _) => {
      can_stop(descent, full_braking(climber), motion.position.z)
        and can_stop(descent, climber.acceleration, motion.position.z)
        and climb.can_end_unaided(motion, climber)
    }
  }
}

// Whether full strength would bear the climber's weight, and end any descent above the stage.
pub spec fn could_grab(motion: Motion, climber: Climber) -> Bool {
  motion.stops_at(climber.strength / climber.mass - gravity)
}

spec fn Motion.stops_at(self, deceleration: F64) -> Bool {
  deceleration >= 0.0
    and not (@velocity.z < 0.0 and @velocity.z * @velocity.z > 2.0 * deceleration * @position.z)
}

// How quickly the climber's full strength can slow a descent with no rope, in m/s².
fn full_braking(climber: Climber) -> F64 { climber.strength / climber.mass - gravity }

fn can_stop(speed: F64, deceleration: F64, distance: F64) -> Bool {
  deceleration >= 0.0 and speed * speed <= 2.0 * deceleration * distance
}

// A climb counts on slowing at the climber's `acceleration`. Without the rope, a weak climber can't
// slow a descent that fast, and overshoots. This says whether there's room for that.
fn Climb.can_end_unaided(self, motion: Motion, climber: Climber) -> Bool {
  speed = @fastest_descent(motion, climber)
  can_stop(speed, full_braking(climber), @height + slowing_distance(speed, climber))
}

// Returns the downward speed at which the climb will start to slow, with no rope.
fn Climb.fastest_descent(self, motion: Motion, climber: Climber) -> F64 {
  downward = min(climber.acceleration, climber.strength / climber.mass + gravity)

  // The descent is like one from rest, this far above the climb's height.
  var above = motion.position.z + motion.velocity.z.powi(2) / (2.0 * downward) - @height
  if motion.position.z < @height {
    // A climb up can overshoot too, and then has to come back down.
    gained = 2.0 * max(full_braking(climber), 0.0) * (@height - motion.position.z)
    rising = min((motion.velocity.z.powi(2) + gained).sqrt(), @speed)
    above = max(above, rising.powi(2) / (2.0 * downward) - slowing_distance(rising, climber))
  }

  // Gathering the speed and losing it take up that distance between them.
  both = 1.0 / (1.0 / downward + 1.0 / climber.acceleration)
  min(stoppable_speed(max(above, 0.0), both), @speed)
}

// The speed from which a climb can just ease to rest in this distance, which is the inverse of
// `slowing_distance`. It subtracts nothing, so that a huge acceleration can't round it away.
fn stoppable_speed(distance: F64, acceleration: F64, easing_time: F64 = settling_time) -> F64 {
  easing = 0.5 * easing_time / distance
  1.0 / (easing + (easing * easing + 0.5 / (acceleration * distance)).sqrt())
}

// How far from its height a climb starts to slow from this speed.
fn slowing_distance(speed: F64, climber: Climber) -> F64 {
  speed.powi(2) / (2.0 * climber.acceleration) + speed * settling_time
}
