// How the flyer and the climber move under gravity, the rope, the stage and the ladder.

import vectors { vec3 }
import ./motion { Kick, Motion }
import ./rig { Climber, Flyer, Vector, gravity }
import ./steering { Grip }

pub type Performer = flyer | climber

// A rope that's fitted to someone's weight bears a hair more or less, as rounding has it. So the
// rope has to beat gravity by more than this, in m/s², to lift anyone off the stage.
const faintest_lift = 1e-6

// Returns the upward acceleration that gravity and the rope's upward pull give a performer.
fn rise(motion: Motion, pull: F64, mass: F64) -> F64 {
  upward = pull / mass - gravity
  if motion.is_standing() and 0.0 < upward <= faintest_lift { 0.0 } else { upward }
}

// Changes the flyer's velocity by the forces that act over these seconds.
pub fn accelerate_flyer(edit motion: Motion, flyer: Flyer, pull: Vector, seconds: F64) {
  acceleration = vec3(pull.x / flyer.mass, pull.y / flyer.mass, rise(motion, pull.z, flyer.mass))
  motion.velocity = motion.velocity + acceleration * seconds
  if not motion.is_standing() { return }

  // The stage takes up the downward speed, and the feet can brake in proportion to that.
  braking = flyer.traction * -motion.velocity.z
  motion.velocity.z = 0.0
  speed = motion.velocity.length()
  motion.velocity = if speed <= braking {
    Vector.zero()
  } else {
    motion.velocity * (1.0 - braking / speed)
  }
}

// Changes the climber's velocity by the forces that act in this kick, and returns the force on the
// ladder. This runs twice in each substep, where a call would cost about 4%.
pub inline fn accelerate_climber(
  edit motion: Motion,
  climber: Climber,
  grip: Grip,
  pull: Vector,
  kick: Kick,
) -> Vector {
  has_hit_stage = motion.is_sinking_in()
  effort = climber_effort(motion, climber, grip, pull.z, kick)
  motion.velocity.z = effort.velocity

  // The stage bears a climber who is on it, and a landing has no bounce.
  if has_hit_stage or motion.is_standing() { motion.velocity.z = 0.0 }
  ladder_force(pull, effort.force)
}

// Moves the climber on at the present velocity, and onto the stage at the end of a climb down.
pub fn drift_climber(edit motion: Motion, grip: Grip, seconds: F64) {
  motion.drift(seconds)
  if grip.is_stepping_onto_stage(motion) { motion.position.z = 0.0 }
}

// What the climber does with the ladder in one kick. Both numbers are positive upward.
data Effort {
  // The force that the climber gets from the ladder.
  force: F64,
  // The velocity that the climber ends up with, unless the stage is in the way.
  velocity: F64,
}

// `lift` is the rope's upward pull.
inline fn climber_effort(
  start: Motion,
  climber: Climber,
  grip: Grip,
  lift: F64,
  kick: Kick,
) -> Effort {
  // The stage ends a descent, so the grip doesn't have to.
  var motion = start
  if motion.is_standing() { motion.velocity.z = 0.0 }

  unaided = motion.velocity.z + rise(motion, lift, climber.mass) * kick.seconds
  wanted = grip.wanted_velocity(motion, climber, kick)
    else return Effort { force: 0.0, velocity: unaided }

  does_stage_bear_it = motion.position.z <= 0.0 and wanted <= 0.0 and unaided <= 0.0
  effort = if does_stage_bear_it {
    Effort { force: 0.0, velocity: wanted }
  } else {
    strive(climber, unaided, wanted, kick.seconds)
  }

  // A grab takes full strength, even if it's over before the kick is.
  if not grip.is_grabbing(motion) { return effort }
  Effort { ..effort, force: climber.strength.copysign(-motion.velocity.z) }
}

// Returns the effort that turns the unaided velocity into the wanted one in these seconds, or that
// comes as near as strength allows.
fn strive(climber: Climber, unaided: F64, wanted: F64, seconds: F64) -> Effort {
  needed = (wanted - unaided) * climber.mass / seconds
  force = needed.clamp(-climber.strength, climber.strength)

  // Taking the wanted velocity as it is keeps rounding from making a still climber creep.
  velocity = if force == needed { wanted } else { unaided + force / climber.mass * seconds }
  Effort { force, velocity }
}

// The ladder takes any sideways pull, even from a climber who is dropping along it.
fn ladder_force(pull: Vector, upward_on_climber: F64) -> Vector {
  vec3(pull.x, pull.y, -upward_on_climber)
}

// A grip asks for a velocity, so it only has a force over some time. This stands in for no time at
// all. It's a thousandth of the longest substep, and still far too long for rounding to swamp.
const instant = Kick { seconds: 1e-6 }

// Returns the force on the ladder at this instant, whatever the climber is doing.
pub fn ladder_force_now(motion: Motion, climber: Climber, grip: Grip, pull: Vector) -> Vector {
  ladder_force(pull, climber_effort(motion, climber, grip, pull.z, instant).force)
}

// Returns the force on the ladder as an act begins, with the climber holding still. That's plain
// statics. `ladder_force_now` would give it too, but with the rounding from a trip through
// velocities, and even that can decide which tick has a peak, or whether a load is over its limit.
pub fn ladder_force_at_rest(climber: Climber, pull: Vector) -> Vector {
  unborne = climber.mass * gravity - pull.z
  needed = if climber.position.z <= 0.0 { min(unborne, 0.0) } else { unborne }
  ladder_force(pull, needed.clamp(-climber.strength, climber.strength))
}
