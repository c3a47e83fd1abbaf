// How the flyer and the climber move under gravity, the rope, the stage and the ladder.

import vectors { vec3 }
import ./motion { Kick, Motion }
import ./rig { Climber, Flyer, Vector, gravity }
import ./steering { Grip }

pub type Performer = flyer | climber

// A rope that's fitted to someone's weight bears a hair more or less, as rounding has it. So the
// rope has to beat gravity by more than this, in m/s², to lift anyone off the stage.
const faintest_lift = 1e-6

// Returns the upward acceleration that gravity and the rope's upward pull give a performer.
fn rise(motion: Motion, pull: F64, mass: F64) -> F64 {
  upward = pull / mass - gravity
  if motion.is_standing() and 0.0 < upward <= faintest_lift { 0.0 } else { upward }
}

// Changes the flyer's velocity by the forces that act over these seconds.
pub fn accelerate_flyer(edit motion: Motion, flyer: Flyer, pull: Vector, seconds: F64) {
  acceleration = vec3(pull.x / flyer.mass, pull.y / flyer.mass, rise(motion, pull.z, flyer.mass))
  motion.velocity = motion.velocity + acceleration * seconds
  if not motion.is_standing() { return }

  // The stage takes up the downward speed, and the feet can brake in proportion to that.
  braking = flyer.traction * -motion.velocity.z
  motion.velocity.z = 0.0
  speed = motion.velocity.length()
  motion.velocity = if speed <= braking {
    Vector.zero()
  } else {
    motion.velocity * (1.0 - braking / speed)
  }
}

// Changes the climber's velocity by the forces that act in this kick, and returns the force on the
// ladder. The ladder takes any sideways pull, even from a climber who is dropping along it. This
// runs twice in each substep, where a call would cost about 4%.
pub inline fn accelerate_climber(
  edit motion: Motion,
  climber: Climber,
  grip: Grip,
  pull: Vector,
  kick: Kick,
) -> Vector {
  is_on_stage = motion.position.z <= 0.0
  is_being_stopped = motion.is_sinking_in()
  if motion.is_standing() { motion.velocity.z = 0.0 }
  unaided = motion.velocity.z + rise(motion, pull.z, climber.mass) * kick.seconds

  before = motion.velocity.z
  var effort = 0.0
  if grip.wanted_velocity(motion, climber, kick) is some(wanted) {
    stage_bears_it = is_on_stage and wanted <= 0.0 and unaided <= 0.0
    needed = if stage_bears_it { 0.0 } else { (wanted - unaided) * climber.mass / kick.seconds }
    effort = needed.clamp(-climber.strength, climber.strength)

    // Taking the wanted velocity as it is keeps rounding from making a still climber creep.
    motion.velocity.z = if effort == needed {
      wanted
    } else {
      unaided + effort / climber.mass * kick.seconds
    }

    // A grab takes full strength, even if it's over in less than these seconds.
    if grip is :holding and before != 0.0 { effort = climber.strength.copysign(-before) }
  } else {
    motion.velocity.z = unaided
  }

  if is_being_stopped or motion.is_standing() { motion.velocity.z = 0.0 }
  vec3(pull.x, pull.y, -effort)
}

// Moves the climber on at the present velocity, and onto the stage at the end of a climb down to
// it.
pub fn drift_climber(edit motion: Motion, grip: Grip, seconds: F64) {
  motion.drift(seconds)
  if grip.is_stepping_onto_stage(motion) { motion.position.z = 0.0 }
}

// Returns the force that this pull puts on the ladder, with no time for it to move the climber.
pub fn present_force(motion: Motion, climber: Climber, grip: Grip, pull: Vector) -> Vector {
  var trial = motion
  accelerate_climber(edit trial, climber, grip, pull, Kick { seconds: 1e-6 })
}

// Returns the force on the ladder as an act begins, with the climber holding still.
pub fn starting_force(climber: Climber, pull: Vector) -> Vector {
  unborne = climber.mass * gravity - pull.z
  needed = if climber.position.z <= 0.0 { min(unborne, 0.0) } else { unborne }
  vec3(pull.x, pull.y, -needed.clamp(-climber.strength, climber.strength))
}
