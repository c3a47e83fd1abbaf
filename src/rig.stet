// The people and the hardware, as the caller describes them.
//
// Units are metres, kilograms, seconds and newtons. The z axis points up, and z is 0 where a
// harness is when its wearer stands on the stage.

import vectors { Vec3 }
import ./refusal {
  Refusal, check, check_not_negative, check_positive, is_not_negative, is_positive,
}

pub type Vector = Vec3<F64>

pub const gravity = 9.80665

// A harness that's this close to its pulley has run into it.
pub const clearance = 0.25

// Air resistance is left out, so the model means nothing beyond this speed. Nobody falls this fast.
pub const top_speed = 100.0

// The performer on the first end of the rope, who can swing in any direction.
pub data Flyer {
  mass: F64,
  // Where the flyer starts.
  position: Vector,
  velocity: Vector,
  // The coefficient of friction between feet and stage.
  traction: F64,
  // The load above which the harness is overloaded.
  harness_limit: F64,
  // The greatest speed at which the flyer may meet the stage.
  landing_limit: F64? = none,
}

// The performer on the last end of the rope, who moves up and down a vertical ladder.
pub data Climber {
  mass: F64,
  // Where the climber starts, holding on. The ladder runs through this point.
  position: Vector,
  // The most force that the climber can put on the ladder, up or down.
  strength: F64,
  // How quickly a climb gathers and loses speed, in m/s².
  acceleration: F64,
  // The load above which the harness is overloaded.
  harness_limit: F64,
  // The load above which the ladder is overloaded.
  ladder_limit: F64,
  // The greatest speed at which the climber may meet the stage.
  landing_limit: F64? = none,
}

// A pulley that swivels on a fixed anchor.
pub data Pulley {
  position: Vector,
  // The tension that comes out over the tension that goes in, when rope runs through in a U-turn.
  // Catalogs give this, and 1 means no friction.
  efficiency: F64,
  // The load above which the anchor is overloaded.
  limit: F64,
}

pub data Rope {
  // From harness to harness, with no load.
  length: F64,
  // Tension over strain. A rope that stretches 2% under 3,000 N has 3,000 / 0.02.
  stiffness: F64,
  // Tension rises by this fraction for each m/s at which the rope is being stretched, and falls as
  // it recoils. With 0, a catch bounces back as high as it fell.
  damping: F64,
  // The tension above which the rope is overloaded.
  limit: F64,
}

pub data Rig {
  flyer: Flyer,
  // In the order that the rope passes through them, from the flyer to the climber.
  pulleys: List<Pulley>,
  rope: Rope,
  climber: Climber,
}

pub fn is_clear_of(position: Vector, pulley: Pulley) -> Bool {
  (position - pulley.position).length() >= clearance
}

pub fn check_velocity(velocity: Vector, field: Str) fails Refusal {
  check(velocity.length() <= top_speed, field, "at most {top_speed} m/s")
}

pub spec fn Rig.makes_sense(self) -> Bool {
  @pulleys.size >= 1
    and (every pulley in @pulleys {
      is_place(pulley.position) and 0.0 < pulley.efficiency <= 1.0 and is_positive(pulley.limit)
    })
    and (every index in 1..@pulleys.size {
      (@pulleys[index].position - @pulleys[index - 1].position).length() > 0.0
    })
    and @rope.makes_sense()
    and @flyer.makes_sense()
    and @climber.makes_sense()
    and is_clear_of(@flyer.position, @pulleys[0])
    and is_clear_of(@climber.position, @pulleys[@pulleys.size - 1])
}

spec fn Rope.makes_sense(self) -> Bool {
  is_positive(@length)
    and is_positive(@stiffness)
    and is_not_negative(@damping)
    and is_positive(@limit)
}

spec fn Flyer.makes_sense(self) -> Bool {
  is_positive(@mass)
    and is_place(@position)
    and @velocity.length() <= 100.0
    and is_not_negative(@traction)
    and is_positive(@harness_limit)
    and (if @landing_limit is some(limit) { is_positive(limit) })
}

spec fn Climber.makes_sense(self) -> Bool {
  is_positive(@mass)
    and is_place(@position)
    and is_not_negative(@strength)
    and is_positive(@acceleration)
    and is_positive(@harness_limit)
    and is_positive(@ladder_limit)
    and (if @landing_limit is some(limit) { is_positive(limit) })
}

spec fn is_place(position: Vector) -> Bool { position.is_finite() and position.z >= 0.0 }

pub fn Rig.check(self) fails Refusal {
  claim succeeds == @makes_sense()
  claim if succeeds { @pulleys.size >= 1 }

  check(not @pulleys.is_empty(), "pulleys", "a list of at least one")
  for index, pulley in @pulleys {
    pulley.check("pulleys[{index}]")
    if index == 0 { continue }
    gap = (pulley.position - @pulleys[index - 1].position).length()
    check(gap > 0.0, "pulleys[{index}].position", "apart from the pulley before it")
  }

  @rope.check()
  @flyer.check(@pulleys[0])
  @climber.check(@pulleys[@pulleys.size - 1])
}

fn Pulley.check(self, name: Str) fails Refusal {
  check_position(@position, "{name}.position")
  check(0.0 < @efficiency <= 1.0, "{name}.efficiency", "above 0 and at most 1")
  check_positive(@limit, "{name}.limit")
}

fn Rope.check(self) fails Refusal {
  check_positive(@length, "rope.length")
  check_positive(@stiffness, "rope.stiffness")
  check_not_negative(@damping, "rope.damping")
  check_positive(@limit, "rope.limit")
}

fn Flyer.check(self, pulley: Pulley) fails Refusal {
  check_positive(@mass, "flyer.mass")
  check_start(@position, pulley, "flyer.position")
  check_velocity(@velocity, "flyer.velocity")
  check_not_negative(@traction, "flyer.traction")
  check_positive(@harness_limit, "flyer.harness_limit")
  if @landing_limit is some(limit) { check_positive(limit, "flyer.landing_limit") }
}

fn Climber.check(self, pulley: Pulley) fails Refusal {
  check_positive(@mass, "climber.mass")
  check_start(@position, pulley, "climber.position")
  check_not_negative(@strength, "climber.strength")
  check_positive(@acceleration, "climber.acceleration")
  check_positive(@harness_limit, "climber.harness_limit")
  check_positive(@ladder_limit, "climber.ladder_limit")
  if @landing_limit is some(limit) { check_positive(limit, "climber.landing_limit") }
}

fn check_start(position: Vector, pulley: Pulley, field: Str) fails Refusal {
  check_position(position, field)
  check(is_clear_of(position, pulley), field, "at least {clearance} m from its pulley")
}

fn check_position(position: Vector, field: Str) fails Refusal {
  check(position.is_finite() and position.z >= 0.0, field, "finite, and not below the stage")
}
