// Predicts whether the climber is secure, which is whether the flyer could safely let go.

import ./motion { Motion }
import ./rig { Climber, gravity }
import ./steering { Climb, Grip, gentle_hold_time, slowing_distance, stoppable_speed }

// Whether the climber is standing, or would stop above the stage with this grip and no rope. A
// climb that eases to rest on the stage counts as stopping.
pub fn is_secure(motion: Motion, climber: Climber, grip: Grip) -> Bool {
  // Nobody in the air is secure who is off the ladder, or hasn't the strength or the room to stop.
  claim if result {
    motion.is_standing() or (grip is not :off and could_grab(motion, climber))
  }

  claim if result and not motion.is_standing() and grip is :climbing(_) {
    stops_at(motion, climber.acceleration)
  }

  claim if motion.is_standing() { result }
  claim if grip is :holding and motion.velocity.z == 0.0 and 0.0 <= motion.position.z <= 1e6 {
    if gravity <= climber.strength / climber.mass <= 1e6 { result }
  }

  if motion.is_standing() { return true }

  descent = min(motion.velocity.z, 0.0)
  match grip {
    :off => false
    :holding => can_stop(descent, full_braking(climber), motion.position.z)
    :holding_gently(speed) => {
      can_stop(descent, full_braking(climber), motion.position.z)
        and can_stop(max(descent, -speed), speed / gentle_hold_time, motion.position.z)
    }
    :climbing(climbing) => {
      can_stop(descent, full_braking(climber), motion.position.z)
        and can_stop(descent, climber.acceleration, motion.position.z)
        and can_end_unaided(climbing.climb, motion, climber)
    }
  }
}

// Whether full strength would bear the climber's weight, and end any descent above the stage.
pub spec fn could_grab(motion: Motion, climber: Climber) -> Bool {
  stops_at(motion, climber.strength / climber.mass - gravity)
}

spec fn stops_at(motion: Motion, deceleration: F64) -> Bool {
  (height, rising) = (motion.position.z, motion.velocity.z)
  deceleration >= 0.0 and not (rising < 0.0 and rising * rising > 2.0 * deceleration * height)
}

// How quickly the climber's full strength can slow a descent with no rope, in m/s².
fn full_braking(climber: Climber) -> F64 { climber.strength / climber.mass - gravity }

fn can_stop(speed: F64, deceleration: F64, distance: F64) -> Bool {
  deceleration >= 0.0 and speed * speed <= 2.0 * deceleration * distance
}

// A climb counts on slowing at the climber's `acceleration`. Without the rope, a weak climber can't
// slow a descent that fast, and overshoots. This says whether there's room for that.
fn can_end_unaided(climb: Climb, motion: Motion, climber: Climber) -> Bool {
  speed = fastest_descent(climb, motion, climber)
  can_stop(speed, full_braking(climber), climb.height + slowing_distance(speed, climber))
}

// Returns the downward speed at which the climb will start to slow, with no rope.
fn fastest_descent(climb: Climb, motion: Motion, climber: Climber) -> F64 {
  downward = min(climber.acceleration, climber.strength / climber.mass + gravity)

  // The descent is like one from rest, this far above the climb's height.
  var above = motion.position.z + motion.velocity.z.powi(2) / (2.0 * downward) - climb.height
  if motion.position.z < climb.height {
    // A climb up can overshoot too, and then has to come back down.
    gained = 2.0 * max(full_braking(climber), 0.0) * (climb.height - motion.position.z)
    rising = min((motion.velocity.z.powi(2) + gained).sqrt(), climb.speed)
    above = max(above, rising.powi(2) / (2.0 * downward) - slowing_distance(rising, climber))
  }

  // Gathering the speed and losing it take up that distance between them.
  both = 1.0 / (1.0 / downward + 1.0 / climber.acceleration)
  min(stoppable_speed(max(above, 0.0), both), climb.speed)
}
