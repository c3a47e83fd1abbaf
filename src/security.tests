import ./motion { Kick }
import ./performers { accelerate_climber, drift_climber }
import ./rig { Vector }
import ./samples { at_height, plain_rig }

const step = 0.001
const kick = Kick { seconds: step }

test "a climber who has grabbed the ladder too late to stop isn't secure" {
  // This climber can brake at 2 m/s², so needs 4 m to stop from 4 m/s.
  climber = Climber { ..plain_rig().climber, strength: 80.0 * (gravity + 2.0) }
  expect is_secure(at_height(4.1, -4.0), climber, :holding)
  expect not is_secure(at_height(3.9, -4.0), climber, :holding)
  expect is_secure(at_height(0.0), climber, :off) and not is_secure(at_height(0.1), climber, :off)
}

test "a weak climber's descent is secure just when it would stop short of the stage" {
  climber = Climber { ..plain_rig().climber, strength: 860.0, acceleration: each(2.0, 30.0) }
  (speed, rising) = (each(2.0, 9.0), each(-1.0, 0.0, 2.0))

  // See how far a descent of 3 m overshoots, when there's plenty of room.
  var motion = at_height(103.0, rising), overshoot = 0.0
  var grip = Grip.climb(Climb { height: 100.0, speed })
  for _ in 0..15_000 {
    _ = accelerate_climber(edit motion, climber, grip, Vector.zero(), kick)
    drift_climber(edit motion, grip, step)
    grip.count_down_onset(motion, step)
    overshoot = max(overshoot, 100.0 - motion.position.z)
  }

  for height in [0.98 * overshoot, 1.02 * overshoot] {
    start = at_height(height + 3.0, rising)
    expect is_secure(start, climber, Grip.climb(Climb { height, speed })) == (height > overshoot)
  }
}

test "a speed that a climb could never reach doesn't count against the climber" {
  climber = Climber { ..plain_rig().climber, acceleration: each(2.0, 1000.0) }
  climb = Climb { height: each(3.0, 7.0), speed: each(100.0, 1e300) }
  expect is_secure(at_height(5.0), climber, Grip.climb(climb))
}
