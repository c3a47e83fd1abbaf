import ./samples { at_height, plain_rig }
import ./security { is_secure }
import ./steering { Climb }

const step = 0.001
const kick = Kick { seconds: step }

// Runs an 80 kg climber for some milliseconds, and returns the largest load on the ladder.
fn run_climber(edit motion: Motion, take grip: Grip, lift: F64, strength: F64, ms: Int) -> F64 {
  climber = Climber { ..plain_rig().climber, strength }
  var peak = 0.0
  for _ in 0..ms {
    load = accelerate_climber(edit motion, climber, grip, vec3(0.0, 0.0, lift), kick)
    peak = max(peak, load.length())
    drift_climber(edit motion, grip, step)
    grip.count_down_onset(motion, step)
  }

  peak
}

test "a descent ends on the stage" {
  var motion = at_height(0.15, -1.0)
  for is_down in [false, true, true] {
    motion.drift(0.1)
    expect (motion.position.z == 0.0) == is_down
  }
}

test "a standing flyer stays put until the pull beats traction or weight" {
  flyer = plain_rig().flyer
  for (pull, slides, lifts) in [
    (vec3(460.0, 0.0, 0.0), false, false),
    (vec3(480.0, 0.0, 0.0), true, false),
    (vec3(200.0, 0.0, 400.0), true, false),
    (vec3(0.0, 0.0, 580.0), false, false),
    (vec3(0.0, 0.0, 600.0), false, true),
  ] {
    var motion = at_height(0.0)
    accelerate_flyer(edit motion, flyer, pull, step)
    expect (motion.velocity.x > 0.0) == slides and motion.is_standing() != lifts
  }
}

test "the ladder carries what the rope doesn't, unless the stage does" {
  for (height, lift, load) in [
    (5.0, 300.0, 80.0 * gravity - 300.0),
    (5.0, 1000.0, 1000.0 - 80.0 * gravity),
    (0.0, 1000.0, 1000.0 - 80.0 * gravity),
    (0.0, 300.0, 0.0),
  ] {
    var motion = at_height(height)
    expect run_climber(edit motion, :holding, lift, 1500.0, 100).is_near(load, 1e-6)
    expect motion == at_height(height)
  }
}

test "the force that an act starts with is that of a climber who holds still" {
  var motion = at_height(each(0.0, 5.0))
  climber = Climber {
    ..plain_rig().climber,
    position: motion.position,
    strength: each(100.0, 5000.0),
  }

  pull = vec3(30.0, 40.0, each(-200.0, 300.0, 1000.0))
  now = ladder_force_now(motion, climber, :holding, pull)
  held = accelerate_climber(edit motion, climber, :holding, pull, kick)
  expect (ladder_force_at_rest(climber, pull) - held).length() < 1e-6
  expect (now - held).length() < 1e-6
}

test "a pull that beats the climber's strength drags the climber up" {
  var motion = at_height(5.0)
  expect run_climber(edit motion, :holding, 80.0 * gravity + 580.0, 500.0, 1000) == 500.0
  expect motion.velocity.z.is_near(1.0, 1e-9)
}

test "a climber who is off the ladder falls, and it still takes the sideways pull" {
  var motion = at_height(5.0)
  pull = vec3(30.0, 40.0, 0.0)
  load = accelerate_climber(edit motion, plain_rig().climber, :off, pull, Kick { seconds: 0.5 })
  expect load.length() == 50.0 and motion.velocity == vec3(0.0, 0.0, -gravity / 2.0)
}

test "a climb keeps to its speed and acceleration, and stops at its height" {
  (from, to) = each((0.0, 3.0), (3.0, 0.0), (5.0, 2.0))
  climb = Climb { height: to, speed: 1.0 }
  var motion = at_height(from)

  // Three metres at 1 m/s, and half a second for starting and stopping at 2 m/s².
  peak = run_climber(edit motion, Grip.climb(climb), 0.0, 1500.0, 2000)
  expect motion.velocity.z.abs() == 1.0 and peak <= 80.0 * (gravity + 2.0) + 1e-6
  _ = run_climber(edit motion, Grip.climb(climb), 0.0, 1500.0, 1400)
  expect not climb.is_finished(motion)
  _ = run_climber(edit motion, Grip.climb(climb), 0.0, 1500.0, 200)
  expect climb.is_finished(motion)
  _ = run_climber(edit motion, Grip.climb(climb), 0.0, 1500.0, 2000)
  expect motion.position.z.is_near(to, 1e-9)
}

test "a hold from 0.1 m/s stops evenly in 0.05 s, and so needs 2.5 mm" {
  (height, has_room) = each((0.0026, true), (0.0024, false))
  var motion = at_height(height, -0.1)
  grip = Grip.hold(motion)
  expect is_secure(motion, plain_rig().climber, grip) == has_room
  expect run_climber(edit motion, grip, 0.0, 5000.0, 51).is_near(80.0 * (gravity + 2.0), 1e-6)
  expect motion.velocity.z == 0.0 and motion.is_standing() != has_room
}

test "a climber who is torn from a gentle hold stops again with full strength" {
  var motion = at_height(5.0, 1.0)
  expect run_climber(edit motion, :holding_gently(0.01), 0.0, 2000.0, 100) == 2000.0
  expect motion.velocity.z == 0.0
}
