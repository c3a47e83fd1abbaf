// Checks each release against what really happens afterward. Nothing here calls a prediction.

import vectors { vec3 }
import /counterweight { Act, rehearse }
import /src/cues { Cue }
import /src/landing { Landing }
import /src/motion { Motion }
import /src/rig { Vector, gravity }
import /src/samples { any_landing, readme_rig, reckless_landing }
import ./acts { act_on, climb, drop, hold, is_climbing_to_stage, jump, let_go }
import ./scenes { Drawn, Mat, Percent }

data Aftermath {
  // Where and how fast the flyer came down.
  spot: Vector,
  speed: F64,
  // How near the climber came to the stage, and how hard the climber hit it, or else 0.
  climber_lowest: F64,
  climber_impact: F64,
}

// A landing is noticed at the end of a substep, which is 1 ms at most.
const speed_tolerance = 0.01
const spot_tolerance = 0.01

// Has the flyer let go on this tick, come what may, with no cues after it. Returns none if someone
// runs into a pulley.
fn aftermath(act: Act, tick: Int) -> Aftermath? {
  var cues = act.cues.filter(cue => cue.tick <= tick and cue.move is not :let_go(_))
  for edit cue in cues { cue.deadline = min(cue.deadline, tick) }
  cues.push(let_go(tick, tick, reckless_landing))
  report = rehearse(Act { ..act, cues, ticks: tick + 1000 })
  if report.cut_short is not none { return none }

  frames = report.frames[tick..]
  events = report.events.filter(event => event.tick >= tick)
  var last = frames[0].flyer, speed = speed_after_hop(last)
  if events.first_where(event => event.kind is :flyer_landed) is some(landed) {
    last = report.frames[landed.tick].flyer
    speed = landed.speed
  } else {
    expect frames.all(frame => frame.flyer.position.z <= 0.001)
  }

  // The flyer slides on, so the spot comes from the last frame in the air and the speed gained.
  sinking = (speed.powi(2) - last.velocity.x.powi(2) - last.velocity.y.powi(2)).abs().sqrt()
  spot = last.position + last.velocity * ((last.velocity.z + sinking) / gravity)

  var impact = 0.0
  if events.first_where(event => event.kind is :climber_landed) is some(landed) {
    impact = landed.speed
  } else if frames.find_where(frame => frame.climber.is_standing()) is some(down) and down > 0 {
    impact = speed_after_hop(frames[down - 1].climber)
  }

  // A climb to height 0 is meant to end on the stage, so long as it has come to rest.
  if is_climbing_to_stage(act, tick) and impact <= speed_tolerance { impact = 0.0 }
  Aftermath {
    spot,
    speed,
    climber_lowest: try frames.map(frame => frame.climber.position.z).min(),
    climber_impact: impact,
  }
}

// A hop of up to 1 mm ends with no landing to give its speed, so it's taken as a free fall.
fn speed_after_hop(motion: Motion) -> F64 {
  (motion.velocity.length_squared() + 2.0 * gravity * motion.position.z).sqrt()
}

// Returns the tick on which the flyer lets go, if this is the act's only cue to.
fn release(act: Act, tick: Int, deadline: Int, landing: Landing) -> Int? {
  var cues = act.cues.filter(cue => cue.move is not :let_go(_))
  cues.push(let_go(tick, deadline, landing))
  report = rehearse(Act { ..act, cues, ticks: deadline + 1 })
  if report.outcomes[cues.size - 1] is :done(when) { when } else { none }
}

test "after any release, the flyer lands as was stated and the climber doesn't fall" (
  drawn: Drawn,
  mat: Mat,
  start: Percent,
) {
  (act, landing) = (drawn.act(), mat.landing())
  tick = release(act, act.ticks * start / 100, act.ticks, landing) else return
  after = aftermath(act, tick) else return
  expect after.speed <= landing.max_speed + speed_tolerance
  expect (after.spot.x - landing.x).hypot(after.spot.y - landing.y)
    <= landing.radius + spot_tolerance
  expect after.climber_impact == 0.0 or landing.allows_falling_climber
}

fn expect_exact_verdict(act: Act, tick: Int) {
  after = aftermath(act, tick) else return
  snug = Landing {
    ..reckless_landing,
    x: after.spot.x,
    y: after.spot.y,
    radius: spot_tolerance,
    max_speed: after.speed + speed_tolerance,
  }

  expect release(act, tick, tick, snug) == tick
  if after.speed > speed_tolerance {
    expect release(act, tick, tick, Landing { ..snug, max_speed: after.speed - speed_tolerance })
      is none
  }

  is_allowed = release(act, tick, tick, any_landing) == tick
  if after.climber_impact > 0.0 { expect not is_allowed }
  if after.climber_lowest > spot_tolerance { expect is_allowed }
}

test "on any tick, the flyer may let go just if what would really follow is allowed" (
  drawn: Drawn,
  start: Percent,
) {
  act = drawn.act()
  expect_exact_verdict(act, act.ticks * start / 100)
}

test "on any tick, the flyer's limit allows a release just if the real landing is within it" (
  drawn: Drawn,
  start: Percent,
) {
  var act = drawn.act()
  tick = act.ticks * start / 100
  after = aftermath(act, tick) else return

  // Any earlier release is left out, so the limit can't change what leads up to this one.
  act.rig.flyer.landing_limit = after.speed + speed_tolerance
  expect release(act, tick, tick, reckless_landing) == tick
  if after.speed > speed_tolerance {
    act.rig.flyer.landing_limit = after.speed - speed_tolerance
    expect release(act, tick, tick, reckless_landing) is none
  }
}

fn readme_act(cues: [Cue]) -> Act { Act { ..act_on(readme_rig(), cues), ticks: 400 } }

test "a climber who begins a gentle climb too late in a drop isn't secure" {
  act = readme_act([drop(0), climb(130, 399, 2.0, 1.0)])
  landed = rehearse(act).events.first_where(event => event.kind is :climber_landed)
    else panic("the climber stopped in time")
  expect release(act, 130, 399, any_landing) == landed.tick + 1

  // A grab with full strength would have been in time.
  expect release(readme_act([drop(0), hold(130)]), 130, 399, any_landing) == 130
}

test "a climber who is setting off on a climb that only the rope can stop isn't secure" {
  var act = readme_act([climb(0, 399, 1.0, 2.0)])
  act.rig.climber.strength = 820.0
  expect aftermath(act, 0) is some(after) and after.climber_impact > 1.0

  tick = release(act, 0, 399, any_landing) else panic("the flyer never let go")
  expect tick > 200 and aftermath(act, tick)?.climber_impact == 0.0
}

test "a climber is judged rightly all through a climb, however strong or quick" {
  var act = readme_act([climb(0, 399, each(0.0, 1.0), 3.0), climb(each(120, 300), 399, 4.0, 3.0)])
  act.rig.climber.strength = each(860.0, 2000.0)
  act.rig.climber.acceleration = each(2.0, 30.0)
  for tick in 0..350 by 10 { expect_exact_verdict(act, tick) }
}

test "a weak climber who is hoisted past a climb's height, and would fall back, isn't secure" {
  var act = readme_act([climb(0, 399, 4.0, 6.0)])
  act.rig.flyer.mass = 200.0
  act.rig.flyer.position.z = 9.0
  act.rig.climber.position.z = 0.0
  act.rig.climber.strength = 790.0
  act.rig.climber.acceleration = 1000.0
  expect aftermath(act, 35) is some(after) and after.climber_impact > 1.0
  expect release(act, 35, 35, any_landing) is none
}

test "a release in a hop that's too low for a landing is judged like any other" {
  hop = jump(0, 0, vec3(1.0, 0.0, 0.13))
  expect_exact_verdict(readme_act([hop]), each(0, 1))
}
