// The climber's moves and the flyer's jump, in whole acts.

import vectors { vec3 }
import /counterweight { Act, rehearse }
import /src/cues { Cue }
import /src/friction
import /src/rig { gravity }
import /src/samples { plain_rig }
import ./acts { climb, drop, hold, jump }
import ./reports { load_on, loads_on }

// The flyer stands on the stage, and the rope is just not stretched.
fn standing_act(ticks: Int, cues: [Cue]) -> Act {
  var rig = plain_rig()
  rig.flyer.position.z = 0.0
  rig.rope.length = 22.0
  rig.rope.damping = 0.5
  Act { rig, tick_seconds: 0.01, ticks, cues }
}

// A 3 m climb takes 0.5 s to start, 2.45 s at full speed and 0.565 s to ease to 0.1 m/s.
test "climbing down lifts the flyer, and climbing back sets the flyer down" {
  report = rehearse(standing_act(1100, [climb(0, 400, 5.0, 1.0), climb(700, 1099, 8.0, 1.0)]))
  expect report.outcomes == [:done(352), :done(1052)] and report.missed_cues.is_empty()
  expect report.frames[699].flyer.position.z.is_near(3.0 - 60.0 * gravity * 22.0 / 200_000.0, 0.005)
  expect report.frames[1099].flyer.is_standing()
}

test "a dropping climber and the flyer move as Atwood's machine, slowed by the pulleys" {
  efficiency = each(1.0, 0.9)
  var act = standing_act(251, [drop(0)])
  act.rig.rope.stiffness = 2_000_000.0
  for edit pulley in act.rig.pulleys { pulley.efficiency = efficiency }
  frames = rehearse(act).frames

  ratio = friction.pulley_ratio(efficiency, F64(0.5).sqrt()).powi(2)
  expected = gravity * (80.0 - 60.0 * ratio) / (80.0 + 60.0 * ratio)
  expect (frames[250].flyer.velocity.z - frames[150].flyer.velocity.z).is_near(expected, 0.005)
  expect (frames[250].climber.velocity.z - frames[150].climber.velocity.z).is_near(-expected, 0.005)
}

test "friction holds two performers of nearly the same weight still" {
  var act = standing_act(300, [drop(0)])
  act.rig.flyer.position.z = 2.0
  act.rig.rope.length = 19.94
  act.rig.climber.mass = 62.0
  expect rehearse(act).frames[299].climber.position.z < 7.5

  for edit pulley in act.rig.pulleys { pulley.efficiency = 0.9 }
  expect rehearse(act).frames[299].climber.position.z.is_near(8.0, 0.01)
}

test "a climber who grabs the ladder mid-drop throws the flyer into slack, and then a catch" {
  report = rehearse(standing_act(330, [drop(0), hold(250)]))
  late = report.events.filter(event => event.tick >= 250)
  expect late.map(event => event.kind) == [:went_slack, :came_taut]
  expect report.frames[329].climber.velocity.z == 0.0
  expect load_on(report, :ladder, 250) == 5000.0
}

test "the ladder's load counts in the tick on which the climber steps off" {
  tick = each(0, 3)
  loads = loads_on(rehearse(standing_act(5, [drop(tick)])), :ladder)
  expect loads[tick].is_near(80.0 * gravity, 1e-6) and loads[tick + 1] == 0.0
}

test "the ladder starts with the climber's share of the rope's pull, and not the flyer's" {
  var act = standing_act(1, [drop(0)])
  act.rig.flyer.position = vec3(0.0, 5.0, 0.0)
  act.rig.rope.length = 23.0 / (1.0 + 300.0 / act.rig.rope.stiffness)
  expect load_on(rehearse(act), :ladder, 0).is_near(80.0 * gravity - 300.0, 1e-6)
}

test "a climber who drops all the way is reported hitting the stage" {
  report = rehearse(standing_act(360, [drop(0)]))
  landings = report.events.filter(event => event.kind is :climber_landed)
  expect landings.size == 1 and landings[0].speed.is_near((16.0 * gravity / 7.0).sqrt(), 0.05)
}

test "a climber with no real limit on acceleration still climbs" {
  var act = standing_act(400, [climb(0, 399, 5.0, 1.0)])
  act.rig.climber.acceleration = each(1e30, F64.max_value())
  report = rehearse(act)
  expect report.missed_cues.is_empty() and report.frames[399].flyer.position.z > 2.8
  expect load_on(report, :ladder, 399) < 1000.0
}

type Bound = acceleration | strength | speed | height | traction

// The climber goes down a metre, and then sets off upward.
fn act_with(bounds: [Bound], value: F64) -> Act {
  var act = standing_act(200, []), speed = 2.0, height = 9.0
  act.rig.flyer.velocity.y = 1.0
  for bound in bounds {
    match bound {
      :acceleration => act.rig.climber.acceleration = value
      :strength => act.rig.climber.strength = value
      :speed => speed = value
      :height => height = value
      :traction => act.rig.flyer.traction = value
    }
  }

  Act { ..act, cues: [climb(0, 160, 7.0, speed), climb(160, 199, height, 1.0)] }
}

type Exponent = Int where 10 <= it <= 308

test "numbers that are too large to matter give the same act, however large they are" (
  bounds: List<Bound>,
  exponent: Exponent,
) {
  large = rehearse(act_with(bounds, 1e9))
  larger = rehearse(act_with(bounds, F64(10.0).pow(F64(exponent))))
  expect larger.outcomes == large.outcomes and larger.frames.size == large.frames.size
  for tick, frame in larger.frames {
    expected = large.frames[tick]
    expect (frame.flyer.position - expected.flyer.position).length() < 1e-4
    expect (frame.climber.position - expected.climber.position).length() < 1e-4
    expect frame.is_climber_secure == expected.is_climber_secure
  }
}

test "a climb that's late is missed, and carries on" {
  report = rehearse(standing_act(500, [climb(0, 351, 5.0, 1.0)]))
  expect report.outcomes == [:missed(:not_arrived)] and report.missed_cues == [0]
  expect report.frames[499].climber.position.z.is_near(5.0, 1e-6)
}

test "a climber who can't lift the flyer misses the climb" {
  var act = standing_act(500, [climb(0, 499, 5.0, 1.0)])
  act.rig.flyer.mass = 120.0
  act.rig.climber.strength = 200.0
  expect rehearse(act).outcomes == [:missed(:not_arrived)]
}

test "a climb is interrupted by the next cue, unless it ends on that tick or is already late" {
  for (deadline, next, outcome) in [
    (400, 351, cues.Outcome.missed(:interrupted)),
    (400, 352, :done(352)),
    (100, 101, :missed(:not_arrived)),
  ] {
    report = rehearse(standing_act(500, [hold(next), climb(0, deadline, 5.0, 1.0)]))
    expect report.outcomes == [:done(next), outcome]
  }
}

test "a climb to where the climber is already is done at once" {
  expect rehearse(standing_act(9, [climb(3, 3, 8.0, 1.0), drop(3)])).outcomes
    == [:done(3), :done(3)]
}

test "a jump waits for the flyer to land, until its deadline" {
  up = vec3(0.0, 0.0, 2.0)
  report = rehearse(standing_act(100, [jump(0, 0, up), jump(0, 0, up), jump(5, 50, up)]))
  expect report.outcomes == [:done(0), :missed(:not_standing), :done(41)]
  expect report.frames[20].flyer.position.z.is_near(0.4 - gravity * 0.02, 1e-9)
}

test "a cue after the end is missed" {
  expect rehearse(standing_act(10, [drop(9), hold(10)])).outcomes
    == [:done(9), :missed(:not_reached)]
}

test "a cue starts on its own tick if the act gets that far, whenever it's done" {
  report = rehearse(standing_act(400, [climb(5, 399, 5.0, 1.0), drop(399), hold(400)]))
  expect report.starts == [5, 399, none] and report.outcomes[0] == :done(357)
}

test "a cue that makes no sense is refused" {
  (cue, field) = each(
    (hold(-1), "cues[1].tick"),
    (climb(5, 4, 1.0, 1.0), "cues[1].deadline"),
    (climb(0, 0, -1.0, 1.0), "cues[1].move.climb.height"),
    (climb(0, 0, 1.0, 0.0), "cues[1].move.climb.speed"),
    (jump(0, 0, vec3(1.0, 0.0, 0.0)), "cues[1].move.jump"),
    (jump(0, 0, vec3(F64.nan(), 0.0, 1.0)), "cues[1].move.jump"),
  )

  _ = rehearse(standing_act(1, [hold(0), cue])) catch refusal {
    expect refusal.field == field
    return
  }

  panic("the cue was accepted")
}
