// Cues to let go, in whole acts.

import vectors { vec3 }
import /counterweight { Act, rehearse }
import /src/cues { Cue }
import /src/landing { Condition, Landing }
import /src/refusal { Refusal }
import /src/rig { gravity }
import /src/samples { any_landing, plain_rig, readme_rig, reckless_landing }
import ./acts { act_on, climb, drop, hold, let_go }
import ./reports { load_on, loads_on, peak_on }

// The flyer hangs still at 2 m.
fn hanging_act(ticks: Int, cues: [Cue]) -> Act {
  var rig = plain_rig()
  rig.rope.length = 20.0 / (1.0 + 60.0 * gravity / rig.rope.stiffness)
  rig.rope.damping = 0.5
  Act { rig, tick_seconds: 0.01, ticks, cues }
}

test "the flyer lets go on time if the landing is fine, and the rope goes dead" {
  report = rehearse(hanging_act(100, [let_go(10, 50, any_landing)]))
  expect report.outcomes == [:done(10)]
  expect report.frames[10].is_attached and not report.frames[11].is_attached
  expect load_on(report, :rope, 10).is_near(60.0 * gravity, 1e-6)
  expect loads_on(report, :rope)[11..].all(load => load == 0.0)
  expect report.events.map(event => (event.tick, event.kind)) == [(73, :flyer_landed)]
}

test "the loads that the flyer lets go of count in that tick" {
  tick = each(0, 3)
  var rig = readme_rig()
  rig.flyer.position.z = 1.0
  rig.flyer.harness_limit = 500.0
  hanging = Act { ..act_on(rig, [], tension: 55.0 * gravity), ticks: 10 }
  report = rehearse(Act { ..hanging, cues: [let_go(tick, tick, any_landing)] })

  expect peak_on(report, :flyer_harness).load.is_near(55.0 * gravity, 1e-6)
  expect report.overloads.all(overload => overload.anchor is :flyer_harness)
  expect report.overloads.map(overload => overload.tick) == List.filled_by(tick + 1, n => Int(n))
  for index, load in rehearse(hanging).loads[tick] {
    expect report.loads[tick][index] >= load - 1e-6
  }
}

test "there's no slack between the performers once the flyer has let go" {
  var act = hanging_act(50, [let_go(0, 0, any_landing)])
  act.rig.flyer.velocity.z = 3.0
  expect rehearse(act).frames.all(frame => frame.slack == 0.0)
}

test "the flyer waits to be lowered far enough" {
  lower = climb(0, 300, 9.8, 1.0)
  report =
    rehearse(hanging_act(300, [lower, let_go(0, 299, Landing { ..any_landing, max_height: 0.5 })]))
  :done(tick) = report.outcomes[1] else panic("the cue was missed")
  expect report.frames[tick].flyer.position.z <= 0.5 < report.frames[tick - 1].flyer.position.z
}

test "any one unmet condition keeps the flyer on the rope, and is named" {
  // From 2 m, the flyer would land at 6.263 m/s.
  (unmet, met, condition) = each(
    (
      Landing { ..any_landing, max_height: 1.99 },
      Landing { ..any_landing, max_height: 2.01 },
      Condition.height,
    ),
    (
      Landing { ..any_landing, max_speed: 6.26 },
      Landing { ..any_landing, max_speed: 6.27 },
      Condition.speed,
    ),
    (
      Landing { ..any_landing, x: 3.0, y: 4.0, radius: 4.99 },
      Landing { ..any_landing, x: 3.0, y: 4.0, radius: 5.0 },
      Condition.spot,
    ),
    (
      Landing { ..any_landing, max_tension: 588.0 },
      Landing { ..any_landing, max_tension: 589.0 },
      Condition.tension,
    ),
  )

  report = rehearse(hanging_act(30, [let_go(0, 20, unmet)]))
  expect report.outcomes == [:missed(:unmet(condition))] and report.missed_cues == [0]
  expect report.frames.all(frame => frame.is_attached)
  expect rehearse(hanging_act(30, [let_go(0, 20, met)])).outcomes == [:done(0)]
}

test "the flyer doesn't drop the climber, even one who steps off on that very tick" {
  report = rehearse(hanging_act(100, [let_go(10, 99, any_landing), drop(10), hold(40)]))
  expect report.outcomes[0] == :done(40)

  var weak = hanging_act(20, [let_go(10, 19, any_landing)])
  weak.rig.climber.strength = 700.0
  expect rehearse(weak).outcomes == [:missed(:unmet(:climber_secure))]

  fall = rehearse(hanging_act(200, [let_go(10, 10, reckless_landing), drop(10)]))
  expect fall.events.map(event => event.kind) == [:flyer_landed, :climber_landed]
}

test "the flyer may let go once a weak climber has climbed down to the stage" {
  var rig = readme_rig()
  rig.climber.position.z = 2.0
  rig.climber.strength = 700.0
  cues = [climb(0, 150, 0.0, 1.0), let_go(200, 299, any_landing)]
  act = Act { ..act_on(rig, cues), ticks: 300 }
  expect rehearse(act).outcomes == [:done(126), :done(200)]
}

test "conditions that only hold after the deadline are too late" {
  report = rehearse(hanging_act(100, [drop(0), let_go(0, 39, any_landing), hold(40)]))
  expect report.missed_cues == [1] and report.frames[99].is_attached
}

test "the flyer only lets go once" {
  cues = [let_go(5, 5, any_landing), let_go(5, 5, any_landing), let_go(8, 9, any_landing)]
  expect rehearse(hanging_act(10, cues)).outcomes
    == [:done(5), :missed(:already_let_go), :missed(:already_let_go)]
}

test "a flyer who lets go of a swing really lands on the mat, and no faster than was stated" {
  (x, y) = each((1.8, 2.4), (-1.2, -1.6), (0.0, 0.0), (3.0, 4.0))
  mat = Landing { ..any_landing, x, y, radius: 0.2, max_speed: 8.0 }
  var act = hanging_act(800, [let_go(0, 700, mat)])
  act.rig.flyer.velocity = vec3(3.0, 4.0, 0.0)
  act.rig.flyer.traction = 100.0  // So the flyer stops dead on landing.
  report = rehearse(act)

  expect report.missed_cues.is_empty()
  rest = report.frames[799].flyer.position
  expect rest.z == 0.0 and (rest.x - x).hypot(rest.y - y) <= 0.205
  expect report.events.last() is some(event)
    and event.kind is :flyer_landed
    and event.speed <= 8.005
}

test "a landing that makes no sense is refused" {
  landing = each(
    Landing { ..any_landing, x: F64.infinity() },
    Landing { ..any_landing, y: F64.nan() },
    Landing { ..any_landing, radius: -1.0 },
    Landing { ..any_landing, max_height: F64.nan() },
    Landing { ..any_landing, max_speed: -1.0 },
    Landing { ..any_landing, max_tension: F64.nan() },
  )

  expect rehearse(hanging_act(1, [let_go(0, 0, landing)])) fails Refusal { .. }
}
