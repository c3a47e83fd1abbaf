// Whole acts, checked against textbook mechanics.

import math { tau }
import vectors { vec3 }
import ./src/anchors { Anchor }
import ./src/rig { gravity }
import ./src/samples { plain_rig }
import ./tests/acts { drop }
import ./tests/reports { peak_on }

// An act on the plain rig, with a hundred ticks to the second.
fn plain_act(ticks: Int) -> Act { Act { rig: plain_rig(), tick_seconds: 0.01, ticks } }

// The plain rig's flyer weighs this much, and stretches the rope by `sag` when hanging still.
const weight = 60.0 * gravity
const sag = weight / 10_000.0

test "a flyer who hangs at rest stays there" {
  var act = plain_act(200)
  act.rig.flyer.position.z -= sag
  report = rehearse(act)
  expect report.cut_short is none and report.frames.size == 200 and report.events.is_empty()
  for frame in report.frames {
    expect frame.flyer.position.z.is_near(2.0 - sag, 1e-9)
    expect frame.flyer_tension.is_near(weight, 1e-6)
  }
}

test "a small swing has a pendulum's period" {
  var act = plain_act(700)
  act.rig.flyer.position = vec3(0.0, 0.1, 2.0 - sag + 0.0005)
  frames = rehearse(act).frames
  period = tau * ((10.0 + sag) / gravity).sqrt()
  for tick, frame in frames {
    expect frame.flyer.position.y.is_near(0.1 * (tau * F64(tick) * 0.01 / period).cos(), 1e-4)
  }
}

test "a flyer falls freely through the slack, is caught, and bounces back slack" {
  var act = plain_act(100)
  act.rig.flyer.position.z = 3.0
  report = rehearse(act)

  falling = report.frames[40]
  expect falling.flyer.position.z.is_near(3.0 - gravity * 0.08, 1e-9)
  expect falling.slack.is_near(1.0 - gravity * 0.08, 1e-9) and falling.flyer_tension == 0.0

  expect report.events.map(event => (event.tick, event.kind))
    == [(45, :came_taut), (72, :went_slack)]
  for event in report.events { expect event.speed.is_near((2.0 * gravity).sqrt(), 0.01) }
}

test "damping settles a catch" {
  var act = plain_act(800)
  act.rig.flyer.position.z = 3.0
  act.rig.rope.damping = 0.3
  expect rehearse(act).frames[799].flyer_tension.is_near(weight, 1.0)
}

test "a flyer with too much rope lands on the stage" {
  var act = plain_act(100)
  act.rig.rope.length = 25.0
  report = rehearse(act)
  expect report.events.map(event => (event.tick, event.kind)) == [(63, :flyer_landed)]
  expect report.events[0].speed.is_near((4.0 * gravity).sqrt(), 0.01)
  expect report.frames[99].flyer.is_standing()
}

test "running into a pulley cuts the act short" {
  var act = plain_act(500)
  act.rig.flyer.velocity.z = 20.0
  report = rehearse(act)
  expect report.cut_short == :flyer_hit_pulley and report.frames.size == 57

  act = plain_act(500)
  act.rig.flyer = rig.Flyer { ..act.rig.flyer, mass: 200.0, position: vec3(0.0, 0.0, 6.0) }
  act.rig.rope.length = 16.0
  act.rig.climber.strength = 0.0
  expect rehearse(act).cut_short == :climber_hit_pulley
}

test "a hit counts in the middle of a long tick, and in the act's last" {
  (tick_seconds, ticks) = each((1.0, 1), (1.0, 2), (0.01, 57))
  var act = Act { ..plain_act(ticks), tick_seconds }
  act.rig.flyer.velocity.z = 20.0
  expect rehearse(act).cut_short == :flyer_hit_pulley
}

test "either performer's fall cuts the act short as it passes 100 m/s" {
  var act = plain_act(1100)
  act.rig.rope.length = 2000.0
  act.cues = [drop(0)]
  if each(true, false) {
    act.rig.flyer.position.z = 1000.0
  } else {
    act.rig.climber.position.z = 1000.0
  }

  report = rehearse(act)
  expect report.cut_short == :too_fast and report.frames.size == 1020
}

test "a rope that's far too short cuts the act short, and isn't passed off as a path" {
  var act = plain_act(500)
  act.rig.rope.length = 2.0
  expect rehearse(act).cut_short == :too_fast
}

test "bad timing and an impossibly stiff rope are refused" {
  expect rehearse(plain_act(-1)) fails Refusal { field: "ticks", .. }
  expect rehearse(plain_act(0)).frames.is_empty()
  for tick_seconds in [0.0, F64.nan(), 1e300] {
    expect rehearse(Act { ..plain_act(1), tick_seconds }) fails Refusal {
      field: "tick_seconds",
      ..,
    }
  }

  var act = plain_act(1)
  act.rig.rope.stiffness = 1e13
  expect rehearse(act) fails Refusal { field: "rope.stiffness", .. }
}

test "a hanging flyer loads each anchor as statics says" {
  var act = plain_act(10)
  act.rig.flyer.position.z -= sag
  report = rehearse(act)
  corner = weight * F64(2.0).sqrt()
  expected: List<(Anchor, F64)> = [
    (:flyer_harness, weight),
    (:climber_harness, weight),
    (:ladder, 20.0 * gravity),
    (:rope, weight),
    (:pulley(0), corner),
    (:pulley(1), corner),
  ]

  expect report.peaks.map(peak => peak.anchor) == expected.map(row => row.0)
  for (anchor, load) in expected { expect peak_on(report, anchor).load.is_near(load, 1e-6) }
  expect report.overloads.is_empty()
}

test "a catch is as hard as the fall-factor formula says, from bungee to steel, at any tick length" {
  stiffness = each(20_000.0, 200_000.0, 5_000_000.0)
  (tick_seconds, ticks) = each((0.0007, 1500), (0.04, 26), (1.0, 1))
  var act = Act { ..plain_act(ticks), tick_seconds }
  act.rig.rope = rig.Rope { ..act.rig.rope, stiffness, length: 17.0 }
  act.rig.flyer.position.z = 6.0
  act.rig.climber.strength = 1e6

  expected = weight * (1.0 + (1.0 + 2.0 * (stiffness / 17.0) / weight).sqrt())
  expect peak_on(rehearse(act), :flyer_harness).load.is_near(expected, expected * 0.001)
}

test "the bottom of a swing from the horizontal weighs three times the flyer" {
  var act = plain_act(250)
  act.rig.rope.stiffness = 5_000_000.0
  act.rig.flyer.position = vec3(0.0, 10.0, 12.0)
  expect peak_on(rehearse(act), :rope).load.is_near(3.0 * weight, 0.01 * weight)
}

test "an overload that lasts one substep is reported, though no frame shows it" {
  // With one substep to a tick, the frames show every tension that the rope ever has.
  var fine = Act { ..plain_act(700), tick_seconds: 0.001 }
  fine.rig.flyer.position.z = 3.0
  tensions = rehearse(fine).frames.map(frame => frame.flyer_tension)
  limit = tensions.sorted_by(tension => -tension)[1]
  expect tensions.count(tension => tension > limit) == 1

  var act = Act { ..fine, tick_seconds: 0.1, ticks: 7 }
  act.rig.flyer.harness_limit = limit
  report = rehearse(act)
  expect report.frames.all(frame => frame.flyer_tension < limit)
  expect report.overloads.map(overload => (overload.tick, overload.anchor)) == [(5, :flyer_harness)]
}

test "each anchor is judged by its own limit" {
  var act = plain_act(70)
  act.rig.flyer.position.z = 3.0
  for edit pulley in act.rig.pulleys { pulley.efficiency = 0.9 }
  peak = rehearse(act).peaks[each(0..6)]
  limit = peak.load * 0.99
  match peak.anchor {
    :flyer_harness => act.rig.flyer.harness_limit = limit
    :climber_harness => act.rig.climber.harness_limit = limit
    :ladder => act.rig.climber.ladder_limit = limit
    :rope => act.rig.rope.limit = limit
    :pulley(index) => act.rig.pulleys[index].limit = limit
  }

  overloads = rehearse(act).overloads
  expect overloads.has(Reading { ..peak, limit })
  expect overloads.all(overload => overload.anchor == peak.anchor and overload.load > limit)
}

test "friction leaves less of a catch for each anchor along the rope" {
  var act = plain_act(70)
  act.rig.flyer.position.z = 3.0
  for edit pulley in act.rig.pulleys { pulley.efficiency = 0.8 }
  report = rehearse(act)

  drag = F64(0.5).sqrt() / 9.0
  kept = (1.0 - drag) / (1.0 + drag)
  first = peak_on(report, :flyer_harness).load
  expect peak_on(report, :rope).load == first
  expect peak_on(report, :pulley(0)).load.is_near(first * kept.hypot(1.0), 1.0)
  expect peak_on(report, :pulley(1)).load.is_near(first * kept * kept.hypot(1.0), 1.0)
  expect peak_on(report, :climber_harness).load.is_near(first * kept * kept, 1.0)
  expect peak_on(report, :ladder).load.is_near(first * kept * kept - 80.0 * gravity, 1.0)
}

test "a fitted rope starts with the tension that was asked for" {
  tension = each(0.0, weight)
  var act = plain_act(1)
  act.rig.flyer.position = vec3(1.0, 2.0, 3.0)
  act.rig.rope.length = 0.0
  act.rig.rope.length = fitted_rope_length(act.rig, tension)
  frame = rehearse(act).frames[0]
  expect frame.flyer_tension.is_near(tension, 1e-6) and frame.slack == 0.0
}

test "a rope is fitted at rest, and damping acts on top of that if the flyer starts out moving" {
  var act = plain_act(1)
  act.rig.rope.damping = 0.3
  act.rig.flyer.velocity.z = -1.0
  act.rig.rope.length = fitted_rope_length(act.rig, weight)
  expect rehearse(act).frames[0].flyer_tension.is_near(1.3 * weight, 1e-6)
}

test "a rope can't be fitted to a bad rig, or to push" {
  expect fitted_rope_length(plain_rig(), -1.0) fails Refusal { field: "tension", .. }
  expect fitted_rope_length(Rig { ..plain_rig(), pulleys: [] }, 0.0) fails Refusal {
    field: "pulleys",
    ..,
  }
}

test "absurd numbers are refused or cut the act short, and never give a finished report of NaNs" {
  wild = each(1e-300, 1e-17, 1e17, 1e160, 1e308)
  var act = plain_act(60)
  act.rig.flyer.position.z = 3.0
  match each(0..9) {
    0 => act.rig.flyer.mass = wild
    1 => act.rig.flyer.position.x = wild
    2 => act.rig.climber.mass = wild
    3 => act.rig.climber.strength = wild
    4 => act.rig.pulleys[0].efficiency = wild
    5 => act.rig.pulleys[1].position.x = wild
    6 => act.rig.rope.length = wild
    7 => act.rig.rope.stiffness = wild
    else => act.rig.rope.damping = wild
  }

  report = rehearse(act) catch _ { return }
  if report.cut_short is not none { return }
  expect report.peaks.all(peak => peak.load.is_finite())
  expect report.frames.all(
    frame => frame.flyer.position.is_finite() and frame.climber.position.is_finite()
  )
}
