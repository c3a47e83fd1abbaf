// The README's first example, and the behavior that it warns a rigger about.

import vectors { vec3 }
import /counterweight { Act, Report, rehearse }
import /src/rig { Rig }
import /src/samples { any_landing, readme_rig }
import /src/simulation { EventKind }
import ./acts { act_on, climb, drop, fallback, follow_on, hold, let_go }
import ./reports { expect_landings, has_findings, is_about, landings, load_on, peak_on }

fn first_example(rig: Rig) -> Act { act_on(rig, [drop(10), hold(100)]) }

fn timeline(report: Report) -> List<(Int, EventKind)> {
  report.events.map(event => (event.tick, event.kind))
}

test "the first example has a hard catch and then a slight one, and no finding" {
  report = rehearse(first_example(readme_rig()))
  expect timeline(report) == [
    (10, :came_taut),
    (105, :went_slack),
    (130, :came_taut),
    (151, :went_slack),
    (155, :came_taut),
  ]

  peak = peak_on(report, :flyer_harness)
  expect is_about(peak.load, 1938.0) and peak.tick == 135 and not has_findings(report)
}

test "an act that ends before its catch misses that peak, and leaves the flyer in mid-air" {
  act = first_example(readme_rig())
  early = rehearse(Act { ..act, ticks: 120 })
  expect early.left_in_mid_air == [:flyer] and is_about(peak_on(early, :flyer_harness).load, 951.0)

  late = rehearse(Act { ..act, ticks: 140 })
  expect late.left_in_mid_air.is_empty() and is_about(peak_on(late, :flyer_harness).load, 1938.0)
}

test "a grab puts just the climber's strength on the ladder, which is within a limit that equals it" {
  var act = first_example(readme_rig())
  act.rig.climber.ladder_limit = 2000.0
  report = rehearse(act)
  peak = peak_on(report, :ladder)
  expect peak.load == 2000.0 and peak.tick == 100 and not has_findings(report)

  act.rig.climber.ladder_limit = 1999.0
  overloads = rehearse(act).overloads
  expect overloads.map(overload => overload.tick) == List.filled_by(9, index => 100 + index)
  expect overloads.all(overload => overload.anchor is :ladder)
}

// The climber weighs more than they can hold, and gets no help from the rope.
fn sliding() -> Act {
  var rig = readme_rig()
  rig.climber.strength = 700.0
  act_on(rig, [hold(0)], slack: 20.0)
}

test "a climber who can't hold on is only a finding if the landing is over a limit" {
  var act = sliding()
  report = rehearse(act)
  expect report.outcomes == [:done(0)] and is_about(peak_on(report, :ladder).load, 700.0)
  expect_landings(report, [(:climber_landed, 206, 4.36)])
  expect not has_findings(report)

  act.rig.climber.landing_limit = 3.0
  expect rehearse(act).hard_landings.map(hard => (hard.tick, hard.performer)) == [(206, :climber)]
}

test "a climber who is sliding down the ladder isn't secure, but isn't left in mid-air" {
  report = rehearse(Act { ..sliding(), ticks: 100 })
  last = report.frames[99]
  expect last.climber.position.z.is_near(6.9, 0.05) and not last.is_climber_secure
  expect report.left_in_mid_air.is_empty()
}

test "a stretched rope that can't recoil in time has no tension, with no slack and no event" {
  var rig = readme_rig()
  rig.rope.stiffness = 10_000.0
  rig.rope.damping = 0.5
  rig.climber.mass = 100.0
  rig.climber.strength = 3000.0
  act = act_on(rig, [drop(10), hold(90)])
  report = rehearse(act)
  expect report.frames[96..108].all(frame => frame.flyer_tension == 0.0 and frame.slack == 0.0)
  expect timeline(report) == [(10, :came_taut)]
  expect rehearse(Act { ..act, ticks: 100 }).left_in_mid_air == [:flyer]
}

test "a release that's missed because the flyer has already let go still calls its fallback" {
  var rig = readme_rig()
  rig.flyer.position.z = 2.0
  release = let_go(10, 100, any_landing)
  report = rehearse(act_on(rig, [release, release, fallback(drop(0, 249), 1)]))
  expect report.outcomes == [:done(10), :missed(:already_let_go), :done(101)]
  expect_landings(report, [(:flyer_landed, 39, 6.11), (:climber_landed, 168, 13.29)])
}

// The climber comes down from 2 m, and holds this many ticks after arriving.
fn climb_down_and_hold(delay: Int) -> Report {
  var rig = readme_rig()
  rig.climber.position.z = 2.0
  rehearse(act_on(rig, [climb(0, 249, 0.0, 1.0), follow_on(hold(0, 249), 0, delay)], slack: 10.0))
}

test "a hold as soon as a climb to the stage is done leaves the climber on the ladder" {
  report = climb_down_and_hold(0)
  expect report.outcomes == [:done(126), :done(126)] and landings(report).is_empty()
  expect 0.004 < report.frames[249].climber.position.z < 0.005
  expect is_about(load_on(report, :ladder, 249), 785.0)
}

test "a hold a second after a climb to the stage is done finds the climber standing" {
  report = climb_down_and_hold(50)
  expect report.outcomes == [:done(126), :done(176)] and load_on(report, :ladder, 249) == 0.0
  expect_landings(report, [(:climber_landed, 149, 0.0)])
}

test "a climb into the pulley cuts the act short, and one beside it carries on past" {
  var rig = readme_rig()
  cues = [climb(0, 249, 13.0, 2.0)]
  into = rehearse(act_on(rig, cues, slack: 5.0))
  expect into.cut_short == :climber_hit_pulley and into.frames.size == 94
  expect into.outcomes == [:missed(:not_arrived)]

  rig.climber.position = vec3(8.0, 0.0, 9.0)
  past = rehearse(act_on(rig, cues, slack: 5.0))
  expect past.outcomes == [:done(153)] and not has_findings(past)
}

test "a climber who is dragged up the ladder isn't a finding" {
  var rig = readme_rig()
  rig.flyer.position.z = 9.0
  rig.flyer.harness_limit = 10_000.0
  rig.climber.harness_limit = 10_000.0
  rig.rope.limit = 10_000.0
  for edit pulley in rig.pulleys { pulley.limit = 20_000.0 }
  report = rehearse(act_on(rig, [], slack: 4.0))
  expect report.frames[249].climber.position.z.is_near(9.28, 0.01) and not has_findings(report)
}
