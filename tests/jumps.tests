// Jumps on a taut rope, whose tension changes as soon as the flyer's velocity does.

import vectors { vec3 }
import /counterweight { Act, rehearse }
import /src/cues { Cue }
import /src/landing { Landing }
import /src/rig { Vector }
import /src/samples { any_landing, readme_rig }
import ./scenes { act_on, is_about }

fn jump(tick: Int, velocity: Vector) -> Cue { Cue { tick, deadline: tick, move: :jump(velocity) } }

fn let_go(tick: Int, max_tension: F64) -> Cue {
  Cue { tick, deadline: tick, move: :let_go(Landing { ..any_landing, max_tension }) }
}

// The flyer jumps away from the pulley, which takes the rope from 250 N to 432 N.
fn tightening(tick: Int, max_tension: F64) -> Act {
  var rig = readme_rig()
  rig.flyer.position.x = -10.0
  act_on(rig, [jump(tick, vec3(-5.0, 0.0, 1.0)), let_go(tick, max_tension)], tension: 250.0)
}

test "a release is missed if a jump on its tick takes the tension over its limit" {
  tick = each(0, 5)
  report = rehearse(tightening(tick, 300.0))
  expect is_about(report.frames[tick].flyer_tension, 432.0)
  expect report.outcomes == [:done(tick), :missed(:unmet(:tension))]
  expect is_about(report.peaks[0].load, 1720.0)
}

test "a release goes if a jump on its tick takes the tension away, and that load still counts" {
  report =
    rehearse(act_on(readme_rig(), [jump(0, vec3(0.0, 0.0, 4.0)), let_go(0, 100.0)], tension: 400.0))
  expect report.frames[0].flyer_tension == 0.0 and report.outcomes == [:done(0), :done(0)]
  expect is_about(report.peaks[0].load, 400.0) and report.peaks[0].tick == 0
  expect report.events.map(event => (event.tick, event.kind)) == [(40, :flyer_landed)]
  expect report.events[0].speed.is_near(4.0, 0.01)
}

test "a load that a jump brings on counts from its tick, even if the flyer lets go at once" {
  var act = tightening(5, 500.0)
  act.rig.flyer.harness_limit = 400.0
  report = rehearse(act)
  expect report.outcomes == [:done(5), :done(5)] and is_about(report.peaks[0].load, 432.0)
  expect report.overloads.map(overload => (overload.tick, overload.anchor)) == [(5, :flyer_harness)]
}
