// Jumps on a taut rope, whose tension changes as soon as the flyer's velocity does.

import vectors { vec3 }
import /counterweight { Act, fitted_rope_length, rehearse }
import /src/cues { Cue }
import /src/landing { Landing }
import /src/rig { Rig, Vector, gravity }
import /src/samples { any_landing, readme_rig, reckless_landing }
import /src/simulation { Frame }
import ./acts { act_on, jump, let_go, path }
import ./reports { force_on, is_about, peak_on }
import ./scenes { Drawn, Metres, Speed }

// The flyer jumps away from the pulley, which takes the rope from 250 N to 432 N.
fn tightening(tick: Int, max_tension: F64) -> Act {
  var rig = readme_rig()
  rig.flyer.position.x = -10.0
  release = let_go(tick, tick, Landing { ..any_landing, max_tension })
  act_on(rig, [jump(tick, tick, vec3(-5.0, 0.0, 1.0)), release], tension: 250.0)
}

test "a release is missed if a jump on its tick takes the tension over its limit" {
  tick = each(0, 5)
  report = rehearse(tightening(tick, 300.0))
  expect is_about(report.frames[tick].flyer_tension, 432.0)
  expect report.outcomes == [:done(tick), :missed(:unmet(:tension))]
  expect is_about(peak_on(report, :flyer_harness).load, 1720.0)
}

test "a release goes if a jump on its tick takes the tension away, and that load still counts" {
  release = let_go(0, 0, Landing { ..any_landing, max_tension: 100.0 })
  cues = [jump(0, 0, vec3(0.0, 0.0, 4.0)), release]
  report = rehearse(act_on(readme_rig(), cues, tension: 400.0))
  expect report.frames[0].flyer_tension == 0.0 and report.outcomes == [:done(0), :done(0)]
  peak = peak_on(report, :flyer_harness)
  expect is_about(peak.load, 400.0) and peak.tick == 0
  expect report.events.map(event => (event.tick, event.kind)) == [(40, :flyer_landed)]
  expect report.events[0].speed.is_near(4.0, 0.01)
}

test "a load that a jump brings on counts from its tick, even if the flyer lets go at once" {
  var act = tightening(5, 500.0)
  act.rig.flyer.harness_limit = 400.0
  report = rehearse(act)
  expect report.outcomes == [:done(5), :done(5)]
  expect is_about(peak_on(report, :flyer_harness).load, 432.0)
  expect report.overloads.map(overload => (overload.tick, overload.anchor)) == [(5, :flyer_harness)]
}

// The flyer stands on a rope that bears `tenths` of their weight, and jumps.
data Takeoff { tenths: Int where 1 <= it <= 9, x: Metres, y: Metres, z: Speed }

fn Takeoff.velocity(self) -> Vector { vec3(F64(@x), F64(@y), F64(@z)) }

fn Takeoff.rig(self, take rig: Rig) -> Rig {
  rig.flyer.position.z = 0.0
  rig.flyer.velocity = Vector.zero()
  rig.rope.length = fitted_rope_length(rig, F64(@tenths) / 10.0 * rig.flyer.mass * gravity)
  rig
}

// Returns the tension that the frame's positions and velocities call for, if its ends were parting
// faster by `error`. The pulleys have to be frictionless.
fn true_tension(rig: Rig, frame: Frame, error: F64) -> F64 {
  if not frame.is_attached { return 0.0 }
  (flyer, climber) = (frame.flyer, frame.climber)
  length = path(rig, flyer.position, climber.position)
  soon =
    path(rig, flyer.position + flyer.velocity * 1e-7, climber.position + climber.velocity * 1e-7)
  damping = 1.0 + rig.rope.damping * ((soon - length) / 1e-7 + error)
  rig.rope.stiffness * max(length / rig.rope.length - 1.0, 0.0) * max(damping, 0.0)
}

type Early = Int where 0 <= it <= 10

// It's proved that a release goes by its frame.
test "whatever the cues, each frame has the tension that its positions and velocities call for" (
  drawn: Drawn,
  takeoff: Takeoff,
  tick: Early,
) {
  var act = drawn.act()
  for edit pulley in act.rig.pulleys { pulley.efficiency = 1.0 }
  act.rig = takeoff.rig(act.rig)
  act.cues.push(jump(tick, act.ticks, takeoff.velocity()))
  report = rehearse(act)

  // Damping goes by the velocities from the middle of the last substep.
  half_substep = 0.5 / simulation.substep_rate(act.rig)
  for at, frame in report.frames {
    before = max(at - 1, 0)
    kicks = force_on(report, :flyer, before) / act.rig.flyer.mass
      + force_on(report, :climber, before) / act.rig.climber.mass
    error = (3.0 * gravity + kicks) * half_substep
    (least, most) = (true_tension(act.rig, frame, -error), true_tension(act.rig, frame, error))
    expect least - 1e-6 <= frame.flyer_tension <= most + 1e-6
    expect least - 1e-6 <= frame.climber_tension <= most + 1e-6
  }
}

test "a jump loads each anchor as starting at its velocity does, and as standing did before it" (
  drawn: Drawn,
  takeoff: Takeoff,
) {
  release = each(List<Cue>(), [let_go(0, 0, reckless_landing)])
  standing = Act { rig: takeoff.rig(drawn.act().rig), tick_seconds: 1e-6, ticks: 1 }
  var moving = Act { ..standing, cues: release }
  moving.rig.flyer.velocity = takeoff.velocity()

  (before, after) = (rehearse(standing).loads[0], rehearse(moving).loads[0])
  jumping = Act { ..standing, cues: [jump(0, 0, takeoff.velocity())] + release }
  for index, load in rehearse(jumping).loads[0] {
    expect is_about(load, max(before[index], after[index]))
  }
}
