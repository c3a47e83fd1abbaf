// Laws of physics, tried on generated acts. None of this calls the library's own mechanics.

import vectors { vec3 }
import /counterweight { Act, fitted_rope_length, rehearse }
import /src/rig { Rig, Vector, gravity }
import /src/samples { plain_rig }
import /src/simulation { Frame }
import ./acts { climber_move, path }
import ./reports { force_on, load_on }
import ./scenes { Drawn, DrawnPulley, Scene }

fn stretch(rig: Rig, frame: Frame) -> F64 {
  path(rig, frame.flyer.position, frame.climber.position) - rig.rope.length
}

// With friction, the spans' tensions differ, and the rope holds a little more than this counts.
fn energy(rig: Rig, frame: Frame) -> F64 {
  stretched = if frame.is_attached { max(stretch(rig, frame), 0.0) } else { 0.0 }
  var total = 0.5 * rig.rope.stiffness / rig.rope.length * stretched.powi(2)
  for (mass, motion) in [(rig.flyer.mass, frame.flyer), (rig.climber.mass, frame.climber)] {
    total += mass * (gravity * motion.position.z + 0.5 * motion.velocity.length_squared())
  }

  total
}

// In joules. It's the work of lifting a performer by a few millimetres.
const energy_tolerance = 3.0

fn expect_passive_rope(scene: Scene) {
  act = scene.act()
  frames = rehearse(act).frames
  for frame in frames {
    expect energy(act.rig, frame) <= energy(act.rig, frames[0]) + energy_tolerance
    expect_honest_rope(act.rig, frame)
  }
}

fn expect_honest_rope(rig: Rig, frame: Frame) {
  spare = if frame.is_attached { max(-stretch(rig, frame), 0.0) } else { 0.0 }
  expect frame.flyer_tension >= 0.0 and frame.climber_tension >= 0.0
  expect frame.slack.is_near(spare, 1e-9)
  if spare > 1e-9 or not frame.is_attached {
    expect frame.flyer_tension == 0.0 and frame.climber_tension == 0.0
  }
}

test "nobody gains energy, and rope with length to spare has no tension" (scene: Scene) {
  expect_passive_rope(scene)
}

test "whatever the cues, energy only comes from a climb or a jump" (drawn: Drawn) {
  act = drawn.act()
  report = rehearse(act)
  var allowed = energy(act.rig, rehearse(Act { ..act, ticks: 1, cues: [] }).frames[0])
  for tick, frame in report.frames {
    for index, cue in act.cues {
      if cue.move is :jump(velocity) and report.outcomes[index] == :done(tick) {
        allowed += 0.5 * act.rig.flyer.mass * velocity.length_squared()
      }
    }

    // A climb's work is done against the ladder, so this checks the ladder's load too.
    if tick > 0 and climber_move(act, tick - 1) is :climb(_) {
      moved = (frame.climber.position - report.frames[tick - 1].climber.position).length()
      allowed += load_on(report, :ladder, tick - 1) * moved
    }

    expect energy(act.rig, frame) <= allowed + energy_tolerance
    expect_honest_rope(act.rig, frame)

    // Energy that's been lost never comes back. It's only counted exactly while the rope holds
    // none.
    if frame.slack > 0.0 or not frame.is_attached { allowed = min(allowed, energy(act.rig, frame)) }
  }
}

test "whatever the cues, the loads are enough to account for how each performer moves" (
  drawn: Drawn,
) {
  act = drawn.act()
  report = rehearse(act)
  for tick in 1..report.frames.size {
    (before, after) = (report.frames[tick - 1], report.frames[tick])
    for (mass, from, to, most) in [
      (act.rig.flyer.mass, before.flyer, after.flyer, force_on(report, :flyer, tick - 1)),
      (act.rig.climber.mass, before.climber, after.climber, force_on(report, :climber, tick - 1)),
    ] {
      // The stage isn't an anchor, so leave out a performer who was within a tick's reach of it.
      if from.position.z <= (1.0 + from.velocity.length()) * act.tick_seconds { continue }
      var acceleration = (to.velocity - from.velocity) / act.tick_seconds
      acceleration.z += gravity
      expect mass * acceleration.length() <= most + 1e-6
    }
  }
}

test "a bungee that's pinned by a stiff pulley gives no energy" {
  expect_passive_rope(Scene {
    pulleys: [DrawnPulley { x: 3, y: 3, loss_percent: 27 }],
    cord: :bungee,
    is_damped: false,
    slack_decimetres: 0,
    flyer_mass: 71,
    flyer_height: 6,
    flyer_speed: (0, -1, 2),
    climber_mass: 53,
    climber_height: 7,
    drop_tick: 1,
  })
}

// The flyer hangs at rest, with the least energy that there can be, and is given this velocity. So
// any greater speed later on is energy from nowhere, however small the nudge.
fn expect_no_growth(take rig: Rig, nudge: Vector, seconds: Int) {
  rig.rope.length = fitted_rope_length(rig, rig.flyer.mass * gravity)
  rig.flyer.velocity = nudge
  for frame in rehearse(Act { rig, tick_seconds: 0.1, ticks: 10 * seconds }).frames {
    expect frame.flyer.velocity.length() <= 1.002 * nudge.length()
  }
}

test "a bounce on rope that's pinned by a pulley doesn't grow" {
  var rig = plain_rig()
  rig.flyer.position.z = 10.5
  rig.rope.stiffness = 3000.0
  for edit pulley in rig.pulleys { pulley.efficiency = 0.8 }
  expect_no_growth(rig, vec3(0.0, 0.0, 0.02), 120)
}

test "on any rig, a hanging flyer who is nudged never goes faster than the nudge" (drawn: Drawn) {
  set_time_limit(300s)
  var rig = drawn.act().rig
  nudge = rig.flyer.velocity * 0.01 + vec3(0.0, 0.0, 0.005)
  rig.flyer.velocity = Vector.zero()
  rig.flyer.position = rig.pulleys[0].position - vec3(0.0, 0.0, 1.0 + rig.flyer.position.z)
  rig.climber.strength = 1e6
  rig.rope.damping = 0.0
  expect_no_growth(rig, nudge, 10)
}

fn expect_no_loss(scene: Scene) {
  var act = Scene { ..scene, is_damped: false, drop_tick: 0 }.act()
  for edit pulley in act.rig.pulleys { pulley.efficiency = 1.0 }

  // Raise the whole rig, so that nobody reaches the stage.
  act.rig.flyer.position.z += 30.0
  act.rig.climber.position.z += 30.0
  for edit pulley in act.rig.pulleys { pulley.position.z += 30.0 }

  frames = rehearse(act).frames
  for frame in frames {
    expect energy(act.rig, frame).is_near(energy(act.rig, frames[0]), energy_tolerance)
  }
}

test "with nothing to lose it to, nobody loses energy either" (scene: Scene) {
  expect_no_loss(scene)
}

test "repeated hard catches on steel keep their energy" {
  expect_no_loss(Scene {
    pulleys: [DrawnPulley { x: 5, y: 4, loss_percent: 0 }],
    cord: :steel,
    is_damped: false,
    slack_decimetres: 0,
    flyer_mass: 68,
    flyer_height: 7,
    flyer_speed: (5, 5, 5),
    climber_mass: 110,
    climber_height: 8,
    drop_tick: 0,
  })
}

test "an anchor has overloads exactly when its peak is over its limit" (
  scene: Scene,
  drawn: Drawn,
) {
  report = rehearse(each(scene.act(), drawn.act()))
  for peak in report.peaks {
    expect report.overloads.has(peak) == (peak.load > peak.limit)
    expect report.overloads.any(overload => overload.anchor == peak.anchor)
      == (peak.load > peak.limit)
  }
}

test "each slackening and catch is an event, and there are none once the flyer has let go" (
  drawn: Drawn,
) {
  // Half a centimetre more rope means that it starts out plainly slack.
  var act = drawn.act()
  act.rig.rope.length += 0.005
  report = rehearse(act)
  var is_taut = false
  for tick, frame in report.frames {
    if frame.is_attached { expect is_taut == (frame.slack == 0.0) }
    for event in report.events {
      if event.tick != tick or event.kind is :flyer_landed | :climber_landed { continue }
      expect frame.is_attached and is_taut == (event.kind is :went_slack)
      is_taut = not is_taut
    }
  }
}
