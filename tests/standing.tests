// Performers on the stage whose weight is borne by the rope.

import vectors { vec3 }
import /counterweight { Act, rehearse }
import /src/cues { Cue }
import /src/landing { Landing }
import /src/performers { Performer }
import /src/rig { Rig, gravity }
import /src/samples { any_landing, readme_rig }
import ./acts { act_on, drop, jump, let_go }
import ./reports { is_about, peak_on }
import ./scenes { Drawn }

const takeoff = jump(50, 249, vec3(0.0, 0.0, 2.0))

// The flyer stands on the stage, and this is the only cue.
fn flyer_act(mass: F64, tension: F64, cue: Cue) -> Act {
  var rig = readme_rig()
  rig.flyer.mass = mass
  act_on(rig, [cue], tension)
}

test "a flyer of any mass can jump or let go at height 0, on a rope that bears just their weight" {
  mass = F64(each(40..=90))
  cue = each(takeoff, let_go(50, 249, Landing { ..any_landing, max_height: 0.0 }))
  expect rehearse(flyer_act(mass, mass * gravity, cue)).outcomes == [:done(50)]
}

test "the catch after such a jump is in the loads" {
  report = rehearse(flyer_act(55.0, 55.0 * gravity, takeoff))
  expect is_about(peak_on(report, :flyer_harness).load, 842.0)
  expect report.events.first_where(event => event.kind is :flyer_landed)?.tick == 71
}

test "a flyer whom the rope lifts isn't standing" {
  report = rehearse(flyer_act(55.0, 700.0, takeoff))
  expect report.outcomes == [:missed(:not_standing)] and report.frames[249].flyer.position.z > 0.01
}

// The flyer hangs 0.3 m up, and balances a climber who is on the stage and off the ladder.
fn balanced_act(mass: F64) -> Act {
  var rig = readme_rig()
  rig.flyer.mass = mass
  rig.flyer.position.z = 0.3
  rig.climber.mass = mass
  rig.climber.position.z = 0.0
  act_on(rig, [drop(0), let_go(50, 249, any_landing)], tension: mass * gravity)
}

test "a climber of any mass who is balanced on the stage is secure" {
  expect rehearse(balanced_act(F64(each(40..=90)))).outcomes == [:done(0), :done(50)]
}

// Puts the performer at rest on the stage, straight below their pulley. The other weighs the same,
// and hangs below theirs. Returns whether the first is standing in every frame, when the rope is
// fitted to this share of their weight.
fn stays_standing(take rig: Rig, performer: Performer, share: F64, cues: [Cue]) -> Bool {
  (first, last) = (rig.pulleys[0].position, rig.pulleys[rig.pulleys.size - 1].position)
  (flyer_height, climber_height) = if performer is :flyer { (0.0, 0.3) } else { (0.3, 0.0) }
  rig.flyer.position = vec3(first.x, first.y, flyer_height)
  rig.flyer.velocity = vec3(0.0, 0.0, 0.0)
  rig.climber.position = vec3(last.x, last.y, climber_height)
  rig.climber.mass = rig.flyer.mass

  act = Act { ..act_on(rig, cues, tension: share * rig.flyer.mass * gravity), ticks: 100 }
  rehearse(act).frames.all(frame => {
    if performer is :flyer { frame.flyer.is_standing() } else { frame.climber.is_standing() }
  })
}

test "on any rig, a performer stands just while the rope bears no more than their weight" (
  drawn: Drawn,
  performer: Performer,
  is_hanging: Bool,
) {
  // A climber who doesn't step off is holding, with no strength if it's the climber who stands.
  var rig = drawn.act().rig
  rig.climber.strength = if performer is :flyer { 1e6 } else { 0.0 }
  cues: List<Cue> = if is_hanging { [drop(0)] } else { [] }
  expect stays_standing(rig, performer, 1.0, cues)
  expect not stays_standing(rig, performer, 1.000_01, cues)
}

test "rounding doesn't work rope through a pulley until it lifts someone" {
  var rig = readme_rig()
  rig.pulleys[0].position.z = 0.9
  rig.rope.stiffness = 5e7
  expect stays_standing(rig, :climber, 1.0, [drop(0)])
}
