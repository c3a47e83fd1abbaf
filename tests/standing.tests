// Performers on the stage whose weight is borne by the rope.

import vectors { vec3 }
import /counterweight { Act, rehearse }
import /src/cues { Cue, Move }
import /src/landing { Landing }
import /src/rig { gravity }
import /src/samples { any_landing, readme_rig }
import ./scenes { act_on, is_about }

const jump = Move.jump(vec3(0.0, 0.0, 2.0))

// The flyer stands on the stage, and is to make this move from tick 50.
fn flyer_act(mass: F64, tension: F64, move: Move) -> Act {
  var rig = readme_rig()
  rig.flyer.mass = mass
  act_on(rig, [Cue { tick: 50, deadline: 249, move }], tension)
}

test "a flyer of any mass can jump or let go at height 0, on a rope that bears just their weight" {
  mass = F64(each(40..=90))
  move = each(jump, Move.let_go(Landing { ..any_landing, max_height: 0.0 }))
  expect rehearse(flyer_act(mass, mass * gravity, move)).outcomes == [:done(50)]
}

test "the catch after such a jump is in the loads" {
  report = rehearse(flyer_act(55.0, 55.0 * gravity, jump))
  expect is_about(report.peaks[0].load, 842.0)
  expect report.events.first_where(event => event.kind is :flyer_landed)?.tick == 71
}

test "a flyer whom the rope lifts isn't standing" {
  report = rehearse(flyer_act(55.0, 700.0, jump))
  expect report.outcomes == [:missed(:not_standing)] and report.frames[249].flyer.position.z > 0.01
}

// The flyer hangs 0.3 m up, and balances a climber who is on the stage and off the ladder.
fn balanced_act(mass: F64) -> Act {
  var rig = readme_rig()
  rig.flyer.mass = mass
  rig.flyer.position.z = 0.3
  rig.climber.mass = mass
  rig.climber.position.z = 0.0
  release = Cue { tick: 50, deadline: 249, move: :let_go(any_landing) }
  act_on(rig, [Cue { tick: 0, deadline: 0, move: :drop }, release], tension: mass * gravity)
}

test "a climber of any mass who is balanced on the stage is secure" {
  expect rehearse(balanced_act(F64(each(40..=90)))).outcomes == [:done(0), :done(50)]
}
