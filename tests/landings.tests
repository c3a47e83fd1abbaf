// Checks that each touchdown is listed as one landing.

import vectors { vec3 }
import /counterweight { Act, Report, fitted_rope_length, rehearse }
import /src/cues { Cue }
import /src/performers { Climb }
import /src/rig { Rig }
import /src/samples { readme_rig }
import /src/simulation { Event, EventKind }

fn landings(report: Report) -> List<Event> {
  report.events.filter(event => event.kind is :flyer_landed | :climber_landed)
}

// Each landing is given by its kind, tick and speed.
fn expect_landings(act: Act, expected: [(EventKind, Int, F64)]) {
  listed = landings(rehearse(act))
  expect listed.map(event => (event.kind, event.tick)) == expected.map(row => (row.0, row.1))
  for index, event in listed { expect event.speed.is_near(expected[index].2, 0.01) }
}

// Five seconds on this rig, with a rope that's `slack` metres longer than just tight.
fn fitted_act(rig: Rig, slack: F64, cues: [Cue]) -> Act {
  var act = Act { rig, tick_seconds: 0.02, ticks: 250, cues }
  act.rig.rope.length = fitted_rope_length(rig, 0.0) + slack
  act
}

fn jump(tick: Int, speed: F64) -> Cue {
  Cue { tick, deadline: tick, move: :jump(vec3(0.0, 0.0, speed)) }
}

// The climber lowers the flyer from 2 m. The flyer starts `y` metres to the side of the pulley.
fn lowering(y: F64) -> Act {
  var rig = readme_rig()
  rig.flyer.position = vec3(0.0, y, 2.0)
  rig.climber.position.z = 3.0
  fitted_act(rig, 0.0, [
    Cue { tick: 0, deadline: 240, move: :climb(Climb { height: 6.0, speed: 1.0 }) },
  ])
}

fn drop_from_three_metres(stiffness: F64) -> Act {
  var rig = readme_rig()
  rig.climber.position.z = 3.0
  rig.rope.stiffness = stiffness
  fitted_act(rig, 0.0, [Cue { tick: 0, deadline: 0, move: :drop }])
}

test "a flyer who is lowered to the stage lands once" {
  expect_landings(lowering(0.0), [(:flyer_landed, 107, 0.97)])
}

test "a flyer who is lowered in a swing lands once" {
  expect_landings(lowering(-2.0), [(:flyer_landed, 98, 2.10)])
}

test "a flyer who is lowered lands once, however short the ticks" {
  var act = Act { ..lowering(0.0), tick_seconds: 0.0001, ticks: 25_000 }
  act.cues[0].deadline = 48_000
  listed = landings(rehearse(act))
  expect listed.map(event => event.kind) == [:flyer_landed]
  expect 21_540 <= listed[0].tick <= 21_570 and listed[0].speed.is_near(0.97, 0.01)
}

test "a flyer who is lowered and then jumps lands twice" {
  var act = lowering(0.0)
  act.cues.push(jump(200, 2.0))
  expect_landings(act, [(:flyer_landed, 107, 0.97), (:flyer_landed, 220, 2.00)])
}

test "a climber who lands and is lifted by the rope lands again" {
  expect_landings(drop_from_three_metres(150_000.0), [
    (:climber_landed, 88, 2.98),
    (:climber_landed, 169, 0.87),
  ])
}

test "after a drop on a bungee, each performer lands once" {
  expect_landings(drop_from_three_metres(3000.0), [
    (:climber_landed, 43, 5.32),
    (:flyer_landed, 54, 0.54),
  ])
}

test "a jump of 2 mm ends in a landing, and one of 0.5 mm doesn't" {
  act = fitted_act(readme_rig(), 1.0, [jump(10, 0.2), jump(50, 0.1)])
  expect rehearse(act).outcomes == [:done(10), :done(50)]
  expect_landings(act, [(:flyer_landed, 12, 0.20)])
}

test "a flyer who starts 0.5 mm above the stage lands" {
  var rig = readme_rig()
  rig.flyer.position.z = 0.0005
  expect_landings(fitted_act(rig, 1.0, []), [(:flyer_landed, 0, 0.10)])
}
