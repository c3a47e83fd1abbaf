// The ladder's load during a climb.

import random { Rng }
import vectors { vec3 }
import /counterweight { Act, rehearse }
import /src/anchors { Reading }
import /src/cues { Cue }
import /src/rig { Rig, gravity }
import /src/samples { readme_rig }
import /src/simulation { Frame }
import ./acts { act_on, climb, climber_move, drop, substeps_in_a_tick, with_ticks_split }
import ./reports { has_findings, is_about, load_on, peak_on }
import ./scenes { Drawn }

// A quick climber sets off from 9 m, with no help from the rope.
fn unaided(ladder_limit: F64, cues: [Cue]) -> Act {
  var rig = readme_rig()
  rig.climber.acceleration = 10.0
  rig.climber.ladder_limit = ladder_limit
  act_on(rig, cues, slack: 5.0)
}

// The ladder's peak, with ticks of 0.0001 s.
fn peak_with_short_ticks(act: Act) -> Reading {
  peak_on(rehearse(with_ticks_split(act, 200)), :ladder)
}

test "a climb down that eases to rest puts no more on the ladder than its path calls for" {
  (height, speed, arrival, load) = each((8.0, 0.25, 201, 1051.0), (8.95, 1.0, 9, 1185.0))
  act = unaided(1200.0, [climb(0, 249, height, speed)])
  report = rehearse(act)
  expect report.outcomes == [:done(arrival)]
  expect is_about(peak_on(report, :ladder).load, load) and not has_findings(report)
  expect is_about(peak_with_short_ticks(act).load, load)
}

test "a climb up overloads the ladder as it sets off" {
  report = rehearse(unaided(1200.0, [climb(0, 249, 10.0, 0.25)]))
  peak = peak_on(report, :ladder)
  expect is_about(peak.load, 1585.0) and peak.tick == 0 and report.overloads.has(peak)
}

fn expect_same_peak_with_short_ticks(act: Act) {
  (long, short) = (peak_on(rehearse(act), :ladder), peak_with_short_ticks(act))
  expect is_about(long.load, short.load) and (long.load > long.limit) == (short.load > short.limit)
}

test "a climb that begins at nearly its speed has the same peak with short ticks" {
  cues = [climb(0, 249, 8.0, 0.25), climb(100, 249, 8.0, 0.249)]
  expect_same_peak_with_short_ticks(unaided(1500.0, cues))
}

test "a climb that begins all but at rest has the same peak with short ticks" {
  var rig = readme_rig()
  rig.flyer.position = vec3(0.0, -3.0, 0.5)
  rig.climber.position.z = 0.5
  rig.climber.mass = 55.0
  rig.climber.acceleration = 10.0
  rig.climber.ladder_limit = 500.0
  cues = [drop(2), climb(3, 249, 0.5, 0.1)]
  expect_same_peak_with_short_ticks(Act { ..act_on(rig, cues, tension: 55.0 * gravity), ticks: 10 })
}

// Returns the load that Newton's second law leaves for the ladder between two frames.
fn load_called_for(rig: Rig, from: Frame, to: Frame, seconds: F64) -> F64 {
  to_pulley = rig.pulleys[rig.pulleys.size - 1].position - from.climber.position
  pull = to_pulley.normalize_or_zero() * ((from.climber_tension + to.climber_tension) / 2.0)
  var acceleration = (to.climber.velocity - from.climber.velocity) / seconds
  acceleration.z += gravity
  (acceleration * rig.climber.mass - pull).length()
}

// With one substep to a tick, the frames show the whole path. A load can change partway through a
// substep, so it's compared with those that are called for on either side too.
fn expect_loads_to_match_path(whole: Act) {
  act = with_ticks_split(whole, substeps_in_a_tick(whole))
  report = rehearse(act)
  frames = report.frames
  needed = List.filled_by(max(frames.size - 1, 0), tick => {
    load_called_for(act.rig, frames[tick], frames[tick + 1], act.tick_seconds)
  })

  var changes = act.cues.map(cue => cue.tick)
  for outcome in report.outcomes {
    if outcome is :done(tick) { changes.push(tick) }
  }

  for event in report.events {
    if event.kind is :flyer_landed { changes.push(event.tick) }
  }

  for tick in 1..needed.size - 1 {
    if climber_move(act, tick) is not :climb(_) { continue }

    // The stage takes a share that no frame shows, and can be touched and left within a substep.
    near = frames[tick - 1..tick + 3].map(frame => frame.climber)
    if near.any(at => at.position.z <= -min(at.velocity.z, 0.0) * 2.0 * act.tick_seconds) {
      continue
    }

    // Nor do frames show both sides of the sudden change that a cue or the flyer's landing makes.
    if changes.any(at => (at - tick).abs() <= 1) { continue }

    // The rope's pull is only known to within what it changes by in the substep.
    least_pull = min(frames[tick].climber_tension, frames[tick + 1].climber_tension)
    swing = load_on(report, :climber_harness, tick) - least_pull
    most = max(needed[tick - 1], max(needed[tick], needed[tick + 1]))
    load = load_on(report, :ladder, tick)
    expect 0.99 * needed[tick] - 5.0 - swing <= load <= 1.01 * most + 5.0 + swing
  }
}

test "in any climb, the ladder's load is what the path and the rope call for" (drawn: Drawn) {
  set_time_limit(300s)
  expect_loads_to_match_path(drawn.act())
}

fn pick(edit rng: Rng, choices: [F64]) -> F64 { choices[rng.below(choices.size)] }

// A few of the climber's cues in quick succession, with nearly the same heights and speeds. So a
// climb often begins within a hair of the velocity that it calls for.
fn fidgeting(seed: u64) -> Act {
  var rng = random.new(seed), rig = readme_rig()
  rig.flyer.position = vec3(0.0, pick(edit rng, [0.0, -3.0]), pick(edit rng, [0.0, 0.02, 0.5]))
  rig.climber.position.z = pick(edit rng, [0.0, 0.01, 0.5, 9.0])
  rig.climber.mass = pick(edit rng, [55.0, 55.0, 80.0, 120.0])
  rig.climber.strength = pick(edit rng, [900.0, 2000.0, 6000.0])
  rig.climber.acceleration = pick(edit rng, [2.0, 10.0, 30.0, 1000.0])
  rig.rope.stiffness = pick(edit rng, [3000.0, 150_000.0])

  (speed, distance) = (pick(edit rng, [0.02, 0.1, 0.25]), pick(edit rng, [0.0, -0.05, -0.3, 0.3]))
  var cues = List<Cue>(), tick = 0
  for _ in 0..rng.between(2, 3) {
    height = rig.climber.position.z + distance + pick(edit rng, [0.0, 0.0001, -0.001, 0.01])
    pace = speed + pick(edit rng, [0.0, 0.0001, -0.001, 0.001, -0.004, 0.01])
    is_drop = rng.chance(0.2)
    cues.push(if is_drop { drop(tick) } else { climb(tick, 249, max(height, 0.0), pace) })
    tick += rng.between(1, 5)
  }

  (tension, slack) = if rng.chance(0.5) { (55.0 * gravity, 0.0) } else { (0.0, 5.0) }
  Act { ..act_on(rig, cues, tension, slack), ticks: tick + 5 }
}

test "however a climb begins, the ladder's peak is the same with short ticks" (seed: u64) {
  act = fidgeting(seed)
  expect is_about(peak_on(rehearse(act), :ladder).load, peak_with_short_ticks(act).load)
}

test "however a climb begins, the ladder's load is what the path and the rope call for" (
  seed: u64,
) {
  expect_loads_to_match_path(fidgeting(seed))
}
