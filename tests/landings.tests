// Checks that each touchdown is listed as one landing.

import vectors { vec3 }
import /counterweight { Act, Report, fitted_rope_length, rehearse }
import /src/motion { Motion }
import /src/rig { Rig, Vector, gravity }
import /src/samples { readme_rig }
import /src/simulation { Event, EventKind, Frame }
import /src/steering { Climb }
import ./acts {
  act_on, as_performed, climb, climber_move, drop, is_climbing_to_stage, jump, lowering, path,
  substeps_in_a_tick, with_ticks_split,
}
import ./reports { expect_landings, force_on, landings, load_on, loads_on }
import ./scenes { Drawn, Speed }

fn upward(speed: F64) -> Vector { vec3(0.0, 0.0, speed) }

fn drop_from_three_metres(stiffness: F64) -> Act {
  var rig = readme_rig()
  rig.climber.position.z = 3.0
  rig.rope.stiffness = stiffness
  act_on(rig, [drop(0)])
}

test "a flyer who is lowered to the stage lands once" {
  expect_landings(rehearse(lowering()), [(:flyer_landed, 107, 0.97)])
}

test "a flyer who is lowered in a swing lands once" {
  expect_landings(rehearse(lowering(y: -2.0)), [(:flyer_landed, 98, 2.10)])
}

test "a flyer who is lowered lands once, however short the ticks" {
  var act = Act { ..lowering(), tick_seconds: 0.0001, ticks: 25_000 }
  act.cues[0].deadline = 48_000
  listed = landings(rehearse(act))
  expect listed.map(event => event.kind) == [:flyer_landed]
  expect 21_540 <= listed[0].tick <= 21_570 and listed[0].speed.is_near(0.97, 0.01)
}

test "a flyer who is lowered and then jumps lands twice" {
  var act = lowering()
  act.cues.push(jump(200, 200, upward(2.0)))
  expect_landings(rehearse(act), [(:flyer_landed, 107, 0.97), (:flyer_landed, 220, 2.00)])
}

test "a flyer who has been lowered can jump on the very next tick" {
  var act = Act { ..lowering(), tick_seconds: 0.01 }
  act.rig.flyer.position.z = 2.0044
  act.rig.rope.length = fitted_rope_length(act.rig, 0.0)
  next = landings(rehearse(act))[0].tick + 1
  act.cues.push(jump(next, next, upward(2.0)))
  expect rehearse(act).outcomes[1] == :done(next)
}

test "a climber who drops to the stage on a bungee is secure on the very next tick" {
  report = rehearse(drop_from_three_metres(3430.0))
  expect report.frames[landings(report)[0].tick + 1].is_climber_secure
}

test "a climber who lands and is lifted by the rope lands again" {
  expect_landings(rehearse(drop_from_three_metres(150_000.0)), [
    (:climber_landed, 88, 2.98),
    (:climber_landed, 169, 0.87),
  ])
}

test "after a drop on a bungee, each performer lands once" {
  expect_landings(rehearse(drop_from_three_metres(3000.0)), [
    (:climber_landed, 43, 5.32),
    (:flyer_landed, 54, 0.54),
  ])
}

test "a jump of 2 mm ends in a landing, and one of 0.5 mm doesn't" {
  cues = [jump(10, 10, upward(0.2)), jump(50, 50, upward(0.1))]
  report = rehearse(act_on(readme_rig(), cues, slack: 1.0))
  expect report.outcomes == [:done(10), :done(50)]
  expect_landings(report, [(:flyer_landed, 12, 0.20)])
}

test "a flyer who starts 0.5 mm above the stage lands" {
  var rig = readme_rig()
  rig.flyer.position.z = 0.0005
  expect_landings(rehearse(act_on(rig, [], slack: 1.0)), [(:flyer_landed, 0, 0.10)])
}

test "a jump ends in a landing just if its top is over 1 mm, however long the ticks" {
  (top, tick_seconds) = (each(0.000_999_99, 0.001_000_01), each(0.0001, 0.0007, 0.02, 1.0))
  var act = act_on(readme_rig(), [jump(0, 0, upward((2.0 * gravity * top).sqrt()))], slack: 1.0)
  act.rig.rope.stiffness = each(3000.0, 150_000.0)
  report = rehearse(Act { ..act, tick_seconds, ticks: if tick_seconds < 0.01 { 400 } else { 2 } })
  expect landings(report).size == if top > 0.001 { 1 } else { 0 }
}

test "a climber who climbs down to height 0 lands, and the stage takes the ladder's load" {
  cues = [climb(0, 240, 0.0, 4.0), drop(300)]
  act = Act { ..act_on(readme_rig(), cues, slack: 10.0), ticks: 310 }
  report = rehearse(act)
  expect report.outcomes == [:done(217), :done(300)]
  expect report.frames[299].climber.is_standing() and load_on(report, :ladder, 299) == 0.0
  expect_landings(report, [(:climber_landed, 240, 0.0)])
}

test "whatever came before, a climber who arrives at height 0 is standing within a second" (
  drawn: Drawn,
  speed: Speed,
) {
  var act = drawn.act()
  act.cues.push(climb(act.ticks, act.ticks + 250, 0.0, F64(speed)))
  act.ticks += 301
  report = rehearse(act)
  :done(arrival) = report.outcomes[act.cues.size - 1] else return
  if report.cut_short is not none { return }

  // The rope can still tear the climber away.
  if loads_on(report, :ladder)[arrival..].any(load => load >= act.rig.climber.strength) { return }
  for frame in report.frames[arrival + 50..] {
    expect frame.climber.position.z == 0.0 and frame.is_climber_secure
  }
}

// What one performer did in a substep.
data Stride {
  from: Motion,
  to: Motion,
  // The most that gravity, the rope and the ladder could have changed the velocity, in m/s.
  kick: F64,
  // The speed of each landing that's listed in it.
  impacts: List<F64>,
  // The height from which the performer may step onto the stage.
  last_step: F64 = 0.0,
}

// The act's ticks have to be one substep long, so that its frames show the whole path.
fn strides(act: Act, report: Report, kind: EventKind) -> List<Stride> {
  listed = report.events.filter(event => event.kind == kind)
  List.filled_by(report.frames.size - 1, tick => {
    (from, to) = (report.frames[tick], report.frames[tick + 1])
    impacts = listed.filter(event => event.tick == tick).map(event => event.speed)
    if kind is :flyer_landed {
      kick = (gravity + force_on(report, :flyer, tick) / act.rig.flyer.mass) * act.tick_seconds
      Stride { from: from.flyer, to: to.flyer, kick, impacts }
    } else {
      kick = (gravity + force_on(report, :climber, tick) / act.rig.climber.mass) * act.tick_seconds
      last_step = if is_climbing_to_stage(act, tick) { 1e-6 } else { 0.0 }
      Stride { from: from.climber, to: to.climber, kick, impacts, last_step }
    }
  })
}

// The greatest height after the stride's start. Within a substep, velocity changes evenly.
fn Stride.top(self, seconds: F64) -> F64 {
  (before, after) = (@from.velocity.z, @to.velocity.z)
  if not (before > 0.0 > after) { return @to.position.z }
  deceleration = (before - after) / seconds
  @to.position.z + after.powi(2) / (2.0 * deceleration)
}

fn expect_a_landing_for_each_touchdown(path: [Stride], seconds: F64) {
  // Whether the performer has started above the stage or been over 1 mm, and not landed since.
  var is_aloft = path.first() is some(first) and first.from.position.z > 0.0
  for stride in path {
    // A performer can touch the stage and leave it within a substep, so the heights that the forces
    // allow count too.
    coasted = stride.from.position.z + stride.from.velocity.z * seconds
    must_touch = stride.to.position.z == 0.0 or coasted + stride.kick * seconds < 0.0
    may_touch = min(stride.from.position.z, coasted) - stride.kick * seconds <= stride.last_step

    if is_aloft and must_touch { expect not stride.impacts.is_empty() }
    for speed in stride.impacts {
      expect is_aloft and may_touch
      expect speed.is_near(stride.from.velocity.length(), stride.kick)
      is_aloft = false
    }

    is_aloft = is_aloft or stride.top(seconds) > 0.001
  }
}

fn expect_landings_to_match_paths(act: Act) {
  substeps = substeps_in_a_tick(act)
  close_up = with_ticks_split(as_performed(act), substeps)
  report = rehearse(close_up)
  for kind in [EventKind.flyer_landed, :climber_landed] {
    expect_a_landing_for_each_touchdown(strides(close_up, report, kind), close_up.tick_seconds)
  }

  // The act's own ticks hide most of that path, and give the same landings.
  expect landings(rehearse(act))
    == landings(report).map(event => Event { ..event, tick: event.tick / substeps })
}

test "each touchdown in the paths is listed once, and no other landing is" (drawn: Drawn) {
  set_time_limit(300s)
  expect_landings_to_match_paths(drawn.act())
}

// The same routine within a few millimetres of the stage, where the 1 mm decides most landings.
fn in_miniature(act: Act) -> Act {
  (shrink, slow) = (0.0003, 0.06)
  var rig = copy act.rig, cues = copy act.cues
  spare = rig.rope.length - fitted_rope_length(rig, 0.0)
  rig.flyer.position.z *= shrink
  rig.flyer.velocity = rig.flyer.velocity * slow
  rig.climber.position.z *= shrink
  for edit cue in cues {
    cue.move = match cue.move {
      :climb(climb) => :climb(Climb { ..climb, height: climb.height * shrink })
      :jump(velocity) => :jump(velocity * slow)
      else => cue.move
    }
  }

  // The shortest ropes start out bearing up to 500 N, and the longest are slack.
  rig.rope.length = fitted_rope_length(rig, max(1.0 - spare, 0.0) * 500.0) + max(spare - 1.0, 0.0)
  Act { ..act, rig, cues }
}

test "near the stage too, each touchdown is listed once, and no other landing is" (drawn: Drawn) {
  set_time_limit(300s)
  expect_landings_to_match_paths(in_miniature(drawn.act()))
}

test "a climb's last step onto the stage is a touchdown, however short the substeps" {
  expect_landings_to_match_paths(in_miniature(Drawn.busy(11_299_524_501_832_664_540).act()))
}

// Returns the upward pull on each performer, from the frame's positions and velocities alone. The
// pulleys have to be frictionless.
fn lifts(rig: Rig, frame: Frame) -> (F64, F64) {
  if not frame.is_attached { return (0.0, 0.0) }
  (flyer, climber) = (frame.flyer, frame.climber)
  to_first = (rig.pulleys[0].position - flyer.position).normalize_or_zero()
  to_last = (rig.pulleys[rig.pulleys.size - 1].position - climber.position).normalize_or_zero()

  strain = max(path(rig, flyer.position, climber.position) / rig.rope.length - 1.0, 0.0)
  closing = flyer.velocity.dot(to_first) + climber.velocity.dot(to_last)
  tension = rig.rope.stiffness * strain * max(1.0 - rig.rope.damping * closing, 0.0)
  (tension * to_first.z, tension * to_last.z)
}

test "a performer who lands stays down, unless the rope can lift them" (drawn: Drawn) {
  set_time_limit(300s)
  var act = drawn.act()
  for edit pulley in act.rig.pulleys { pulley.efficiency = 1.0 }
  act.cues.retain(cue => cue.move is not :jump(_))
  close_up = with_ticks_split(act, substeps_in_a_tick(act))
  report = rehearse(close_up)
  for landed in landings(report) {
    frame = report.frames.get(landed.tick + 1) else continue
    (on_flyer, on_climber) = lifts(act.rig, frame)
    if landed.kind is :flyer_landed {
      expect frame.flyer.is_standing() or on_flyer > 0.98 * act.rig.flyer.mass * gravity
    } else if not (climber_move(close_up, landed.tick) is :climb(climb) and climb.height > 0.0) {
      expect frame.climber.is_standing() or on_climber > 0.98 * act.rig.climber.mass * gravity
    }
  }
}
