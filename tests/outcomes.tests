// Checks what's said to have become of each cue against the paths, in generated acts.

import /counterweight { Act, rehearse }
import /src/cues { Cue, Outcome }
import /src/rig { gravity }
import /src/simulation { Frame }
import /src/steering { Climb }
import ./acts { climber_move }
import ./reports { load_on }
import ./scenes { Drawn }

// `later` is the cues that are listed after this one.
fn climb_outcome(cue: Cue, climb: Climb, later: [Cue], frames: [Frame]) -> Outcome {
  next = later.first_where(other => other.move is :climb(_) | :hold | :drop)?.tick
  for tick in cue.tick..min(cue.deadline + 1, frames.size) {
    climber = frames[tick].climber
    if climber.position.z.is_near(climb.height, 0.01) and climber.velocity.z.abs() <= 0.1 {
      return :done(tick)
    }

    if next == tick { return :missed(:interrupted) }
  }

  :missed(:not_arrived)
}

test "each cue's outcome is the one that the paths show" (drawn: Drawn, ends_early: Bool) {
  var act = drawn.act()
  if ends_early { act.ticks /= 2 }
  report = rehearse(act)
  frames = report.frames
  var missed = List<Int>()
  for index, cue in act.cues {
    outcome = report.outcomes[index]
    if outcome is :missed(_) { missed.push(index) }
    if cue.tick >= frames.size {
      expect outcome == :missed(:not_reached) and report.starts[index] is none
      continue
    }

    expect report.starts[index] == cue.tick
    match cue.move {
      :hold | :drop => expect outcome == :done(cue.tick)
      :climb(climb) => expect outcome == climb_outcome(cue, climb, act.cues[index + 1..], frames)
      :jump(velocity) => {
        var end = min(cue.deadline + 1, frames.size)
        if outcome is :done(tick) {
          expect frames[tick].flyer.position.z == 0.0 and frames[tick].flyer.velocity == velocity
          end = tick
        } else {
          expect outcome == :missed(:not_standing)
        }

        expect frames[cue.tick..end].all(
          frame => frame.flyer.position.z > 0.0 or frame.flyer.velocity.z > 0.0
        )
      }
      // These are proved, and after_release.tests looks at what follows them.
      :let_go(_) => {}
    }
  }

  expect report.missed_cues == missed
}

test "the climber does what the latest cue says, as far as strength allows" (drawn: Drawn) {
  act = drawn.act()
  climber = act.rig.climber
  report = rehearse(act)
  var is_aloft = climber.position.z > 0.0
  for tick in 0..report.frames.size - 1 {
    (from, to) = (report.frames[tick].climber, report.frames[tick + 1].climber)
    expect to.position.x == climber.position.x and to.position.y == climber.position.y

    // The stage may stop the climber in a landing, or in a hop that's too low for one.
    is_aloft = is_aloft or from.position.z > 0.001
    if report.events.any(event => event.tick == tick and event.kind is :climber_landed) {
      is_aloft = false
      continue
    }

    if not is_aloft and from.position.z > 0.0 { continue }

    (pull, on_ladder) = (load_on(report, :climber_harness, tick), load_on(report, :ladder, tick))
    is_overpowered = on_ladder >= climber.strength - 1e-6
    acceleration = (to.velocity.z - from.velocity.z) / act.tick_seconds
    match climber_move(act, tick) {
      :hold => if not is_overpowered {
        expect to.velocity.z == 0.0 or to.velocity.z.abs() < from.velocity.z.abs() <= 0.1001
      }
      :climb(climb) => if not is_overpowered {
        expect acceleration.abs() <= climber.acceleration + 1e-6
        expect to.velocity.z.abs() <= max(climb.speed, from.velocity.z.abs())
      }
      else => if from.position.z > 0.0 {
        expect climber.mass * (acceleration + gravity).abs() <= pull + 1e-6
      }
    }
  }
}

test "cues for different ticks may be listed in any order" (drawn: Drawn) {
  // With no patience, two cues are only due together if they have the same tick.
  var act = drawn.act()
  for edit cue in act.cues {
    if cue.move is not :climb(_) { cue.deadline = cue.tick }
  }

  forward = rehearse(act)
  backward = rehearse(Act { ..act, cues: act.cues.sorted_by(cue => -cue.tick) })
  expect backward.frames == forward.frames and backward.loads == forward.loads

  order = List.filled_by(act.cues.size, index => index).sorted_by(index => -act.cues[index].tick)
  expect backward.outcomes == order.map(index => forward.outcomes[index])
}
