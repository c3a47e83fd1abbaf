// Checks starts and outcomes against a plain model of the rules for links, in generated acts.

import random { Rng }
import vectors { vec3 }
import /counterweight { Act, rehearse }
import /src/cues { Cue, Link, LinkKind, Move, Outcome }
import /src/samples { any_landing, readme_rig }
import /src/steering { Climb }
import ./scenes { Drawn }

// Returns the tick of the cue's call, if it ever gets one.
fn call(cue: Cue, cues: [Cue], outcomes: [Outcome]) -> Int? {
  link = cue.link else return 0
  lead = cues[link.lead]
  match (link.kind, outcomes[link.lead]) {
    (:follow_on, :done(tick)) => {
      if lead.move is :let_go(_) and link.delay == 0 { tick + 1 } else { tick + link.delay }
    }
    (:fallback, :missed(_)) => lead.deadline + 1 + link.delay
    else => none
  }
}

// Returns the tick on which the cue turned out not to be needed, if that was by its deadline.
fn dismissal(cue: Cue, cues: [Cue], outcomes: [Outcome]) -> Int? {
  link = try cue.link
  tick = if link.kind is :fallback and outcomes[link.lead] is :done(when) {
    when
  } else {
    try dismissal(cues[link.lead], cues, outcomes)
  }

  if tick <= cue.deadline { tick } else { none }
}

// Each started cue is written at its starting tick, and the others are left out.
fn without_links(act: Act, starts: [Int?]) -> Act {
  var cues = List<Cue>()
  for index, cue in act.cues {
    if starts[index] is some(tick) { cues.push(Cue { ..cue, tick, link: none }) }
  }

  Act { ..act, cues }
}

fn expect_rules_hold(act: Act) {
  report = rehearse(act)
  plain = rehearse(without_links(act, report.starts))
  expect report.frames == plain.frames and report.loads == plain.loads
  expect report.events == plain.events and report.cut_short == plain.cut_short

  var started = 0, missed = List<Int>()
  for index, cue in act.cues {
    outcome = report.outcomes[index]
    if outcome is :missed(_) { missed.push(index) }

    start = call(cue, act.cues, report.outcomes).map(tick => max(tick, cue.tick))
    if start is some(tick) and tick <= cue.deadline and tick < report.frames.size {
      expect report.starts[index] == tick and outcome == plain.outcomes[started]
      started += 1
      continue
    }

    expect report.starts[index] is none
    if dismissal(cue, act.cues, report.outcomes) is not none {
      expect outcome == :not_needed
    } else if cue.tick >= report.frames.size {
      expect outcome == :missed(:not_reached)
    } else {
      expect outcome == :missed(:not_called_in_time)
    }
  }

  expect report.missed_cues == missed
}

// Links most cues to an earlier one. A fallback's deadline is put off if it would be refused.
fn with_links(take act: Act, edit rng: Rng) -> Act {
  for index in 1..act.cues.size {
    if rng.chance(0.2) { continue }
    kind: LinkKind = if rng.chance(0.6) { :follow_on } else { :fallback }
    link = Link { kind, lead: rng.below(index), delay: rng.below(3) }
    act.cues[index].link = link
    if kind is :fallback {
      soonest = act.cues[link.lead].deadline + 1 + link.delay + rng.below(3)
      act.cues[index].deadline = max(act.cues[index].deadline, soonest)
    }
  }

  act
}

// Many short cues in a few ticks, so that calls, deadlines and the act's end often coincide.
fn crowded_act(seed: u64) -> Act {
  var rng = random.new(seed)
  moves: List<Move> = [
    :hold,
    :drop,
    :climb(Climb { height: 9.0, speed: 1.0 }),
    :climb(Climb { height: 8.98, speed: 1.0 }),
    :jump(vec3(0.0, 0.0, 0.3)),
    :let_go(any_landing),
  ]

  cues = List.filled_by(rng.between(2, 12), _ => {
    tick = rng.below(8)
    Cue { tick, deadline: tick + rng.below(8), move: moves[rng.below(moves.size)] }
  })

  act = Act { rig: readme_rig(), tick_seconds: 0.02, ticks: rng.below(20), cues }
  with_links(act, edit rng)
}

test "linked cues start and end as the rules say, in a crowd" (seed: u64) {
  expect_rules_hold(crowded_act(seed))
}

test "linked cues start and end as the rules say, on any rig" (drawn: Drawn, seed: u64) {
  var rng = random.new(seed)
  expect_rules_hold(with_links(drawn.act(), edit rng))
}

test "nothing that happens after a cue's deadline changes its outcome" (seed: u64) {
  act = Act { ..crowded_act(seed), ticks: 20 }
  whole = rehearse(act)
  for index, cue in act.cues {
    if cue.deadline >= act.ticks { continue }
    expect rehearse(Act { ..act, ticks: cue.deadline + 1 }).outcomes[index] == whole.outcomes[index]
  }
}
