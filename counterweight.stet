// Simulates an aerial performer who is linked over pulleys to a climbing partner.
//
// Units are metres, kilograms, seconds and newtons. The z axis points up, and z is 0 where a
// harness is when its wearer stands on the stage.

// A panic would take the choreography tool down with it.
must not panic

// These define the terms in the claims on `rehearse`, and in its loop's invariants.
part src/promises, proofs/rehearse

import ./src/anchors { Reading }
import ./src/cues { Cue, Outcome, Sheet }
import ./src/impacts { HardLanding }
import ./src/landing { touchdown }
import ./src/line { Line }
import ./src/motion { Motion }
import ./src/performers { Performer }
import ./src/refusal { Refusal, check, check_not_negative, check_positive, is_positive }
import ./src/rig { Climber, Flyer, Rig, Rope }
import ./src/security
import ./src/simulation { Event, Frame, Hazard, Simulation, lists }

pub data Act {
  rig: Rig,
  // The caller's unit of time. The library divides each tick into as many substeps as the rig
  // needs.
  tick_seconds: F64,
  // How long the act lasts. The first tick is 0.
  ticks: Int,
  // In any order, so long as a lead comes before the cues that are linked to it. Moves that are due
  // on the same tick are made in the order that they're listed.
  cues: List<Cue> = [],
}

pub data Report {
  // What stopped the act in the tick of its last frame, if anything did. Nothing is known of the
  // loads from then on, including the blow of hitting a pulley.
  cut_short: Hazard?,
  // The performers' paths, with a frame for each tick that was run.
  frames: List<Frame>,
  // Each slackening, catch and landing, in order.
  events: List<Event>,
  // Each landing that was over its performer's landing limit, in the order of their events.
  hard_landings: List<HardLanding>,
  // Each performer who, as the last tick ends, is more than 1 mm above the stage with no tension at
  // their harness. The climber also has to be off the ladder. The flyer is listed first. An act of
  // no ticks is judged as it starts, and one that's cut short names nobody.
  left_in_mid_air: List<Performer>,
  // The tick on which each cue started, in the act's order, or none for one that never did.
  starts: List<Int?>,
  // What became of each cue, in the act's order.
  outcomes: List<Outcome>,
  // The index of each cue that was missed.
  missed_cues: List<Int>,
  // Each anchor's highest load in the whole act. The flyer's harness is first, then the climber's,
  // the ladder, the rope and each pulley.
  peaks: List<Reading>,
  // A reading for each tick in which an anchor was over its limit, however briefly.
  overloads: List<Reading>,
  // A row for each frame, with each anchor's highest load in that tick, in the order of `peaks`.
  loads: List<List<F64>>,
}

// Even steel cable needs far fewer a second. Input that needs more has a wrong unit, and would keep
// the caller waiting for hours.
const max_substep_rate = 1_000_000.0

// Simulates an act from start to end. The same act always gives the same report.
export fn rehearse(act: Act) -> Report fails Refusal {
  // An act is refused if it makes no sense, and for no other reason.
  claim succeeds == act.makes_sense()

  // The rope only pulls, and slack rope carries exactly zero tension.
  claim if succeeds { result.has_honest_rope() }

  // Loads. Forces only act in `run_tick`. That runs once for each tick, from the loads that the
  // tick opens with, and what it measures is kept.
  claim never uses performers.accelerate_flyer except [Simulation.run_tick]
  claim never uses performers.accelerate_climber except [Simulation.run_tick]
  claim before Simulation.run_tick(_, tick, opening) {
    tick == Simulation.run_tick.calls.size
      and last Simulation.loads returned measured
      and identical(opening, measured)
  }

  claim if succeeds { Simulation.run_tick.calls.size == result.loads.size }
  claim if succeeds { result.loads.size == result.frames.size }
  claim if succeeds { result.keeps_measured_loads() }

  // A frame's tensions count in its tick, and in the one before unless a jump has changed them.
  claim if succeeds { result.counts_frames_in_their_ticks() }
  claim if succeeds { result.counts_frames_in_ticks_before(act) }

  // Each anchor's peak is reported, and so is each overload, once. None is made up.
  claim if succeeds {
    anchors.lists_peaks(result.peaks, anchors.ratings(act.rig), result.loads)
  }

  claim if succeeds { result.lists_every_overload(act) }
  claim if succeeds { result.lists_only_overloads(act) }
  claim if succeeds { anchors.is_in_order(result.overloads) }

  // Cues. Each starts as soon as both its call and its own tick have come, and never before.
  claim if succeeds { result.starts.size == act.cues.size }
  claim if succeeds { result.starts_cues_on_time(act) }

  // Each is done after it has started, isn't needed, or is listed once as missed.
  claim if succeeds { result.outcomes.size == act.cues.size }
  claim if succeeds { result.has_possible_outcomes(act) }
  claim if succeeds { result.excuses_cues_rightly(act) }
  claim if succeeds { result.lists_missed_cues() }
  claim if succeeds { are_rising_indexes(result.missed_cues, act.cues.size) }

  // Letting go. The flyer only leaves the rope on a cue whose conditions hold, and leaves as soon
  // as they do.
  claim if succeeds { result.shows_release_when_done(act) }
  claim if succeeds { result.justifies_done_cues(act) }
  claim if succeeds { result.never_delays_release(act) }

  // Whatever the cues say, the flyer never lets go for a fall that's predicted to be too fast. A
  // climber who is called secure is standing, or has the strength and the room to stop.
  claim if succeeds { result.releases_within_landing_limit(act) }
  claim if succeeds { result.calls_climber_secure_rightly(act) }

  // Landings. Nobody comes down from more than 1 mm, or from a start above the stage, without one.
  // Each that's over its performer's limit is listed as hard exactly once, and no other is.
  claim if succeeds { lists_touchdowns(result.events, result.frames) }
  claim if succeeds {
    impacts.lists_hard_landings(result.hard_landings, act.rig, result.events)
  }

  // The act's end. It runs all of its ticks, unless it's cut short by the hazard that it ended in.
  claim if succeeds { min(act.ticks, 1) <= result.frames.size <= act.ticks }
  claim if succeeds and result.cut_short is none { result.frames.size == act.ticks }
  claim if succeeds {
    last Simulation.hazard returned hazard and hazard == result.cut_short
  }

  // An act that met a hazard never looks finished, even if that was in its last tick.
  claim if succeeds and result.cut_short is none {
    every Simulation.hazard returned hazard { hazard is none }
  }

  // An act that's cut short names nobody as left in mid-air. Any other names all who are, once its
  // last tick has run.
  claim if succeeds and result.cut_short is not none { result.left_in_mid_air.is_empty() }
  claim before Simulation.run_tick(_) { Simulation.in_mid_air never called }
  claim if succeeds and result.cut_short is none {
    last Simulation.in_mid_air returned found and found == result.left_in_mid_air
  }

  act.rig.check()
  check(act.ticks >= 0, "ticks", "0 or more")
  for index, cue in act.cues { cue.check("cues[{index}]", act.cues[..index]) }
  substeps = substeps_per_tick(act)
  substep_seconds = act.tick_seconds / F64(substeps)

  var stage = Simulation(act.rig), sheet = Sheet(act.cues)
  var frames = List<Frame>(), events = List<Event>(), loads = List<List<F64>>()
  for tick in 0..act.ticks {
    invariant frames.size == tick and loads.size == tick and Simulation.run_tick.calls.size == tick
    invariant has_counted_frames(frames, loads) and has_counted_frames_early(frames, loads, sheet)
    invariant if tick > 0 { simulation.counts_line(loads[tick - 1], stage.line) }
    invariant has_kept_cues(act, frames, sheet) and sheet.has_run(tick) and has_dismissed_all(sheet)
    invariant stage.line.is_attached == not has_let_go(sheet) and has_shown_release(frames, sheet)
    invariant if stage.line.is_attached { has_had_no_chance_to_let_go(act, frames, sheet) }
    invariant has_not_delayed_release(act, frames, sheet)
    invariant every frame in frames { is_rightly_secure(frame, act.rig.climber) }
    invariant stage.has_true_footings() and lists_touchdowns(events, frames)
    invariant if tick == 0 { has_starting_footings(stage) }
    invariant has_noted_flights(stage, frames, events)

    opening = stage.loads()
    sheet.make_moves(tick, edit stage)
    frame = stage.frame()
    frames.push(frame)
    lets_go = sheet.decide_release(tick, frame, act.rig.flyer)
    sheet.dismiss_unneeded(tick)
    loads.push(stage.run_tick(tick, opening, lets_go, substeps, substep_seconds, edit events))

    // These have to hold if the act is cut short here, too.
    prove has_counted_frames_early(frames, loads, sheet)
    prove has_shown_release(frames, sheet)
    prove has_not_delayed_release(act, frames, sheet)

    if stage.hazard() is not none { break }
  }

  outcomes = sheet.entries.map(entry => entry.outcome)
  prove every index, entry in sheet.entries {
    identical(entry.cue, act.cues[index]) and outcomes[index] == entry.outcome
  }

  ratings = anchors.ratings(act.rig)
  hard_landings = impacts.hard_landings(act.rig, events)
  cut_short = stage.hazard()
  Report {
    cut_short,
    frames,
    events,
    hard_landings,
    left_in_mid_air: if cut_short is none { stage.in_mid_air() } else { [] },
    starts: sheet.entries.map(entry => entry.start),
    outcomes,
    missed_cues: missed(outcomes),
    peaks: anchors.peaks(ratings, loads),
    overloads: anchors.overloads(ratings, loads),
    loads,
  }
}

// Returns the rope length that gives this tension at the start of an act, whatever length the rig
// has now. Pass 0 for a rope that's just tight, or the flyer's weight for one who starts hanging.
// That's the tension at rest. If the flyer starts out moving along the rope, damping changes it.
export fn fitted_rope_length(rig: Rig, tension: F64) -> F64 fails Refusal {
  any_length = Rig { ..rig, rope: Rope { ..rig.rope, length: 1.0 } }
  any_length.check()
  check_not_negative(tension, "tension")
  Line(any_length).path / (1.0 + tension / rig.rope.stiffness)
}

spec fn Act.makes_sense(self) -> Bool {
  @rig.makes_sense()
    and @ticks >= 0
    and (every index, cue in @cues { cue.makes_sense(@cues[..index]) })
    and @has_countable_substeps()
}

spec fn Act.has_countable_substeps(self) -> Bool {
  rate = simulation.substep_rate(@rig)
  is_positive(@tick_seconds) and rate <= 1e6 and (@tick_seconds * rate).ceil().to_int(1) is not none
}

fn missed(outcomes: [Outcome]) -> List<Int> {
  claim are_rising_indexes(result, outcomes.size)
  claim every index, outcome in outcomes { result.has(index) == (outcome is :missed(_)) }

  var indexes = List<Int>()
  for index, outcome in outcomes {
    if outcome is :missed(_) { indexes.push(index) }
  }

  indexes
}

fn substeps_per_tick(act: Act) -> Int fails Refusal {
  claim succeeds == act.has_countable_substeps()
  claim if succeeds { result >= 1 }

  check_positive(act.tick_seconds, "tick_seconds")
  rate = simulation.substep_rate(act.rig)
  check(
    rate <= max_substep_rate,
    "rope.stiffness",
    "low enough, for this length, damping and these masses, that a catch can be followed in steps of 1 µs",
  )

  (act.tick_seconds * rate).ceil().to_int(1)
    else fail Refusal { field: "tick_seconds", must_be: "short enough to count its substeps" }
}
