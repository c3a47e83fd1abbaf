// Simulates an aerial performer who is linked over pulleys to a climbing partner.
//
// Units are metres, kilograms, seconds and newtons. The z axis points up, and z is 0 where a
// harness is when its wearer stands on the stage.

// A panic would take the choreography tool down with it.
must not panic

import ./src/anchors { Reading }
import ./src/cues { Cue, Outcome, Sheet }
import ./src/impacts { HardLanding }
import ./src/landing { touchdown }
import ./src/line { Line }
import ./src/motion { Motion }
import ./src/performers { Performer }
import ./src/refusal { Refusal, check, check_not_negative, check_positive, is_positive }
import ./src/rig { Flyer, Rig, Rope }
import ./src/security
import ./src/simulation { Event, Frame, Hazard, Simulation, lists }

pub data Act {
  rig: Rig,
  // The caller's unit of time. The library divides each tick into as many substeps as the rig
  // needs.
  tick_seconds: F64,
  // How long the act lasts. The first tick is 0.
  ticks: Int,
  // In any order, so long as a lead comes before the cues that are linked to it. Moves that are due
  // on the same tick are made in the order that they're listed.
  cues: List<Cue> = [],
}

pub data Report {
  // What stopped the act in the tick of its last frame, if anything did. Nothing is known of the
  // loads from then on, including the blow of hitting a pulley.
  cut_short: Hazard?,
  // The performers' paths, with a frame for each tick that was run.
  frames: List<Frame>,
  // Each slackening, catch and landing, in order.
  events: List<Event>,
  // Each landing that was over its performer's landing limit, in the order of their events.
  hard_landings: List<HardLanding>,
  // Each performer who, as the last tick ends, is more than 1 mm above the stage with no tension at
  // their harness. The climber also has to be off the ladder. The flyer is listed first. An act of
  // no ticks is judged as it starts, and one that's cut short names nobody.
  left_in_mid_air: List<Performer>,
  // The tick on which each cue started, in the act's order, or none for one that never did.
  starts: List<Int?>,
  // What became of each cue, in the act's order.
  outcomes: List<Outcome>,
  // The index of each cue that was missed.
  missed_cues: List<Int>,
  // Each anchor's highest load in the whole act. The flyer's harness is first, then the climber's,
  // the ladder, the rope and each pulley.
  peaks: List<Reading>,
  // A reading for each tick in which an anchor was over its limit, however briefly.
  overloads: List<Reading>,
  // A row for each frame, with each anchor's highest load in that tick, in the order of `peaks`.
  loads: List<List<F64>>,
}

// Even steel cable needs far fewer a second. Input that needs more has a wrong unit, and would keep
// the caller waiting for hours.
const max_substep_rate = 1_000_000.0

// Simulates an act from start to end. The same act always gives the same report.
export fn rehearse(act: Act) -> Report fails Refusal {
  // An act is refused if it makes no sense, and for no other reason.
  claim succeeds == act.makes_sense()

  claim if succeeds and result.cut_short is none { result.frames.size == act.ticks }

  // An act that met a hazard never looks finished, even if that was in its last tick.
  claim if succeeds and result.cut_short is none {
    every Simulation.hazard returned hazard { hazard is none }
  }

  // An act is only cut short by the hazard that it ended in, and never before its first tick.
  claim if succeeds {
    last Simulation.hazard returned hazard and hazard == result.cut_short
  }

  claim if succeeds { min(act.ticks, 1) <= result.frames.size <= act.ticks }

  // A rope only pulls, and slack rope carries exactly zero tension.
  claim if succeeds {
    every frame in result.frames { frame.has_honest_rope() }
  }

  // Each tick's loads are kept, and each one that's over its limit is reported.
  claim if succeeds { result.loads.size == result.frames.size }
  claim never uses performers.accelerate_flyer except [Simulation.run_tick]
  claim never uses performers.accelerate_climber except [Simulation.run_tick]
  claim if succeeds {
    every Simulation.run_tick(_, tick) returned highest {
      0 <= tick < result.loads.size and identical(result.loads[tick], highest)
    }
  }

  claim if succeeds {
    anchors.lists_overloads(result.overloads, anchors.ratings(act.rig), result.loads)
  }

  // An overload that's reported really happened, on that tick and at that anchor.
  claim if succeeds {
    anchors.lists_only_overloads(result.overloads, anchors.ratings(act.rig), result.loads)
  }

  claim if succeeds { anchors.is_in_order(result.overloads) }
  claim if succeeds { Simulation.run_tick.calls.size == result.loads.size }
  claim before Simulation.run_tick(_, tick, opening) {
    tick == Simulation.run_tick.calls.size
      and last Simulation.loads returned measured
      and identical(opening, measured)
  }

  claim if succeeds {
    anchors.lists_peaks(result.peaks, anchors.ratings(act.rig), result.loads)
  }

  // No frame shows a tension that's left out of its tick's loads, or, unless a jump has just
  // changed it, those of the tick before.
  claim if succeeds {
    every tick, frame in result.frames { frame.is_counted_in(result.loads[tick]) }
  }

  claim if succeeds {
    every tick in 1..result.frames.size {
      result.frames[tick].is_counted_in(result.loads[tick - 1]) or any index, cue in act.cues {
        cue.move is :jump(_) and result.outcomes[index] == :done(tick)
      }
    }
  }

  // Every cue is accounted for.
  claim if succeeds { result.outcomes.size == act.cues.size }
  claim if succeeds {
    every index, cue in act.cues {
      is_justified(act.rig.flyer, cue, result.outcomes[index], result.frames)
    }
  }

  claim if succeeds {
    every index, outcome in result.outcomes {
      result.missed_cues.has(index) == (outcome is :missed(_))
    }
  }

  claim if succeeds { are_rising_indexes(result.missed_cues, act.cues.size) }

  // A cue never starts before its call or its own tick, and starts as soon as both have come.
  claim if succeeds { result.starts.size == act.cues.size }
  claim if succeeds {
    every index, cue in act.cues {
      cue.starts_on_time(
        call(cue, act.cues, result.outcomes),
        result.starts[index],
        result.frames.size,
      )
    }
  }

  // Only a cue that has started is done. One that never did isn't needed, or is missed for that.
  claim if succeeds {
    every index, cue in act.cues {
      cue.can_end_as(result.outcomes[index], result.starts[index], result.frames.size)
    }
  }

  claim if succeeds {
    every index, cue in act.cues {
      is_rightly_excused(cue, result.outcomes[index], act.cues, result.outcomes)
    }
  }

  // The flyer is only ever off the rope because a cue to let go was done on an earlier tick.
  claim if succeeds {
    every tick, frame in result.frames {
      frame.is_attached == not any index, cue in act.cues {
        cue.move is :let_go(_) and result.outcomes[index] is :done(when) and when < tick
      }
    }
  }

  // A climber who is called secure is standing, or has the strength and the room to stop.
  claim if succeeds {
    every frame in result.frames {
      if frame.is_climber_secure {
        frame.climber.is_standing() or security.could_grab(frame.climber, act.rig.climber)
      }
    }
  }

  // A cue to let go waits no longer than it has to.
  claim if succeeds {
    every tick, frame in result.frames {
      if tick > 0 and frame.is_attached {
        not may_let_go(act.rig.flyer, act.cues, result.starts, tick - 1, result.frames[tick - 1])
      }
    }
  }

  // Nobody comes down from more than 1 mm, or from a start above the stage, without a landing.
  claim if succeeds { lists_touchdowns(result.events, result.frames) }

  // Every landing over its performer's limit is listed as hard exactly once, and no other is.
  claim if succeeds {
    impacts.lists_hard_landings(result.hard_landings, act.rig, result.events)
  }

  // Whatever the cues say, the flyer never leaves the rope for a fall that's predicted to be too
  // fast.
  claim if succeeds and act.rig.flyer.landing_limit is some(limit) {
    every tick in 1..result.frames.size {
      if result.frames[tick - 1].is_attached and not result.frames[tick].is_attached {
        touchdown(result.frames[tick - 1]).speed <= limit
      }
    }
  }

  // An act that's cut short names nobody as left in mid-air, and any other names all who are.
  claim if succeeds and result.cut_short is not none { result.left_in_mid_air.is_empty() }
  claim if succeeds and result.cut_short is none {
    last Simulation.in_mid_air returned found and found == result.left_in_mid_air
  }

  claim before Simulation.run_tick(_) { Simulation.in_mid_air never called }

  act.rig.check()
  check(act.ticks >= 0, "ticks", "0 or more")
  for index, cue in act.cues { cue.check("cues[{index}]", act.cues[..index]) }
  substeps = substeps_per_tick(act)
  substep_seconds = act.tick_seconds / F64(substeps)

  var stage = Simulation(act.rig), sheet = Sheet(act.cues)
  var frames = List<Frame>(), events = List<Event>(), loads = List<List<F64>>()
  for tick in 0..act.ticks {
    invariant frames.size == tick and sheet.entries.size == act.cues.size
    invariant every index, entry in sheet.entries {
      identical(entry.cue, act.cues[index])
        and is_justified(act.rig.flyer, entry.cue, entry.outcome, frames)
    }

    invariant loads.size == tick and every at, frame in frames { frame.is_counted_in(loads[at]) }
    invariant every at in 1..tick {
      frames[at].is_counted_in(loads[at - 1]) or any entry in sheet.entries { entry.has_jumped(at) }
    }

    invariant if tick > 0 { simulation.counts_line(loads[tick - 1], stage.line) }
    invariant Simulation.run_tick.calls.size == tick
    invariant stage.line.is_attached == not any entry in sheet.entries { entry.has_let_go() }
    invariant every at, frame in frames {
      frame.is_attached == not any entry in sheet.entries {
        entry.cue.move is :let_go(_) and entry.outcome is :done(when) and when < at
      }
    }

    invariant if stage.line.is_attached {
      every at, frame in frames {
        not any entry in sheet.entries {
          allows_release(act.rig.flyer, entry.cue, entry.start, at, frame)
        }
      }
    }

    invariant every at in 1..tick {
      if frames[at].is_attached {
        not any entry in sheet.entries {
          allows_release(act.rig.flyer, entry.cue, entry.start, at - 1, frames[at - 1])
        }
      }
    }

    invariant sheet.has_run(tick) and every entry in sheet.entries { sheet.has_dismissed(entry) }

    invariant stage.has_true_footings() and lists_touchdowns(events, frames)
    invariant if tick == 0 {
      stage.flyer_footing.is_aloft == (stage.flyer.position.z > 0.0)
        and stage.climber_footing.is_aloft == (stage.climber.position.z > 0.0)
    }

    invariant every at, frame in frames {
      (if is_off_stage(frame.flyer, at) {
        stage.flyer_footing.is_aloft or lists(events, :flyer_landed, at, tick)
      })
        and (if is_off_stage(frame.climber, at) {
          stage.climber_footing.is_aloft or lists(events, :climber_landed, at, tick)
        })
    }

    opening = stage.loads()
    sheet.make_moves(tick, edit stage)
    frame = stage.frame()
    frames.push(frame)
    lets_go = sheet.decide_release(tick, frame, act.rig.flyer)
    sheet.dismiss_unneeded(tick)
    loads.push(stage.run_tick(tick, opening, lets_go, substeps, substep_seconds, edit events))

    // These have to hold if the act is cut short here, too.
    prove every at in 1..frames.size {
      frames[at].is_counted_in(loads[at - 1]) or any entry in sheet.entries { entry.has_jumped(at) }
    }

    prove every at, earlier in frames {
      earlier.is_attached == not any entry in sheet.entries {
        entry.cue.move is :let_go(_) and entry.outcome is :done(when) and when < at
      }
    }

    prove every at in 1..frames.size {
      if frames[at].is_attached {
        not any entry in sheet.entries {
          allows_release(act.rig.flyer, entry.cue, entry.start, at - 1, frames[at - 1])
        }
      }
    }

    if stage.hazard() is not none { break }
  }

  outcomes = sheet.entries.map(entry => entry.outcome)
  ratings = anchors.ratings(act.rig)
  hard_landings = impacts.hard_landings(act.rig, events)
  cut_short = stage.hazard()
  Report {
    cut_short,
    frames,
    events,
    hard_landings,
    left_in_mid_air: if cut_short is none { stage.in_mid_air() } else { [] },
    starts: sheet.entries.map(entry => entry.start),
    outcomes,
    missed_cues: missed(outcomes),
    peaks: anchors.peaks(ratings, loads),
    overloads: anchors.overloads(ratings, loads),
    loads,
  }
}

// Returns the rope length that gives this tension at the start of an act, whatever length the rig
// has now. Pass 0 for a rope that's just tight, or the flyer's weight for one who starts hanging.
// That's the tension at rest. If the flyer starts out moving along the rope, damping changes it.
export fn fitted_rope_length(rig: Rig, tension: F64) -> F64 fails Refusal {
  any_length = Rig { ..rig, rope: Rope { ..rig.rope, length: 1.0 } }
  any_length.check()
  check_not_negative(tension, "tension")
  Line(any_length).path / (1.0 + tension / rig.rope.stiffness)
}

spec fn Act.makes_sense(self) -> Bool {
  @rig.makes_sense()
    and @ticks >= 0
    and (every index, cue in @cues { cue.makes_sense(@cues[..index]) })
    and @has_countable_substeps()
}

spec fn Act.has_countable_substeps(self) -> Bool {
  rate = simulation.substep_rate(@rig)
  is_positive(@tick_seconds) and rate <= 1e6 and (@tick_seconds * rate).ceil().to_int(1) is not none
}

// A cue that was done was done in its window, and one to let go only where its conditions held.
spec fn is_justified(flyer: Flyer, cue: Cue, outcome: Outcome, frames: [Frame]) -> Bool {
  :done(tick) = outcome else return true
  cue.tick <= tick <= cue.deadline
    and 0 <= tick < frames.size
    and (if cue.move is :let_go(landing) { landing.holds_in(frames[tick], flyer) })
}

// A cue with no lead counts as called from the act's start.
spec fn call(cue: Cue, cues: [Cue], outcomes: [Outcome]) -> Int? {
  link = cue.link else return 0
  link.call(try cues.get(link.lead), try outcomes.get(link.lead))
}

// A cue is only not needed if its lead excuses it. It always is then, unless its deadline is before
// its lead's, and so may have passed first.
spec fn is_rightly_excused(cue: Cue, outcome: Outcome, cues: [Cue], outcomes: [Outcome]) -> Bool {
  link = cue.link else return outcome is not :not_needed
  0 <= link.lead < min(cues.size, outcomes.size)
    and if outcome is :not_needed {
      link.is_excused_by(outcomes[link.lead])
    } else {
      not link.is_excused_by(outcomes[link.lead]) or cue.deadline < cues[link.lead].deadline
    }
}

spec fn may_let_go(flyer: Flyer, cues: [Cue], starts: [Int?], tick: Int, frame: Frame) -> Bool {
  any index, cue in cues {
    index < starts.size and allows_release(flyer, cue, starts[index], tick, frame)
  }
}

spec fn allows_release(flyer: Flyer, cue: Cue, start: Int?, tick: Int, frame: Frame) -> Bool {
  cue.move is :let_go(landing)
    and start is some(started)
    and started <= tick <= cue.deadline
    and landing.holds_in(frame, flyer)
}

spec fn is_off_stage(performer: Motion, tick: Int) -> Bool {
  performer.position.z > 0.001 or (tick == 0 and performer.position.z > 0.0)
}

// Whether each performer who is off the stage in one frame, and on it in a later one, has a landing
// in between.
spec fn lists_touchdowns(events: [Event], frames: [Frame]) -> Bool {
  every to, later in frames {
    every from in 0..to {
      (if is_off_stage(frames[from].flyer, from) and later.flyer.position.z <= 0.0 {
        lists(events, :flyer_landed, from, to)
      })
        and (if is_off_stage(frames[from].climber, from) and later.climber.position.z <= 0.0 {
          lists(events, :climber_landed, from, to)
        })
    }
  }
}

// Whether each is an index of a list of this size, and none is repeated or out of order.
spec fn are_rising_indexes(indexes: [Int], size: Int) -> Bool {
  (every index in indexes { 0 <= index < size })
    and every at in 1..indexes.size { indexes[at - 1] < indexes[at] }
}

fn missed(outcomes: [Outcome]) -> List<Int> {
  claim are_rising_indexes(result, outcomes.size)
  claim every index, outcome in outcomes { result.has(index) == (outcome is :missed(_)) }

  var indexes = List<Int>()
  for index, outcome in outcomes {
    if outcome is :missed(_) { indexes.push(index) }
  }

  indexes
}

fn substeps_per_tick(act: Act) -> Int fails Refusal {
  claim succeeds == act.has_countable_substeps()
  claim if succeeds { result >= 1 }

  check_positive(act.tick_seconds, "tick_seconds")
  rate = simulation.substep_rate(act.rig)
  check(
    rate <= max_substep_rate,
    "rope.stiffness",
    "low enough, for this length, damping and these masses, that a catch can be followed in steps of 1 µs",
  )

  (act.tick_seconds * rate).ceil().to_int(1)
    else fail Refusal { field: "tick_seconds", must_be: "short enough to count its substeps" }
}
