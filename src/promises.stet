// What the claims on `rehearse` mean, in the same order. None of this is ever run.

part of counterweight

spec fn Report.has_honest_rope(self) -> Bool {
  every frame in @frames { frame.has_honest_rope() }
}

// Loads.

spec fn Report.keeps_measured_loads(self) -> Bool {
  every Simulation.run_tick(_, tick) returned highest {
    0 <= tick < @loads.size and identical(@loads[tick], highest)
  }
}

spec fn Report.counts_frames_in_their_ticks(self) -> Bool {
  every tick, frame in @frames { tick < @loads.size and frame.is_counted_in(@loads[tick]) }
}

spec fn Report.counts_frames_in_ticks_before(self, act: Act) -> Bool {
  @loads.size == @frames.size
    and @outcomes.size == act.cues.size
    and every tick in 1..@frames.size {
      @frames[tick].is_counted_in(@loads[tick - 1])
        or any index, cue in act.cues { cue.move is :jump(_) and @outcomes[index] == :done(tick) }
    }
}

spec fn Report.lists_every_overload(self, act: Act) -> Bool {
  anchors.lists_overloads(@overloads, anchors.ratings(act.rig), @loads)
}

spec fn Report.lists_only_overloads(self, act: Act) -> Bool {
  anchors.lists_only_overloads(@overloads, anchors.ratings(act.rig), @loads)
}

// Cues.

spec fn Report.starts_cues_on_time(self, act: Act) -> Bool {
  @starts.size == act.cues.size and every index, cue in act.cues {
    cue.starts_on_time(call(cue, act.cues, @outcomes), @starts[index], @frames.size)
  }
}

// A cue with no lead counts as called from the act's start.
spec fn call(cue: Cue, cues: [Cue], outcomes: [Outcome]) -> Int? {
  link = cue.link else return 0
  link.call(try cues.get(link.lead), try outcomes.get(link.lead))
}

// Only a cue that has started is done. One that never did isn't needed, or is missed for that.
spec fn Report.has_possible_outcomes(self, act: Act) -> Bool {
  @outcomes.size == @starts.size == act.cues.size and every index, cue in act.cues {
    cue.can_end_as(@outcomes[index], @starts[index], @frames.size)
  }
}

spec fn Report.excuses_cues_rightly(self, act: Act) -> Bool {
  @outcomes.size == act.cues.size and every index, cue in act.cues {
    is_rightly_excused(cue, @outcomes[index], act.cues, @outcomes)
  }
}

// A cue is only not needed if its lead excuses it. It always is then, unless its deadline is before
// its lead's, and so may have passed first.
spec fn is_rightly_excused(cue: Cue, outcome: Outcome, cues: [Cue], outcomes: [Outcome]) -> Bool {
  link = cue.link else return outcome is not :not_needed
  0 <= link.lead < min(cues.size, outcomes.size)
    and if outcome is :not_needed {
      link.is_excused_by(outcomes[link.lead])
    } else {
      not link.is_excused_by(outcomes[link.lead]) or cue.deadline < cues[link.lead].deadline
    }
}

spec fn Report.lists_missed_cues(self) -> Bool {
  every index, outcome in @outcomes { @missed_cues.has(index) == (outcome is :missed(_)) }
}

// Whether each is an index of a list of this size, and none is repeated or out of order.
spec fn are_rising_indexes(indexes: [Int], size: Int) -> Bool {
  (every index in indexes { 0 <= index < size })
    and every at in 1..indexes.size { indexes[at - 1] < indexes[at] }
}

// Letting go.

// The flyer is off the rope just when a cue to let go was done on an earlier tick.
spec fn Report.shows_release_when_done(self, act: Act) -> Bool {
  @outcomes.size == act.cues.size and every tick, frame in @frames {
    frame.is_attached == not any index, cue in act.cues {
      cue.move is :let_go(_) and @outcomes[index] is :done(when) and when < tick
    }
  }
}

spec fn Report.justifies_done_cues(self, act: Act) -> Bool {
  @outcomes.size == act.cues.size
    and every index, cue in act.cues { is_justified(act.rig.flyer, cue, @outcomes[index], @frames) }
}

// A cue that was done was done in its window, and one to let go only where its conditions held.
spec fn is_justified(flyer: Flyer, cue: Cue, outcome: Outcome, frames: [Frame]) -> Bool {
  :done(tick) = outcome else return true
  cue.tick <= tick <= cue.deadline
    and 0 <= tick < frames.size
    and (if cue.move is :let_go(landing) { landing.holds_in(frames[tick], flyer) })
}

// A flyer who is still on the rope couldn't have let go on the tick before.
spec fn Report.never_delays_release(self, act: Act) -> Bool {
  every tick, frame in @frames {
    if tick > 0 and frame.is_attached {
      not may_let_go(act.rig.flyer, act.cues, @starts, tick - 1, @frames[tick - 1])
    }
  }
}

spec fn may_let_go(flyer: Flyer, cues: [Cue], starts: [Int?], tick: Int, frame: Frame) -> Bool {
  any index, cue in cues {
    index < starts.size and allows_release(flyer, cue, starts[index], tick, frame)
  }
}

spec fn allows_release(flyer: Flyer, cue: Cue, start: Int?, tick: Int, frame: Frame) -> Bool {
  cue.move is :let_go(landing)
    and start is some(started)
    and started <= tick <= cue.deadline
    and landing.holds_in(frame, flyer)
}

spec fn Report.releases_within_landing_limit(self, act: Act) -> Bool {
  limit = act.rig.flyer.landing_limit else return true
  every tick in 1..@frames.size {
    if @frames[tick - 1].is_attached and not @frames[tick].is_attached {
      touchdown(@frames[tick - 1]).speed <= limit
    }
  }
}

spec fn Report.calls_climber_secure_rightly(self, act: Act) -> Bool {
  every frame in @frames { is_rightly_secure(frame, act.rig.climber) }
}

spec fn is_rightly_secure(frame: Frame, climber: Climber) -> Bool {
  if frame.is_climber_secure {
    frame.climber.is_standing() or security.could_grab(frame.climber, climber)
  }
}

// Landings.

// Whether each performer who is off the stage in one frame, and on it in a later one, has a landing
// in between.
spec fn lists_touchdowns(events: [Event], frames: [Frame]) -> Bool {
  every to, later in frames {
    every from in 0..to {
      (if is_off_stage(frames[from].flyer, from) and later.flyer.position.z <= 0.0 {
        lists(events, :flyer_landed, from, to)
      })
        and (if is_off_stage(frames[from].climber, from) and later.climber.position.z <= 0.0 {
          lists(events, :climber_landed, from, to)
        })
    }
  }
}

spec fn is_off_stage(performer: Motion, tick: Int) -> Bool {
  performer.position.z > 0.001 or (tick == 0 and performer.position.z > 0.0)
}
