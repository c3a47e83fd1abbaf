// What the loop in `rehearse` keeps true of the ticks that it has run so far.

part of counterweight

// Loads.

spec fn has_counted_frames(frames: [Frame], loads: [List<F64>]) -> Bool {
  loads.size == frames.size and every tick, frame in frames { frame.is_counted_in(loads[tick]) }
}

// Each frame's tensions count in the tick before too, unless a jump has just changed them.
spec fn has_counted_frames_early(frames: [Frame], loads: [List<F64>], sheet: Sheet) -> Bool {
  loads.size == frames.size and every tick in 1..frames.size {
    frames[tick].is_counted_in(loads[tick - 1])
      or any entry in sheet.entries { entry.has_jumped(tick) }
  }
}

// Cues.

// The sheet has the act's cues, and each that's done is justified by these frames.
spec fn has_kept_cues(act: Act, frames: [Frame], sheet: Sheet) -> Bool {
  sheet.entries.size == act.cues.size and every index, entry in sheet.entries {
    identical(entry.cue, act.cues[index])
      and is_justified(act.rig.flyer, entry.cue, entry.outcome, frames)
  }
}

spec fn has_dismissed_all(sheet: Sheet) -> Bool {
  every entry in sheet.entries { sheet.has_dismissed(entry) }
}

// Letting go.

spec fn has_let_go(sheet: Sheet) -> Bool {
  any entry in sheet.entries { entry.has_let_go() }
}

// A frame has the flyer off the rope just when a cue to let go was done on an earlier tick.
spec fn has_shown_release(frames: [Frame], sheet: Sheet) -> Bool {
  every tick, frame in frames {
    frame.is_attached == not any entry in sheet.entries {
      entry.cue.move is :let_go(_) and entry.outcome is :done(when) and when < tick
    }
  }
}

spec fn has_had_no_chance_to_let_go(act: Act, frames: [Frame], sheet: Sheet) -> Bool {
  every tick, frame in frames { not is_chance_to_let_go(act, sheet, tick, frame) }
}

// No frame has the flyer on the rope just after a chance to let go.
spec fn has_not_delayed_release(act: Act, frames: [Frame], sheet: Sheet) -> Bool {
  every tick in 1..frames.size {
    if frames[tick].is_attached {
      not is_chance_to_let_go(act, sheet, tick - 1, frames[tick - 1])
    }
  }
}

spec fn is_chance_to_let_go(act: Act, sheet: Sheet, tick: Int, frame: Frame) -> Bool {
  any entry in sheet.entries {
    allows_release(act.rig.flyer, entry.cue, entry.start, tick, frame)
  }
}

// Landings.

// Anyone who starts above the stage, however little, has yet to land.
spec fn has_starting_footings(stage: Simulation) -> Bool {
  stage.flyer_footing.is_aloft == (stage.flyer.position.z > 0.0)
    and stage.climber_footing.is_aloft == (stage.climber.position.z > 0.0)
}

// Anyone whom a frame shows off the stage is still aloft, or has had a landing since.
spec fn has_noted_flights(stage: Simulation, frames: [Frame], events: [Event]) -> Bool {
  every tick, frame in frames {
    (if is_off_stage(frame.flyer, tick) {
      stage.flyer_footing.is_aloft or lists(events, :flyer_landed, tick, frames.size)
    })
      and (if is_off_stage(frame.climber, tick) {
        stage.climber_footing.is_aloft or lists(events, :climber_landed, tick, frames.size)
      })
  }
}
