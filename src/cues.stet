// The timed moves of an act, and what became of each.

import ./landing { Condition, Landing }
import ./refusal {
  Refusal, check, check_not_negative, check_positive, is_not_negative, is_positive,
}
import ./rig { Flyer, Vector, check_velocity }
import ./simulation { Frame, Simulation }
import ./steering { Climb, Grip }

pub type Move =
  // The climber takes the ladder and climbs up or down. It's done on arrival.
  | climb(Climb)
  // The climber grabs the ladder, and stops as fast as strength allows, or gently from 0.1 m/s or
  // less.
  | hold
  // The climber steps off the ladder, and hangs on the rope.
  | drop
  // The flyer leaves the stage at this velocity. It waits until the flyer is standing.
  | jump(Vector)
  // The flyer lets go of the rope for good. It waits until the landing's conditions hold.
  | let_go(Landing)

pub type LinkKind =
  // It's called on the tick that its lead is done, plus the delay. After a cue to let go, that's
  // the next tick at the soonest.
  | follow_on
  // It's called if its lead is missed, on the tick after the lead's deadline, plus the delay. That
  // can't be after its own deadline.
  | fallback

// Makes a cue wait for a call from another, which is its lead.
pub data Link {
  kind: LinkKind,
  // The index of an earlier cue in the act's list.
  lead: Int,
  // In ticks, 0 or more.
  delay: Int = 0,
}

pub data Cue {
  // The first tick on which the move may be made.
  tick: Int,
  // The last tick on which it may be done. It can't be before `tick`.
  deadline: Int,
  move: Move,
  // A linked cue starts on its call or on `tick`, whichever is later, unless that's past
  // `deadline`.
  link: Link? = none,
}

// What stood in a cue's way when it was last tried.
pub type Miss =
  // The act ended before the cue's tick.
  | not_reached
  // The climber was still on the way.
  | not_arrived
  // Another of the climber's cues took over.
  | interrupted
  | not_standing
  // The first of the landing's conditions that didn't hold.
  | unmet(Condition)
  | already_let_go
  // The cue is linked, and wasn't called by its deadline or by the end of the act.
  | not_called_in_time

// What became of a cue. It's final once the cue's deadline has passed.
pub type Outcome =
  // It was done at the start of this tick.
  | done(Int)
  | missed(Miss)
  // It's a fallback whose lead was done, or any cue whose lead wasn't needed.
  | not_needed

// `earlier` is the cues that are listed before this one.
pub spec fn Cue.makes_sense(self, earlier: [Cue]) -> Bool {
  0 <= @tick <= @deadline and @has_sound_link(earlier) and match @move {
    :climb(climb) => is_not_negative(climb.height) and is_positive(climb.speed)
    :jump(velocity) => velocity.length() <= 100.0 and velocity.z > 0.0
    :let_go(landing) => landing.makes_sense()
    :hold | :drop => true
  }
}

spec fn Cue.has_sound_link(self, earlier: [Cue]) -> Bool {
  link = @link else return true
  0 <= link.lead < earlier.size
    and link.delay >= 0
    and (if link.kind is :fallback { earlier[link.lead].deadline + 1 + link.delay <= @deadline })
}

pub fn Cue.check(self, name: Str, earlier: [Cue]) fails Refusal {
  claim succeeds == @makes_sense(earlier)

  check(@tick >= 0, "{name}.tick", "0 or more")
  check(@deadline >= @tick, "{name}.deadline", "its tick or later")
  match @move {
    :climb(climb) => {
      check_not_negative(climb.height, "{name}.move.climb.height")
      check_positive(climb.speed, "{name}.move.climb.speed")
    }
    :jump(velocity) => {
      check_velocity(velocity, "{name}.move.jump")
      check(velocity.z > 0.0, "{name}.move.jump", "upward")
    }
    :let_go(landing) => landing.check("{name}.move.let_go")
    :hold | :drop => {}
  }

  link = @link else return
  check(0 <= link.lead < earlier.size, "{name}.link.lead", "the index of an earlier cue")
  check(link.delay >= 0, "{name}.link.delay", "0 or more")
  if link.kind is :fallback {
    // This subtracts, since the tick of the call may be too large for an Int.
    check(
      earlier[link.lead].deadline < @deadline - link.delay,
      "{name}.deadline",
      "later than its lead's deadline plus its delay, for a fallback to be called in time",
    )
  }
}

// Whether a cue with this link is of no more use, given what has become of its lead.
fn Link.is_unneeded(self, lead: Outcome) -> Bool {
  match lead {
    :done(_) => @kind is :fallback
    :missed(_) => false
    :not_needed => true
  }
}

// A cue counts as missed until it's done or not needed, so there's no way to forget one.
pub data Entry { cue: Cue, start: Int? = none, outcome: Outcome = :missed(:not_reached) }

pub type Sheet {
  pub readonly entries: List<Entry>,
  // The climber's latest cue.
  climber_cue: Size? = none,
  // Without links, no tick has to look for cues that aren't needed.
  has_links: Bool,
}
  claim if @climber_cue is some(index) {
    index < @entries.size
      and @entries[index].cue.move is not :let_go(_)
      and @entries[index].start is not none
  }
  claim every index, entry in @entries {
    0 <= entry.cue.tick <= entry.cue.deadline
      and (if entry.cue.link is some(link) {
        @has_links and 0 <= link.lead < index and link.delay >= 0
      })
  }

// Whether the second list has the same cues as the first, with only the changes that this tick can
// bring. A cue can start or be done on it if it's open. Only a missed outcome can change, and not
// once its deadline has passed.
pub spec fn changes_fit_tick(before: [Entry], after: [Entry], tick: Int) -> Bool {
  after.size == before.size and every index, entry in after {
    was = before[index]
    identical(entry.cue, was.cue)
      and (entry.start == was.start
        or (was.is_open(tick) and was.start is none and entry.start == tick))
      and (entry.outcome == was.outcome
        or (tick <= was.cue.deadline
          and was.outcome is :missed(_)
          and (if entry.outcome is :done(when) { when == tick and was.is_open(tick) })))
  }
}

// The tick on which a cue with this link is called, if it ever is, given what became of its lead.
pub spec fn Link.call(self, lead: Cue, outcome: Outcome) -> Int? {
  match (@kind, outcome) {
    (:follow_on, :done(tick)) => if lead.move is :let_go(_) and @delay == 0 {
      tick + 1
    } else {
      tick + @delay
    }
    (:fallback, :missed(_)) => lead.deadline + 1 + @delay
    else => none
  }
}

// Whether a cue with this link isn't needed, now that this has become of its lead.
pub spec fn Link.is_excused_by(self, outcome: Outcome) -> Bool {
  outcome is :not_needed or (@kind is :fallback and outcome is :done(_))
}

// Whether the cue started on the later of its call and its own tick, if that was by its deadline
// and among the ticks that were run, and otherwise never did.
pub spec fn Cue.starts_on_time(self, call: Int?, start: Int?, ticks: Int) -> Bool {
  if call is some(called) and max(called, @tick) <= min(@deadline, ticks - 1) {
    start is some(started) and started == max(called, @tick)
  } else {
    start is none
  }
}

// Whether a cue with this start can have this outcome, once this many ticks have been run.
pub spec fn Cue.can_end_as(self, outcome: Outcome, start: Int?, ticks: Int) -> Bool {
  match outcome {
    :done(tick) => start is some(started) and started <= tick <= min(@deadline, ticks - 1)
    :missed(why) => if start is none {
      if @tick < ticks { why is :not_called_in_time } else { why is :not_reached }
    }
    :not_needed => start is none and @link is not none
  }
}

spec fn is_on_track(entries: [Entry], index: Int, ticks: Int) -> Bool {
  entry = entries[index]
  entry.cue.can_end_as(entry.outcome, entry.start, ticks)
    and if entry.cue.link is some(link) {
      0 <= link.lead < index
        and entry.cue.starts_on_time(
          link.call(entries[link.lead].cue, entries[link.lead].outcome),
          entry.start,
          ticks,
        )
        and (if entry.outcome is :not_needed { link.is_excused_by(entries[link.lead].outcome) })
    } else {
      entry.cue.starts_on_time(0, entry.start, ticks)
    }
}

// Whether every cue's start and outcome are right, for this many ticks.
pub spec fn Sheet.has_run(self, ticks: Int) -> Bool {
  every index in 0..@entries.size { is_on_track(@entries, index, ticks) }
}

// Whether this cue is marked as not needed, if its lead excuses it. One whose deadline is before
// its lead's is left out, since that may have passed first.
pub spec fn Sheet.has_dismissed(self, entry: Entry) -> Bool {
  link = entry.cue.link else return true
  lead = @entries.get(link.lead) else return false
  if link.is_excused_by(lead.outcome) and lead.cue.deadline <= entry.cue.deadline {
    entry.outcome is :not_needed
  }
}

// Whether this is a cue to let go that's due, in a frame where the flyer may.
pub spec fn Entry.can_let_go(self, tick: Int, frame: Frame, flyer: Flyer) -> Bool {
  @cue.move is :let_go(landing)
    and @is_due(tick)
    and frame.is_attached
    and landing.holds_in(frame, flyer)
}

pub spec fn Entry.has_let_go(self) -> Bool { @cue.move is :let_go(_) and @outcome is :done(_) }

pub spec fn Entry.has_jumped(self, tick: Int) -> Bool {
  @cue.move is :jump(_) and @outcome == :done(tick)
}

pub fn Sheet.new(cues: [Cue]) -> Sheet {
  proved require every index, cue in cues { cue.makes_sense(cues[..index]) }

  claim result.has_run(0)

  Sheet {
    entries: cues.map(cue => Entry { cue }),
    has_links: cues.any(cue => cue.link is not none),
  }
}

// Whether this tick is in the cue's window, and the cue is still to be done.
fn Entry.is_open(self, tick: Int) -> Bool {
  @cue.tick <= tick <= @cue.deadline and @outcome is :missed(_)
}

fn Entry.is_due(self, tick: Int) -> Bool { @is_open(tick) and @start is not none }

// Starts the cues whose time has come, and makes the moves that are due at the start of this tick,
// in the order that they're listed.
pub fn Sheet.make_moves(edit self, tick: Int, edit stage: Simulation) {
  proved require tick >= 0 and @has_run(tick)

  claim @has_run(tick + 1)
  claim changes_fit_tick(old @entries, @entries, tick)
  claim every index, entry in @entries { entry.has_let_go() == (old @entries)[index].has_let_go() }

  // Only a jump changes the rope, and then only its tension.
  claim identical(stage.line, old stage.line) or any entry in @entries { entry.has_jumped(tick) }
  claim identical(stage.line.pulleys, old stage.line.pulleys)
  claim stage.line.is_attached == old stage.line.is_attached

  // A climb that ends just as the next cue begins wasn't interrupted.
  @check_arrival(tick, stage)

  for index in 0..@entries.size {
    invariant changes_fit_tick(old @entries, @entries, tick)
    invariant every entry in @entries {
      if entry.has_let_go() { entry.outcome != :done(tick) }
    }

    invariant every at in 0..index { is_on_track(@entries, at, tick + 1) }
    invariant every at in index..@entries.size {
      @entries[at].start == (old @entries)[at].start
        and (@entries[at].outcome == (old @entries)[at].outcome
          or (@entries[at].start is not none and @entries[at].outcome is not :not_needed))
    }

    if not @entries[index].is_open(tick) { continue }
    is_starting = @entries[index].start is none
    if is_starting {
      if not @is_called(index, tick) {
        @entries[index].outcome = :missed(:not_called_in_time)
        continue
      }

      @entries[index].start = tick
    }

    match @entries[index].cue.move {
      :climb(climb) => if is_starting {
        @direct_climber(index, Grip.climb(climb), tick, edit stage)
      }
      :hold => @direct_climber(index, Grip.hold(stage.climber), tick, edit stage)
      :drop => @direct_climber(index, :off, tick, edit stage)
      :jump(velocity) => {
        has_jumped = stage.jump(velocity)
        @entries[index].outcome = if has_jumped { :done(tick) } else { :missed(:not_standing) }
      }
      :let_go(_) => {}
    }
  }
}

// Returns true if the flyer is to let go now, and marks the cue that says so as done. This comes
// after the tick's other moves, so that a drop on the same tick can't slip past the conditions.
pub fn Sheet.decide_release(edit self, tick: Int, frame: Frame, flyer: Flyer) -> Bool {
  proved require @has_run(tick + 1)

  claim @has_run(tick + 1)
  claim changes_fit_tick(old @entries, @entries, tick)
  claim result == any entry in old @entries { entry.can_let_go(tick, frame, flyer) }
  claim every index, entry in @entries {
    if entry.outcome is :done(_) and (old @entries)[index].outcome is :missed(_) {
      result and (old @entries)[index].can_let_go(tick, frame, flyer)
    }
  }

  claim if result {
    any entry in @entries { entry.has_let_go() and entry.outcome == :done(tick) }
  }

  var lets_go = false
  for edit entry in @entries {
    if not entry.is_due(tick) { continue }
    :let_go(landing) = entry.cue.move else continue
    if lets_go or not frame.is_attached {
      entry.outcome = :missed(:already_let_go)
    } else if landing.first_unmet(frame, flyer) is some(condition) {
      entry.outcome = :missed(:unmet(condition))
    } else {
      entry.outcome = :done(tick)
      lets_go = true
    }
  }

  lets_go
}

// Marks the cues that are no longer needed, apart from those whose deadlines have passed. A lead is
// listed first, so one pass reaches the end of every chain.
pub fn Sheet.dismiss_unneeded(edit self, tick: Int) {
  proved require @has_run(tick + 1)

  claim @has_run(tick + 1)
  claim changes_fit_tick(old @entries, @entries, tick)
  claim every index, entry in @entries {
    entry.outcome == (old @entries)[index].outcome or entry.outcome is :not_needed
  }

  claim every entry in @entries {
    if tick <= entry.cue.deadline { @has_dismissed(entry) }
  }

  if not @has_links { return }
  for index in 0..@entries.size {
    link = @entries[index].cue.link else continue
    if tick <= @entries[index].cue.deadline and link.is_unneeded(@entries[link.lead].outcome) {
      @entries[index].outcome = :not_needed
    }
  }
}

// Whether this cue's call has come by this tick. A cue with no lead needs none. A release is
// decided after the tick's other moves, so its follow-ons only hear of it on the next tick.
fn Sheet.is_called(self, index: Size, tick: Int) -> Bool {
  require index < @entries.size and tick >= 0

  link = @entries[index].cue.link else return true
  lead = @entries[link.lead]
  match link.kind {
    :follow_on => lead.outcome is :done(when) and when <= tick - link.delay
    :fallback => lead.outcome is :missed(_) and lead.cue.deadline < tick - link.delay
  }
}

// Has the climber follow this cue, in place of the one before.
fn Sheet.direct_climber(edit self, index: Size, grip: Grip, tick: Int, edit stage: Simulation) {
  require index < @entries.size and @entries[index].cue.move is not :let_go(_)
  require @entries[index].start is not none

  if @climber_cue is some(before) and @entries[before].is_due(tick) {
    @entries[before].outcome = :missed(:interrupted)
  }

  @climber_cue = index
  stage.set_grip(grip)
  @entries[index].outcome = if grip is :climbing(_) { :missed(:not_arrived) } else { :done(tick) }
  @check_arrival(tick, stage)
}

fn Sheet.check_arrival(edit self, tick: Int, stage: Simulation) {
  index = @climber_cue else return
  edit entry = @entries[index]
  if entry.is_due(tick) and entry.cue.move is :climb(climb) and climb.is_finished(stage.climber) {
    entry.outcome = :done(tick)
  }
}
