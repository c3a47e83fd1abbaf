// Steps the performers and the rope together through time.

import ./footing { Footing }
import ./line { Line }
import ./motion { Kick, Motion }
import ./performers { Performer }
import ./rig { Pulley, Rig, Vector, clearance, is_clear_of, top_speed }
import ./security
import ./steering { Grip }

// The state of the act as a tick begins. That tick's moves have been made, apart from letting go,
// which is decided by looking at this frame.
pub data Frame {
  flyer: Motion,
  climber: Motion,
  // The tension at each harness.
  flyer_tension: F64,
  climber_tension: F64,
  // How much rope there is to spare between the performers, or 0 once the flyer has let go.
  slack: F64,
  // False once the flyer has let go.
  is_attached: Bool,
  // Whether the climber is standing, or is on the ladder and would stop above the stage without the
  // rope's help, by carrying on with the same hold or climb.
  is_climber_secure: Bool,
}

pub spec fn Frame.has_honest_rope(self) -> Bool {
  not (@flyer_tension < 0.0)
    and not (@climber_tension < 0.0)
    and (@is_attached or @slack == 0.0)
    and (if @slack > 0.0 or not @is_attached { @flyer_tension == 0.0 and @climber_tension == 0.0 })
}

// Whether these loads are at least the frame's tensions, on each harness and on the rope.
pub spec fn Frame.is_counted_in(self, loads: [F64]) -> Bool {
  loads.size >= 4
    and is_within(@flyer_tension, loads[0])
    and is_within(@climber_tension, loads[1])
    and is_within(@flyer_tension, loads[3])
    and is_within(@climber_tension, loads[3])
}

pub type EventKind = went_slack | came_taut | flyer_landed | climber_landed

// Something that happened during a tick.
pub data Event {
  tick: Int,
  kind: EventKind,
  // How fast the rope's ends were closing or parting, or how fast the performer hit the stage.
  speed: F64,
}

// Whether there's an event of this kind on tick `from` or later, and before tick `to`.
pub spec fn lists(events: [Event], kind: EventKind, from: Int, to: Int) -> Bool {
  any event in events { event.kind == kind and from <= event.tick < to }
}

// Whether these events begin with all of those from before.
spec fn extends(events: [Event], before: [Event]) -> Bool {
  events.size >= before.size and every index, event in before { identical(events[index], event) }
}

// Something that the model can't see past, so that the act has to stop.
pub type Hazard = flyer_hit_pulley | climber_hit_pulley | too_fast

pub type Simulation {
  pub readonly rig: Rig,
  pub readonly line: Line,
  pub readonly flyer: Motion,
  pub readonly climber: Motion,
  pub readonly flyer_footing: Footing,
  pub readonly climber_footing: Footing,
  grip: Grip = :holding,
  // The force that was last on the ladder.
  on_ladder: Vector,
  // Whether a jump on this tick has changed the rope's pull on the climber, which `on_ladder` won't
  // show until the first substep.
  has_jump_changed_pull: Bool = false,
}

pub spec fn Simulation.has_true_footings(self) -> Bool {
  @flyer_footing.fits(@flyer.position.z) and @climber_footing.fits(@climber.position.z)
}

// Whether each performer who was off the stage before is still off it, or has a landing on this
// tick.
spec fn Simulation.lists_landings_since(
  self,
  before: Simulation,
  tick: Int,
  events: [Event],
) -> Bool {
  (if before.flyer_footing.is_aloft and not @flyer_footing.is_aloft {
    lists(events, :flyer_landed, tick, tick + 1)
  })
    and (if before.climber_footing.is_aloft and not @climber_footing.is_aloft {
      lists(events, :climber_landed, tick, tick + 1)
    })
}

// Whether nobody has got back to the stage without a landing, and no earlier event has been lost.
spec fn Simulation.has_tracked_landings(
  self,
  before: Simulation,
  tick: Int,
  events: [Event],
  events_before: [Event],
) -> Bool {
  (if before.has_true_footings() { @has_true_footings() })
    and extends(events, events_before)
    and @lists_landings_since(before, tick, events)
}

// A substep is never longer than this, so nobody can pass through a pulley's clearance unseen.
const longest_substep = 0.001

// How far the rope's fastest bounce may turn in a substep, in radians. A catch's peak is then
// within about 0.1% of the true one, or 1% with damping.
const bounce_per_substep = 0.025

// The same for a short span that friction has pinned, which only has to stay stable.
const ringing_per_substep = 0.5

// A performer who hits the stage in the middle of a catch ends it at that instant, while tension is
// still climbing steeply. So the substeps around a landing are cut into this many pieces.
const landing_pieces = 16

// An act that ends with someone no higher than this hasn't left them in mid-air.
const mid_air_height = 0.001

// Returns how many substeps each second needs, for a sudden catch on this rig to be resolved.
pub fn substep_rate(rig: Rig) -> F64 {
  stiffness_per_kg = rig.rope.stiffness * (1.0 / rig.flyer.mass + 1.0 / rig.climber.mass)
  bounce = (stiffness_per_kg / rig.rope.length * (1.0 + rig.rope.damping * top_speed)).sqrt()
  ringing = (stiffness_per_kg / clearance).sqrt()
  max(1.0 / longest_substep, max(bounce / bounce_per_substep, ringing / ringing_per_substep))
}

pub fn Simulation.new(rig: Rig) -> Simulation {
  require rig.pulleys.size >= 1

  claim result.line.is_attached and result.line.pulleys.size == rig.pulleys.size

  line = Line(rig)
  Simulation {
    rig,
    on_ladder: performers.ladder_force_at_rest(rig.climber, line.pull_on_climber()),
    line,
    flyer: Motion { position: rig.flyer.position, velocity: rig.flyer.velocity },
    climber: Motion { position: rig.climber.position, velocity: Vector.zero() },
    flyer_footing: Footing(rig.flyer.position.z),
    climber_footing: Footing(rig.climber.position.z),
  }
}

pub fn Simulation.frame(self) -> Frame {
  claim result.has_honest_rope() and result.is_attached == @line.is_attached
  claim result.is_climber_secure == security.is_secure(result.climber, @rig.climber, @grip)

  Frame {
    flyer: @flyer,
    climber: @climber,
    flyer_tension: @line.flyer_tension(),
    climber_tension: @line.climber_tension(),
    slack: @line.slack(),
    is_attached: @line.is_attached,
    is_climber_secure: security.is_secure(@climber, @rig.climber, @grip),
  }
}

// Returns the load that's on each anchor now.
pub fn Simulation.loads(self) -> List<F64> {
  claim @carries(result)

  var loads = List.filled(4 + @line.pulleys.size, 0.0)
  @measure(edit loads)
  loads
}

// Whether these are the anchors' loads, in the order of `anchors.ratings`.
pub spec fn Simulation.carries(self, loads: [F64]) -> Bool {
  loads.size == 4 + @line.pulleys.size
    and identical(loads[0], @line.flyer_tension())
    and identical(loads[1], @line.climber_tension())
    and identical(loads[2], @on_ladder.length())
    and identical(loads[3], @line.highest_tension())
    and every index in 0..@line.pulleys.size {
      identical(loads[4 + index], @line.pull_on_pulley(index).length())
    }
}

// This runs twice in each substep, where a call would cost about 4%.
inline fn Simulation.measure(self, edit loads: [F64]) {
  require loads.size == 4 + @line.pulleys.size

  claim @carries(loads)

  loads[0] = @line.flyer_tension()
  loads[1] = @line.climber_tension()
  loads[2] = @on_ladder.length()
  loads[3] = @line.highest_tension()
  for index in 0..@line.pulleys.size { loads[4 + index] = @line.pull_on_pulley(index).length() }
}

pub fn Simulation.set_grip(edit self, grip: Grip) { @grip = grip }

// Returns false, and does nothing, unless the flyer has the stage to push against.
pub fn Simulation.jump(edit self, velocity: Vector) -> Bool {
  if not @flyer.is_standing() { return false }
  @flyer.velocity = velocity

  // Damping goes by speed, so the rope's pull changes at once. What that does to the ladder has to
  // wait, since a later cue on this tick may still change the climber's grip.
  tension_before = @line.climber_tension()
  @line.set_ends(@flyer, @climber)
  @has_jump_changed_pull = @line.climber_tension() != tension_before
  true
}

// Runs one tick, or as much of it as comes before a hazard, and returns each anchor's highest load.
// That counts `opening`, the loads from before the tick's cues, which may have taken them away.
// If the flyer `lets_go`, that comes first.
pub fn Simulation.run_tick(
  edit self,
  tick: Int,
  opening: [F64],
  lets_go: Bool,
  substeps: Int,
  substep_seconds: F64,
  edit events: List<Event>,
) -> List<F64> {
  require opening.size == 4 + @line.pulleys.size

  claim result.size == 4 + @line.pulleys.size
  claim identical(@line.pulleys, old @line.pulleys)
  claim @line.is_attached == ((old @line.is_attached) and not lets_go)

  // No load that acted is above the one that's returned.
  claim every Simulation.accelerate(_, _, loads) returned _ { covers(result, loads) }
  claim covers(result, opening)

  // Every state that the rope passes through is measured, including the first and the last.
  claim every Line.set_ends(line) returned _ { counts_line(result, line) }
  claim if substeps >= 1 {
    counts_line(result, old @line) and counts_line(result, @line)
  }

  // Each load that's returned is one that its anchor really had.
  claim every index, load in result {
    identical(load, opening[index])
      or any Simulation.accelerate(_, _, loads) returned _ {
        index < loads.size and identical(load, loads[index])
      }
      or any Simulation.loads returned loads {
        index < loads.size and identical(load, loads[index])
      }
  }

  // A tick that ends with no hazard was checked for one after each substep, and had none.
  claim if @hazard() is none and substeps >= 1 { Simulation.hazard.calls.size == substeps }
  claim if @hazard() is none {
    every Simulation.hazard returned hazard { hazard is none }
  }

  // Nobody gets back to the stage without a landing, and no earlier event is lost.
  claim if (old self).has_true_footings() { @has_true_footings() }
  claim extends(events, old events) and @lists_landings_since(old self, tick, events)

  // `loads` is only kept here to save allocating it in each substep.
  var loads = copy opening, highest = copy opening
  if lets_go { @release(edit highest) }
  @has_jump_changed_pull = false
  for substep in 0..substeps {
    invariant @line.is_attached == ((old @line.is_attached) and not lets_go)
    invariant substep == 0 or counts_line(highest, @line)
    invariant counts_line(highest, old @line) or (substep == 0 and identical(@line, old @line))
    invariant covers_all_so_far(highest) and Simulation.hazard.calls.size == substep
    invariant @has_tracked_landings(old self, tick, events, old events)

    @run_substep(tick, substep_seconds, edit loads, edit highest, edit events)
    if @hazard() is not none { break }
  }

  highest
}

// Takes the flyer off the rope. No substep will see the loads that this ends, so they're counted
// here, in case a jump has only just brought them on.
fn Simulation.release(edit self, edit highest: [F64]) {
  require highest.size == 4 + @line.pulleys.size

  claim not @line.is_attached and counts_line(highest, old @line)

  if @has_jump_changed_pull {
    pull = @line.pull_on_climber()
    @on_ladder = performers.ladder_force_now(@climber, @rig.climber, @grip, pull)
  }

  raise(edit highest, @loads())
  @line.release()
}

// Runs one substep, in pieces if someone is about to land.
inline fn Simulation.run_substep(
  edit self,
  tick: Int,
  seconds: F64,
  edit loads: [F64],
  edit highest: [F64],
  edit events: List<Event>,
) {
  require loads.size == 4 + @line.pulleys.size and highest.size == loads.size

  is_landing = @flyer.is_about_to_land(seconds) or @climber.is_about_to_land(seconds)
  pieces = if is_landing { landing_pieces } else { 1 }
  piece_seconds = seconds / F64(pieces)
  for piece in 0..pieces {
    invariant piece == 0 or counts_line(highest, @line)
    invariant counts_line(highest, old @line) or (piece == 0 and identical(@line, old @line))
    invariant covers_all_so_far(highest) and covers(highest, old highest)
    invariant @has_tracked_landings(old self, tick, events, old events)

    @advance(tick, piece_seconds, edit loads, edit highest, edit events)
  }
}

// Moves everything on by these seconds, and raises `highest` to each load on the way. This is
// velocity Verlet, which neither feeds nor drains a swing, and is exact in free fall.
inline fn Simulation.advance(
  edit self,
  tick: Int,
  seconds: F64,
  edit loads: [F64],
  edit highest: [F64],
  edit events: List<Event>,
) {
  require loads.size == 4 + @line.pulleys.size and highest.size == loads.size

  claim covers_all_so_far(highest) and covers(highest, old highest)
  claim counts_line(highest, old @line) and counts_line(highest, @line)

  (flyer_before, climber_before) = (@flyer, @climber)
  half = seconds / 2.0
  @accelerate(Kick { seconds: half, position_lag: half }, edit loads)
  raise(edit highest, loads)
  @drift(tick, seconds, edit events)
  has_hit_stage = @flyer.is_sinking_in() or @climber.is_sinking_in()
  @accelerate(Kick { seconds: half }, edit loads)
  raise(edit highest, loads)
  if has_hit_stage { @measure_after_impact(edit highest) }

  @flyer_footing.note_liftoff(flyer_before, @flyer, seconds)
  @climber_footing.note_liftoff(climber_before, @climber, seconds)
}

// Damping goes by speed, so the rope's pull changes as soon as the stage has stopped someone.
fn Simulation.measure_after_impact(edit self, edit highest: [F64]) {
  require highest.size == 4 + @line.pulleys.size

  @line.set_ends(@flyer, @climber)
  raise(edit highest, @loads())
}

// A highest load that isn't a number covers any load, since it's reported as an overload.
pub spec fn is_within(load: F64, highest: F64) -> Bool { load <= highest or highest.is_nan() }

pub spec fn covers(highest: [F64], loads: [F64]) -> Bool {
  highest.size == loads.size and every index, load in loads { is_within(load, highest[index]) }
}

// Whether these loads are at least what the line puts on the harnesses, the rope and each pulley.
pub spec fn counts_line(loads: [F64], line: Line) -> Bool {
  loads.size == 4 + line.pulleys.size
    and is_within(line.flyer_tension(), loads[0])
    and is_within(line.climber_tension(), loads[1])
    and is_within(line.highest_tension(), loads[3])
    and every index in 0..line.pulleys.size {
      is_within(line.pull_on_pulley(index).length(), loads[4 + index])
    }
}

// Whether `highest` is at least each load that has acted so far, and each that the rope has had.
spec fn covers_all_so_far(highest: [F64]) -> Bool {
  (every Simulation.accelerate(_, _, loads) returned _ { covers(highest, loads) })
    and every Line.set_ends(line) returned _ { counts_line(highest, line) }
}

fn raise(edit highest: [F64], loads: [F64]) {
  require highest.size == loads.size

  claim covers(highest, loads) and covers(highest, old highest)
  claim every index, load in highest {
    identical(load, (old highest)[index]) or identical(load, loads[index])
  }

  for index, load in loads { highest[index] = max(highest[index], load) }
}

// Applies the forces for one kick, and writes what they put on each anchor to `loads`, in the order
// of `anchors.ratings`. No force acts anywhere else, so none goes unmeasured.
inline fn Simulation.accelerate(edit self, kick: Kick, edit loads: [F64]) {
  require loads.size == 4 + @line.pulleys.size

  claim identical(@line, old @line)
  claim identical(@flyer.position, old @flyer.position) and not @flyer.is_sinking_in()
  claim identical(@climber.position, old @climber.position) and not @climber.is_sinking_in()
  claim last performers.accelerate_climber returned force and identical(@on_ladder, force)
  claim @carries(loads)

  performers.accelerate_flyer(edit @flyer, @rig.flyer, @line.pull_on_flyer(), kick.seconds)
  pull = @line.pull_on_climber()
  @on_ladder = performers.accelerate_climber(edit @climber, @rig.climber, @grip, pull, kick)
  @measure(edit loads)
}

fn Simulation.drift(edit self, tick: Int, seconds: F64, edit events: List<Event>) {
  claim extends(events, old events) and @lists_landings_since(old self, tick, events)
  claim if @flyer.position.z <= 0.0 { not @flyer_footing.is_aloft }
  claim if @climber.position.z <= 0.0 { not @climber_footing.is_aloft }

  @flyer.drift(seconds)
  if @flyer_footing.land(@flyer.position.z) {
    events.push(Event { tick, kind: :flyer_landed, speed: @flyer.velocity.length() })
  }

  performers.drift_climber(edit @climber, @grip, seconds)
  @grip.count_down_onset(@climber, seconds)
  if @climber_footing.land(@climber.position.z) {
    events.push(Event { tick, kind: :climber_landed, speed: @climber.velocity.length() })
  }

  was_taut = @line.is_taut()
  @line.set_ends(@flyer, @climber)
  if @line.is_taut() != was_taut {
    kind: EventKind = if was_taut { :went_slack } else { :came_taut }
    events.push(Event { tick, kind, speed: @line.stretch_rate(@flyer, @climber).abs() })
  }
}

// Returns the performers who are off the stage with nothing holding them, the flyer first.
pub fn Simulation.in_mid_air(self) -> List<Performer> {
  claim result.has(:flyer) == (@flyer.position.z > 0.001 and @line.flyer_tension() == 0.0)
  claim result.has(:climber)
    == (@climber.position.z > 0.001 and @line.climber_tension() == 0.0 and @grip is :off)

  var found = List<Performer>()
  if @flyer.position.z > mid_air_height and @line.flyer_tension() == 0.0 { found.push(:flyer) }
  if @climber.position.z > mid_air_height and @line.climber_tension() == 0.0 and @grip is :off {
    found.push(:climber)
  }

  found
}

pub fn Simulation.hazard(self) -> Hazard? {
  claim (result is none)
    == (is_in_bounds(@flyer, @line.pulleys[0])
      and is_in_bounds(@climber, @line.pulleys[@line.pulleys.size - 1]))

  // The hazard that's named is one that really happened.
  claim if result is some(hazard) {
    match hazard {
      :flyer_hit_pulley => not is_clear(@flyer, @line.pulleys[0])
      :climber_hit_pulley => not is_clear(@climber, @line.pulleys[@line.pulleys.size - 1])
      :too_fast => not (is_slow_enough(@flyer) and is_slow_enough(@climber))
    }
  }

  // This is written so that a speed that isn't a number counts too.
  if not (@flyer.velocity.length() <= top_speed and @climber.velocity.length() <= top_speed) {
    return :too_fast
  }

  pulleys = @line.pulleys
  if not is_clear_of(@flyer.position, pulleys[0]) { return :flyer_hit_pulley }
  if not is_clear_of(@climber.position, pulleys[pulleys.size - 1]) { return :climber_hit_pulley }
  none
}

spec fn is_in_bounds(performer: Motion, pulley: Pulley) -> Bool {
  is_slow_enough(performer) and is_clear(performer, pulley)
}

spec fn is_slow_enough(performer: Motion) -> Bool { performer.velocity.length() <= 100.0 }

spec fn is_clear(performer: Motion, pulley: Pulley) -> Bool {
  (performer.position - pulley.position).length() >= 0.25
}
