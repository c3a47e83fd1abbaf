// Builds, reshapes and looks into the acts that tests rehearse. Cues are written as in C++.

import vectors { vec3 }
import /counterweight { Act, fitted_rope_length, rehearse }
import /src/cues { Cue, Link, Move }
import /src/landing { Landing }
import /src/rig { Rig, Vector }
import /src/samples { readme_rig, reckless_landing }
import /src/simulation
import /src/steering { Climb }

pub fn climb(tick: Int, arrive_by: Int, height: F64, speed: F64) -> Cue {
  Cue { tick, deadline: arrive_by, move: :climb(Climb { height, speed }) }
}

// A hold or a drop is done as it starts, so only a linked one needs a deadline after its tick.
pub fn hold(tick: Int, deadline: Int? = none) -> Cue {
  Cue { tick, deadline: deadline else tick, move: :hold }
}

pub fn drop(tick: Int, deadline: Int? = none) -> Cue {
  Cue { tick, deadline: deadline else tick, move: :drop }
}

pub fn jump(tick: Int, deadline: Int, velocity: Vector) -> Cue {
  Cue { tick, deadline, move: :jump(velocity) }
}

pub fn let_go(tick: Int, deadline: Int, landing: Landing) -> Cue {
  Cue { tick, deadline, move: :let_go(landing) }
}

pub fn follow_on(cue: Cue, lead: Int, delay: Int = 0) -> Cue {
  Cue { ..cue, link: Link { kind: :follow_on, lead, delay } }
}

pub fn fallback(cue: Cue, lead: Int, delay: Int = 0) -> Cue {
  Cue { ..cue, link: Link { kind: :fallback, lead, delay } }
}

// Five seconds on this rig. The rope is fitted to the tension, and then lengthened by the slack.
pub fn act_on(take rig: Rig, cues: [Cue], tension: F64 = 0.0, slack: F64 = 0.0) -> Act {
  rig.rope.length = fitted_rope_length(rig, tension) + slack
  Act { rig, tick_seconds: 0.02, ticks: 250, cues }
}

// The climber lowers the flyer from 2 m. The flyer starts `y` metres to the side of the pulley.
pub fn lowering(y: F64 = 0.0) -> Act {
  var rig = readme_rig()
  rig.flyer.position = vec3(0.0, y, 2.0)
  rig.climber.position.z = 3.0
  act_on(rig, [climb(0, 240, 6.0, 1.0)])
}

// The distance from harness to harness, by way of the pulleys.
pub fn path(rig: Rig, flyer: Vector, climber: Vector) -> F64 {
  points = [flyer] + rig.pulleys.map(pulley => pulley.position) + [climber]
  var total = 0.0
  for index in 1..points.size { total += (points[index] - points[index - 1]).length() }
  total
}

// What the climber was last told to do, as of this tick. The cues have to be in order of tick.
pub fn climber_move(act: Act, tick: Int) -> Move {
  latest = act.cues.last_where(cue => cue.tick <= tick and cue.move is :climb(_) | :hold | :drop)
  latest?.move else :hold
}

pub fn is_climbing_to_stage(act: Act, tick: Int) -> Bool {
  climber_move(act, tick) is :climb(climb) and climb.height == 0.0
}

// A jump or a release waits for a tick, so it would come sooner with shorter ones. This pins each
// to the tick on which it was done.
pub fn as_performed(act: Act) -> Act {
  var cues = List<Cue>()
  for index, outcome in rehearse(act).outcomes {
    cue = act.cues[index]
    if cue.move is :climb(_) | :hold | :drop {
      cues.push(cue)
    } else if outcome is :done(tick) {
      move: Move = if cue.move is :let_go(_) { :let_go(reckless_landing) } else { cue.move }
      cues.push(Cue { tick, deadline: tick + 1, move })
    }
  }

  Act { ..act, cues }
}

pub fn substeps_in_a_tick(act: Act) -> Int {
  (act.tick_seconds * simulation.substep_rate(act.rig)).ceil().to_int()
    else panic("the rate is small")
}

// The same act, with each tick cut into this many.
pub fn with_ticks_split(act: Act, pieces: Int) -> Act {
  cues =
    act.cues.map(cue => Cue { ..cue, tick: cue.tick * pieces, deadline: cue.deadline * pieces })
  Act { ..act, tick_seconds: act.tick_seconds / F64(pieces), ticks: act.ticks * pieces, cues }
}
