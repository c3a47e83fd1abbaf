// The rope as it's reeved: where it runs, how tight each span is, and what it pulls on.
//
// The rope is elastic and has no mass. Friction only scales tension, so if one span is slack then
// they all are.

import ./friction { Span }
import ./motion { Motion }
import ./rig { Pulley, Rig, Rope, Vector }

// The geometry of one span, and its tension once damping is included.
type Run {
  // A unit vector along the rope, away from the flyer's end.
  direction: Vector = Vector.zero(),
  length: F64 = 0.0,
  // The unstretched rope in this span and all those before it. This is the friction's memory.
  rope_so_far: F64 = 0.0,
  // The unstretched rope in this span alone, going by its last length and tension.
  share: F64 = 0.0,
  tension: F64 = 0.0,
}

pub type Line {
  pub readonly rope: Rope,
  pub readonly pulleys: List<Pulley>,
  runs: List<Run>,
  // The friction solver's view of the runs. It's only kept to save allocating it in each substep.
  spans: List<Span>,
  // The distance from harness to harness, by way of the pulleys.
  pub readonly path: F64,
  // False once the flyer has let go.
  pub readonly is_attached: Bool = true,
} where pulleys.size >= 1 and runs.size == pulleys.size + 1 and spans.size == runs.size
  // A rope only pulls.
  claim every run in @runs { not (run.tension < 0.0) }
  // Slack rope carries exactly zero tension, and so does rope with a free end.
  claim if @path <= @rope.length or not @is_attached {
    every run in @runs { run.tension == 0.0 }
  }

// Less than this share of the rope doesn't count as having run through a pulley. It's only
// rounding, which could otherwise add up, substep by substep, at a pulley that's holding.
const least_slip = 1e-14

// Reeves the rope. Any stretch that it starts with is spread evenly.
pub fn Line.new(rig: Rig) -> Line {
  require rig.pulleys.size >= 1

  var runs = List.filled(rig.pulleys.size + 1, Run {})
  path = lay_out(edit runs, rig.pulleys, rig.flyer.position, rig.climber.position)
  spread_evenly(edit runs, min(rig.rope.length / path, 1.0))

  spans = List.filled(runs.size, Span { compliance: 0.0, ratio: 1.0, stretch_so_far: 0.0 })
  var line = Line { rope: rig.rope, pulleys: rig.pulleys, runs, spans, path }
  line.set_ends(
    Motion { position: rig.flyer.position, velocity: rig.flyer.velocity },
    Motion { position: rig.climber.position, velocity: Vector.zero() },
  )

  line
}

// Gives the rope's ends these positions and velocities, lets rope run through the pulleys, and
// works out the new tensions.
pub fn Line.set_ends(edit self, flyer: Motion, climber: Motion) {
  @path = lay_out(edit @runs, @pulleys, flyer.position, climber.position)
  if @path <= @rope.length or not @is_attached {
    for edit run in @runs { run.tension = 0.0 }
    spread_evenly(edit @runs, 1.0)
    return
  }

  describe_spans(edit @spans, @runs, @pulleys, @rope)
  friction.settle(edit @spans)

  // Damping scales every span alike (the Hunt-Crossley law). So it doesn't disturb the pulleys'
  // ratios, and tension still rises smoothly from zero in a catch.
  damping = 1.0 + @rope.damping * @stretch_rate(flyer, climber)

  var rope_so_far = 0.0
  for index in 0..@runs.size {
    span = @spans[index]
    rope_so_far += @runs[index].length - span.tension * span.compliance
    if (rope_so_far - @runs[index].rope_so_far).abs() > least_slip * @rope.length {
      @runs[index].rope_so_far = rope_so_far
    }

    @runs[index].share = @runs[index].length * (@rope.stiffness / (@rope.stiffness + span.tension))

    // If the ends close faster than the rope can recoil, it doesn't push them apart.
    @runs[index].tension = max(span.tension * damping, 0.0)
  }
}

pub fn Line.release(edit self) {
  for edit run in @runs { run.tension = 0.0 }
  @is_attached = false
}

// Sets each run's direction and length, and returns their total.
fn lay_out(edit runs: [Run], pulleys: [Pulley], flyer: Vector, climber: Vector) -> F64 {
  var from = flyer, path = 0.0
  for index, edit run in runs {
    to = if index < pulleys.size { pulleys[index].position } else { climber }
    run.length = (to - from).length()
    run.direction = (to - from) * (1.0 / run.length)
    path += run.length
    from = to
  }

  path
}

fn spread_evenly(edit runs: [Run], rope_per_metre: F64) {
  var rope_so_far = 0.0
  for edit run in runs {
    run.share = run.length * rope_per_metre
    rope_so_far += run.share
    run.rope_so_far = rope_so_far
  }
}

fn describe_spans(edit spans: [Span], runs: [Run], pulleys: [Pulley], rope: Rope) {
  require runs.size == pulleys.size + 1, spans.size == runs.size

  // A span's compliance goes by the unstretched rope in it, or a bungee would gain energy. The
  // shares are the last substep's, and they're scaled so that the whole rope's is exact.
  var all_shares = 0.0
  for run in runs { all_shares += run.share }

  scale = rope.length / (rope.stiffness * all_shares)
  var path_so_far = 0.0
  for index, run in runs {
    path_so_far += run.length
    rope_so_far = if index < pulleys.size { run.rope_so_far } else { rope.length }
    spans[index].compliance = run.share * scale
    spans[index].stretch_so_far = path_so_far - rope_so_far
    if index == 0 { continue }

    bend = min((run.direction - runs[index - 1].direction).length() / 2.0, 1.0)
    spans[index].ratio = friction.pulley_ratio(pulleys[index - 1].efficiency, bend)
  }
}

// How fast the path from harness to harness is growing, in m/s.
pub fn Line.stretch_rate(self, flyer: Motion, climber: Motion) -> F64 {
  climber.velocity.dot(@runs[@runs.size - 1].direction) - flyer.velocity.dot(@runs[0].direction)
}

pub fn Line.is_taut(self) -> Bool { @is_attached and @path > @rope.length }

// How much rope there is to spare between the performers, in metres.
pub fn Line.slack(self) -> F64 {
  if @is_attached and @path < @rope.length { @rope.length - @path } else { 0.0 }
}

pub fn Line.flyer_tension(self) -> F64 { @runs[0].tension }

pub fn Line.climber_tension(self) -> F64 { @runs[@runs.size - 1].tension }

pub fn Line.highest_tension(self) -> F64 {
  claim result.is_nan() or every run in @runs { run.tension <= result }
  claim result == 0.0 or any run in @runs { identical(run.tension, result) }

  var highest = 0.0
  for run in @runs { highest = max(highest, run.tension) }
  highest
}

pub fn Line.pull_on_flyer(self) -> Vector { @runs[0].pull() }

pub fn Line.pull_on_climber(self) -> Vector { -@runs[@runs.size - 1].pull() }

pub fn Line.pull_on_pulley(self, index: Size) -> Vector {
  require index < @pulleys.size

  @runs[index + 1].pull() - @runs[index].pull()
}

// The force on whatever is at the run's start.
fn Run.pull(self) -> Vector { @direction * @tension }
