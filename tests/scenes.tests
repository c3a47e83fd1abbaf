// The rigs and cues that generated tests draw.

import random { Rng }
import vectors { vec3 }
import /counterweight { Act }
import /src/cues { Cue, Move }
import /src/landing { Landing }
import /src/rig { Pulley, gravity }
import /src/samples { any_landing, plain_rig, reckless_landing }
import /src/steering { Climb }
import ./acts { climb, drop, jump, let_go, path }

pub type Metres = Int where -6 <= it <= 6
pub type Kilograms = Int where 30 <= it <= 130
pub type Percent = Int where 0 <= it <= 100

pub table Cord | stiffness: F64 {
  bungee       | 3000.0
  nylon        | 40_000.0
  static       | 200_000.0
  steel        | 2_000_000.0
}

pub data DrawnPulley { x: Metres, y: Metres, loss_percent: Int where 0 <= it <= 30 }
pub type DrawnPulleys = List<DrawnPulley> where 1 <= it.size <= 4

pub data Scene {
  pulleys: DrawnPulleys,
  cord: Cord,
  is_damped: Bool,
  slack_decimetres: Int where 0 <= it <= 15,
  flyer_mass: Kilograms,
  flyer_height: Int where 0 <= it <= 9,
  flyer_speed: (Metres, Metres, Metres),
  climber_mass: Kilograms,
  climber_height: Int where 0 <= it <= 9,
  drop_tick: Int where 0 <= it <= 60,
}

// A second and a half, in which the climber steps off and nobody does any work.
pub fn Scene.act(self) -> Act {
  var rig = plain_rig()
  rig.pulleys = List.filled_by(@pulleys.size, index => Pulley {
    position: vec3(F64(@pulleys[index].x), F64(@pulleys[index].y), 12.0 + 0.1 * F64(index)),
    efficiency: 1.0 - F64(@pulleys[index].loss_percent) / 100.0,
    limit: 3000.0,
  })

  (x, y, z) = @flyer_speed
  rig.flyer.velocity = vec3(F64(x), F64(y), F64(z))
  rig.flyer.position.z = F64(@flyer_height)
  rig.flyer.mass = F64(@flyer_mass)
  rig.climber.position.z = F64(@climber_height)
  rig.climber.mass = F64(@climber_mass)
  rig.rope.stiffness = @cord.stiffness
  rig.rope.damping = if @is_damped { 0.3 } else { 0.0 }
  rig.rope.length =
    path(rig, rig.flyer.position, rig.climber.position) + F64(@slack_decimetres) / 10.0

  Act { rig, tick_seconds: 0.02, ticks: 75, cues: [drop(@drop_tick)] }
}

// How many times their own weight a climber can hold.
pub table Build | weights: F64 {
  fit           | 2.5
  mighty        | 8.0
  tired         | 1.1
  feeble        | 0.6
}

// Each mat but the first sets one of a landing's conditions.
pub type Mat = anywhere | low | soft | small | unloaded | reckless

pub type Height = Int where 0 <= it <= 10
pub type Speed = Int where 1 <= it <= 4
pub type Figure = climb(Height, Speed) | hold | drop | jump(Metres, Metres, Speed) | let_go(Mat)

// A cue that comes `wait` tenths of a second after the one before, and may take `patience` more.
pub data Step { wait: Int where 0 <= it <= 12, patience: Int where 0 <= it <= 30, figure: Figure }
pub type Steps = List<Step> where 1 <= it.size <= 6

// A scene with any cues in place of its one drop.
pub data Routine { scene: Scene, build: Build, acceleration: Int where 1 <= it <= 8, steps: Steps }

// The act runs on for a second and a half after its last cue.
pub fn Routine.act(self) -> Act {
  var act = Act { ..@scene.act(), cues: [] }
  act.rig.climber.strength = @build.weights * act.rig.climber.mass * gravity
  act.rig.climber.acceleration = F64(@acceleration)

  var tick = 0
  for step in @steps {
    tick += 5 * step.wait
    act.cues.push(Cue { tick, deadline: tick + 5 * step.patience, move: step.figure.move() })
  }

  act.ticks += tick
  act
}

fn Figure.move(self) -> Move {
  match self {
    :climb(height, speed) => :climb(Climb { height: F64(height), speed: F64(speed) })
    :hold => :hold
    :drop => :drop
    :jump(x, y, z) => :jump(vec3(F64(x), F64(y), F64(z)))
    :let_go(mat) => :let_go(mat.landing())
  }
}

pub fn Mat.landing(self) -> Landing {
  match self {
    :anywhere => any_landing
    :low => Landing { ..any_landing, max_height: 2.5 }
    :soft => Landing { ..any_landing, max_speed: 8.5 }
    :small => Landing { ..any_landing, x: 1.0, y: -0.5, radius: 2.5 }
    :unloaded => Landing { ..any_landing, max_tension: 100.0 }
    :reckless => reckless_landing
  }
}

// Generated values lean toward small numbers, so few of their cues get time to take effect. A busy
// routine draws every value evenly, from a seed.
pub type Drawn = small(Routine) | busy(u64)

pub fn Drawn.act(self) -> Act {
  match self {
    :small(routine) => routine.act()
    :busy(seed) => {
      var rng = random.new(seed)
      draw_routine(edit rng).act()
    }
  }
}

fn draw_routine(edit rng: Rng) -> Routine {
  Routine {
    scene: draw_scene(edit rng),
    build: Build.all[rng.below(Build.all.size)],
    acceleration: rng.between(1, 8),
    steps: List.filled_by(rng.between(2, 6), _ => Step {
      wait: rng.between(0, 12),
      patience: rng.between(0, 30),
      figure: draw_figure(edit rng),
    }),
  }
}

fn draw_scene(edit rng: Rng) -> Scene {
  Scene {
    pulleys: List.filled_by(rng.between(1, 4), _ => DrawnPulley {
      x: rng.between(-6, 6),
      y: rng.between(-6, 6),
      loss_percent: rng.between(0, 30),
    }),
    cord: Cord.all[rng.below(Cord.all.size)],
    is_damped: rng.chance(0.7),
    slack_decimetres: rng.between(0, 15),
    flyer_mass: rng.between(30, 130),
    flyer_height: rng.between(0, 9),
    flyer_speed: (rng.between(-6, 6), rng.between(-6, 6), rng.between(-6, 6)),
    climber_mass: rng.between(30, 130),
    climber_height: rng.between(0, 9),
    drop_tick: 0,
  }
}

fn draw_figure(edit rng: Rng) -> Figure {
  match rng.below(6) {
    0 | 1 => :climb(rng.between(0, 10), rng.between(1, 4))
    2 => :hold
    3 => :drop
    4 => :jump(rng.between(-6, 6), rng.between(-6, 6), rng.between(1, 4))
    else => :let_go(Mat.all[rng.below(Mat.all.size)])
  }
}
