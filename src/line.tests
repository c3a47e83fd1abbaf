import vectors { vec3 }
import ./samples { plain_rig }

// Puts the flyer this far below the start, going down at this speed, and leaves the climber there.
fn Line.lower_flyer(edit self, depth: F64, speed: F64 = 0.0) {
  @set_ends(
    Motion { position: vec3(0.0, 0.0, 2.0 - depth), velocity: vec3(0.0, 0.0, -speed) },
    Motion { position: vec3(6.0, 0.0, 8.0), velocity: Vector.zero() },
  )
}

test "a stretched rope pulls both performers toward their pulleys" {
  var line = Line(plain_rig())
  line.lower_flyer(0.1)
  expect (line.pull_on_flyer() - vec3(0.0, 0.0, 1000.0)).length() < 1e-6
  expect (line.pull_on_climber() - vec3(0.0, 0.0, 1000.0)).length() < 1e-6
  expect line.slack() == 0.0
}

test "a pulley carries both of its spans" {
  var line = Line(plain_rig())
  line.lower_flyer(0.1)
  expect (line.pull_on_pulley(0) - vec3(1000.0, 0.0, -1000.0)).length() < 1e-6
  expect (line.pull_on_pulley(1) - vec3(-1000.0, 0.0, -1000.0)).length() < 1e-6
}

test "slack rope has no tension, however fast its ends part" {
  var rig = plain_rig()
  rig.rope.damping = 0.5
  var line = Line(rig)
  line.lower_flyer(0.1)
  line.lower_flyer(-0.5, 9.0)
  expect line.slack() == 0.5 and line.highest_tension() == 0.0
}

test "damping adds to a stretch and takes from a recoil, but never pushes" {
  var rig = plain_rig()
  rig.rope.damping = 0.5
  var line = Line(rig)
  for (speed, tension) in [(1.0, 1500.0), (-1.0, 500.0), (-3.0, 0.0)] {
    line.lower_flyer(0.1, speed)
    expect line.flyer_tension().is_near(tension, 1e-6)
  }
}

test "friction keeps tension behind a pulley until the rope runs back" {
  var rig = plain_rig()
  for edit pulley in rig.pulleys { pulley.efficiency = 0.8 }
  ratio = friction.pulley_ratio(0.8, F64(0.5).sqrt()).powi(2)
  var line = Line(rig)

  // In small steps, as in an act, since the spans' shares of the rope lag by one.
  for millimetres in 1..=100 { line.lower_flyer(F64(millimetres) / 1000.0) }
  held = line.climber_tension()
  expect (line.flyer_tension() / held).is_near(ratio, 1e-9)

  line.lower_flyer(0.099)
  expect line.climber_tension().is_near(held, 0.1)

  line.lower_flyer(0.02)
  expect (line.climber_tension() / line.flyer_tension()).is_near(ratio, 1e-9)
}

test "a rope that starts stretched has one tension throughout" {
  var rig = plain_rig()
  rig.pulleys[0].efficiency = 0.5
  rig.flyer.position.z = 1.9
  line = Line(rig)
  expect line.flyer_tension().is_near(1000.0, 1e-6) and line.climber_tension().is_near(1000.0, 1e-6)
}

test "each pulley has its own friction, and carries its own two spans" {
  // The rope goes up, and then makes four right angles on its way down to the climber.
  var rig = plain_rig()
  rig.pulleys = [
    Pulley { position: vec3(0.0, 0.0, 12.0), efficiency: 0.9, limit: 1.0 },
    Pulley { position: vec3(3.0, 3.0, 12.0), efficiency: 0.6, limit: 1.0 },
    Pulley { position: vec3(3.0, 3.0, 14.0), efficiency: 1.0, limit: 1.0 },
    Pulley { position: vec3(6.0, 0.0, 14.0), efficiency: 0.8, limit: 1.0 },
  ]

  rig.rope.length = 18.0 + 2.0 * F64(18.0).sqrt()
  var line = Line(rig)
  line.lower_flyer(0.1)
  var tension = line.flyer_tension()
  expect tension > 500.0
  for index, pulley in rig.pulleys {
    drag = F64(0.5).sqrt() * (1.0 - pulley.efficiency) / (1.0 + pulley.efficiency)
    next = tension * (1.0 - drag) / (1.0 + drag)
    expect line.pull_on_pulley(index).length().is_near(tension.hypot(next), 1e-6)
    tension = next
  }

  expect line.climber_tension().is_near(tension, 1e-6)
}
