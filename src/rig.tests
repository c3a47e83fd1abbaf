import ./samples { plain_rig }

// Returns the field that's refused after this change to a good rig.
fn refused_field(change: fn(edit Rig)) -> Text? {
  var rig = plain_rig()
  change(edit rig)
  rig.check() catch refusal { return refusal.field }
  none
}

test "a sensible rig is accepted" {
  expect plain_rig().check() succeeds
  expect refused_field((edit rig) => rig.pulleys.truncate(1)) is none
  expect refused_field((edit rig) => { rig.flyer.position.z = 0.0 }) is none
}

test "sizes and limits must be finite and positive" {
  bad = each(0.0, -1.0, F64.nan(), F64.infinity())
  expect refused_field((edit rig) => { rig.flyer.mass = bad }) == "flyer.mass"
  expect refused_field((edit rig) => { rig.flyer.harness_limit = bad }) == "flyer.harness_limit"
  expect refused_field((edit rig) => { rig.climber.mass = bad }) == "climber.mass"
  expect refused_field((edit rig) => { rig.climber.acceleration = bad }) == "climber.acceleration"
  expect refused_field((edit rig) => { rig.climber.harness_limit = bad }) == "climber.harness_limit"
  expect refused_field((edit rig) => { rig.climber.ladder_limit = bad }) == "climber.ladder_limit"
  expect refused_field((edit rig) => { rig.rope.length = bad }) == "rope.length"
  expect refused_field((edit rig) => { rig.rope.stiffness = bad }) == "rope.stiffness"
  expect refused_field((edit rig) => { rig.rope.limit = bad }) == "rope.limit"
  expect refused_field((edit rig) => { rig.pulleys[1].limit = bad }) == "pulleys[1].limit"
  expect refused_field((edit rig) => { rig.pulleys[0].efficiency = bad }) == "pulleys[0].efficiency"
}

test "a landing limit that's given must be finite and positive" {
  (bad, good) = (each(0.0, -1.0, F64.infinity(), F64.nan()), each(1e-300, 4.0, 1e300))
  expect refused_field((edit rig) => { rig.flyer.landing_limit = bad }) == "flyer.landing_limit"
  expect refused_field((edit rig) => { rig.climber.landing_limit = bad }) == "climber.landing_limit"
  expect refused_field((edit rig) => { rig.flyer.landing_limit = good }) is none
  expect refused_field((edit rig) => { rig.climber.landing_limit = good }) is none
}

test "heights and coefficients must be finite and not negative" {
  bad = each(-0.001, F64.nan(), F64.infinity())
  expect refused_field((edit rig) => { rig.flyer.position.z = bad }) == "flyer.position"
  expect refused_field((edit rig) => { rig.flyer.traction = bad }) == "flyer.traction"
  expect refused_field((edit rig) => { rig.climber.position.z = bad }) == "climber.position"
  expect refused_field((edit rig) => { rig.climber.strength = bad }) == "climber.strength"
  expect refused_field((edit rig) => { rig.rope.damping = bad }) == "rope.damping"
  expect refused_field((edit rig) => { rig.pulleys[1].position.z = bad }) == "pulleys[1].position"
}

test "a layout that can't be rigged is refused" {
  expect refused_field((edit rig) => rig.pulleys.clear()) == "pulleys"
  expect refused_field((edit rig) => { rig.pulleys[1].position.x = 0.0 }) == "pulleys[1].position"
  expect refused_field((edit rig) => { rig.pulleys[1].efficiency = 95.0 })
    == "pulleys[1].efficiency"
  expect refused_field((edit rig) => { rig.flyer.position.z = 11.8 }) == "flyer.position"
  expect refused_field((edit rig) => { rig.climber.position.z = 11.8 }) == "climber.position"
  expect refused_field((edit rig) => { rig.flyer.velocity.y = 101.0 }) == "flyer.velocity"
}

test "a refusal reads as a sentence" {
  expect "{Refusal { field: "rope.length", must_be: "above 0" }}" == "rope.length must be above 0"
}
