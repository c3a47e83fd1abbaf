import vectors { vec3 }

fn at(height: F64, rising: F64 = 0.0) -> Motion {
  Motion { position: vec3(0.0, 0.0, height), velocity: vec3(0.0, 0.0, rising) }
}

// Returns the index of each height at which a performer lands, who passes through them in turn.
fn landings(heights: [F64]) -> List<Int> {
  var footing = Footing(heights[0]), found = List<Int>()
  for index in 1..heights.size {
    if footing.land(heights[index]) { found.push(index) }
    footing.follow(at(heights[index - 1]), at(heights[index]), 0.001)
  }

  found
}

test "coming down on the stage is noticed once" {
  expect landings([0.15, 0.05, 0.0, 0.0]) == [2]
  expect landings([0.15, 0.0, 1e-9, 0.0]) == [1]
}

test "a performer leaves the stage by rising more than 1 mm" {
  expect landings([0.0, 0.001, 0.0]).is_empty()
  expect landings([0.0, 0.001_000_001, 0.0005, 0.0, 0.002, 0.0]) == [3, 5]
}

test "a performer who starts above the stage lands, however little above" {
  expect landings([1e-300, 0.0, 1e-300, 0.0]) == [1]
}

test "a turn in the middle of a substep counts, and a dead stop adds no height" {
  // This turn comes after 0.5 ms, and 25 µm higher.
  (height, end_velocity, is_aloft) =
    each((0.000_976, -0.1, true), (0.000_974, -0.1, false), (0.000_999, 0.0, false))
  var footing = Footing(0.0)
  footing.follow(at(height, 0.1), at(height, end_velocity), 0.001)
  expect footing.is_aloft == is_aloft
}
