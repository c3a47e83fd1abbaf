import ./samples { at_height }

// Returns the index of each height at which a performer lands, who passes through them in turn.
fn landing_indexes(heights: [F64]) -> List<Int> {
  var footing = Footing(heights[0]), found = List<Int>()
  for index in 1..heights.size {
    if footing.land(heights[index]) { found.push(index) }
    footing.note_liftoff(at_height(heights[index - 1]), at_height(heights[index]), 0.001)
  }

  found
}

test "coming down on the stage is noticed once" {
  expect landing_indexes([0.15, 0.05, 0.0, 0.0]) == [2]
  expect landing_indexes([0.15, 0.0, 1e-9, 0.0]) == [1]
}

test "a performer leaves the stage by rising more than 1 mm" {
  expect landing_indexes([0.0, 0.001, 0.0]).is_empty()
  expect landing_indexes([0.0, 0.001_000_001, 0.0005, 0.0, 0.002, 0.0]) == [3, 5]
}

test "a performer who starts above the stage lands, however little above" {
  expect landing_indexes([1e-300, 0.0, 1e-300, 0.0]) == [1]
}

test "a turn in the middle of a substep counts, and a dead stop adds no height" {
  // This turn comes after 0.5 ms, and 25 µm higher.
  (height, end_velocity, is_aloft) =
    each((0.000_976, -0.1, true), (0.000_974, -0.1, false), (0.000_999, 0.0, false))
  var footing = Footing(0.0)
  footing.note_liftoff(at_height(height, 0.1), at_height(height, end_velocity), 0.001)
  expect footing.is_aloft == is_aloft
}
