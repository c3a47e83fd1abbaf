import vectors { vec3 }

// Returns the index of each height at which a performer lands, who passes through them in turn.
fn landings(heights: [F64]) -> List<Int> {
  var footing = Footing(heights[0]), found = List<Int>()
  for index in 1..heights.size {
    end = Motion { position: vec3(0.0, 0.0, heights[index]), velocity: vec3(0.0, 0.0, 0.0) }
    if footing.follow(end) { found.push(index) }
  }

  found
}

test "coming down on the stage is noticed once" {
  expect landings([0.15, 0.05, 0.0, 0.0]) == [2]
  expect landings([0.15, 0.0, 1e-9, 0.0]) == [1]
}

test "a performer leaves the stage by rising more than 1 mm" {
  expect landings([0.0, 0.001, 0.0]).is_empty()
  expect landings([0.0, 0.001_000_001, 0.0005, 0.0, 0.002, 0.0]) == [3, 5]
}

test "a performer who starts above the stage lands, however little above" {
  expect landings([1e-300, 0.0, 1e-300, 0.0]) == [1]
}
