// Two spans of 1 mm/N with these stretches, and a pulley between them that holds up to 1.5 to 1.
fn tensions(first: F64, second: F64) -> (F64, F64) {
  var spans = [
    Span { compliance: 0.001, ratio: 1.0, stretch_so_far: first },
    Span { compliance: 0.001, ratio: 1.5, stretch_so_far: first + second },
  ]

  settle(edit spans)
  (spans[0].tension.round_to(6), spans[1].tension.round_to(6))
}

test "a pulley holds a small difference" { expect tensions(0.5, 0.375) == (500.0, 375.0) }

test "rope runs toward the tighter side until the pulley can hold" {
  expect tensions(0.9, 0.1) == (600.0, 400.0)
  expect tensions(0.1, 0.9) == (400.0, 600.0)
}

test "spare rope on one side is taken up by the other" {
  expect tensions(1.5, -0.5) == (600.0, 400.0)
  expect tensions(0.5, -0.5) == (0.0, 0.0)
  expect tensions(-2.0, 0.5) == (0.0, 0.0)
}

test "a pulley has its rated efficiency in a U-turn, and no friction on a straight rope" {
  expect pulley_ratio(0.8, 1.0).is_near(1.25, 1e-12)
  expect pulley_ratio(0.8, 0.0) == 1.0
  expect pulley_ratio(1.0, 0.7) == 1.0
}

data Sample {
  compliance: Int where 1 <= it <= 20,
  friction_percent: Int where 0 <= it <= 60,
  stretch: Int where -50 <= it <= 100,
}

type Samples = List<Sample> where 1 <= it.size <= 6

// The slow, plain way: visit each pulley in turn, and move just enough rope through it that it can
// hold, or all the way back to where it began if it can hold there.
fn relaxed_tensions(samples: [Sample]) -> List<F64> {
  var stretches = samples.map(sample => F64(sample.stretch))
  var moved = List.filled(samples.size, 0.0)
  for _ in 0..2000 {
    for right in 1..samples.size {
      left = right - 1
      (a, b) = (F64(samples[left].compliance), F64(samples[right].compliance))
      ratio = 1.0 + F64(samples[right].friction_percent) / 100.0
      both = stretches[left] + stretches[right]
      limits = [both * a / (a + b * ratio), both * a / (a + b / ratio)]
      unmoved = stretches[left] - moved[right]
      stretches[left] = unmoved.clamp(min(limits[0], limits[1]), max(limits[0], limits[1]))
      stretches[right] = both - stretches[left]
      moved[right] = stretches[left] - unmoved
    }
  }

  List.filled_by(samples.size, i => max(stretches[i], 0.0) / F64(samples[i].compliance))
}

test "the direct solution agrees with relaxing one pulley at a time" (samples: Samples) {
  var spans = List<Span>(), stretch_so_far = 0.0
  for sample in samples {
    stretch_so_far += F64(sample.stretch)
    ratio = 1.0 + F64(sample.friction_percent) / 100.0
    spans.push(Span { compliance: F64(sample.compliance), ratio, stretch_so_far })
  }

  settle(edit spans)
  for index, expected in relaxed_tensions(samples) {
    expect (spans[index].tension - expected).abs() <= 1e-6
  }
}
