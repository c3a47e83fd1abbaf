// Shares a rope's stretch among its spans, given the friction of the pulleys between them.
//
// A pulley holds the rope still until the tension on one side is `ratio` times that on the other.
// Then rope runs through it, just enough to keep that ratio. The solution is exact and needs no
// iteration, so a short span between two pulleys can't make it lag or ring.

// A straight run of rope. Spans are listed from the flyer to the climber.
pub data Span {
  // Metres of stretch for each newton of tension.
  compliance: F64,
  // The most that the pulley at this span's start lets the tension differ by, as a factor. The
  // first span starts at the flyer, so its ratio isn't used.
  ratio: F64,
  // The stretch in this span and all those before it, if no rope ran through the pulley at its end.
  // It's negative if there's rope to spare.
  stretch_so_far: F64,
  // The answer, in newtons.
  tension: F64 = 0.0,
}

// Returns a pulley's ratio. Its bearing drags in proportion to the load on it, so a rope that's
// barely bent loses little. `bend` is the sine of half the angle that the rope turns through, and
// `efficiency` is measured where that's 1.
pub fn pulley_ratio(efficiency: F64, bend: F64) -> F64 {
  drag = bend * (1.0 - efficiency) / (1.0 + efficiency)
  (1.0 + drag) / (1.0 - drag)
}

// Sets each span's tension.
pub fn settle(edit spans: [Span]) {
  for last in 0..spans.size { spans[last].tension = held_tension(spans, last) }

  // The climber does hold the end of the last span, so its tension is right. Each pulley before it
  // holds too, unless that would take more friction than it has.
  for index in reverse 1..spans.size {
    next = spans[index]
    held = spans[index - 1].tension
    spans[index - 1].tension = min(max(held, next.tension / next.ratio), next.tension * next.ratio)
  }
}

// Returns the tension that span `last` would have if the rope were clamped at its end. The spans
// before it must have theirs already.
fn held_tension(spans: [Span], last: Size) -> F64 {
  require last < spans.size

  stretch = spans[last].stretch_so_far
  if stretch <= 0.0 { return 0.0 }

  // Spans that are joined by slipping pulleys act as one spring. It grows toward the flyer until it
  // meets a pulley that holds. `gain` is the tension at its far end over that at its near end.
  var compliance = spans[last].compliance, gain = 1.0
  for index in reverse 0..last {
    before = spans[index]
    ratio = spans[index + 1].ratio
    tension = (stretch - before.stretch_so_far) / compliance
    if before.tension / ratio <= tension <= before.tension * ratio { return gain * tension }

    step = if tension > before.tension { ratio } else { 1.0 / ratio }
    compliance = compliance * step + before.compliance
    gain *= step
  }

  gain * stretch / compliance
}
