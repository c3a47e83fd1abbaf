// Sets the loads that were measured against each anchor's limit.

import ./rig { Rig }

// Anything that carries load and has a limit. The rope's load is the tension in its tightest span.
pub type Anchor = flyer_harness | climber_harness | ladder | rope | pulley(Size)

// Where the anchor is in a list of loads.
spec fn Anchor.column(self) -> Int {
  match self {
    :flyer_harness => 0
    :climber_harness => 1
    :ladder => 2
    :rope => 3
    :pulley(index) => 4 + index
  }
}

pub data Rating { anchor: Anchor, limit: F64 }

// The highest load on an anchor in one tick.
pub data Reading { tick: Int, anchor: Anchor, load: F64, limit: F64 }

// Lists the rig's anchors, in the order that every list of loads follows.
pub fn ratings(rig: Rig) -> List<Rating> {
  claim result.size == 4 + rig.pulleys.size
  claim identical(result[0], Rating { anchor: :flyer_harness, limit: rig.flyer.harness_limit })
  claim identical(result[1], Rating { anchor: :climber_harness, limit: rig.climber.harness_limit })
  claim identical(result[2], Rating { anchor: :ladder, limit: rig.climber.ladder_limit })
  claim identical(result[3], Rating { anchor: :rope, limit: rig.rope.limit })
  claim every index, pulley in rig.pulleys {
    identical(result[4 + index], Rating { anchor: :pulley(index), limit: pulley.limit })
  }

  var all: List<Rating> = [
    Rating { anchor: :flyer_harness, limit: rig.flyer.harness_limit },
    Rating { anchor: :climber_harness, limit: rig.climber.harness_limit },
    Rating { anchor: :ladder, limit: rig.climber.ladder_limit },
    Rating { anchor: :rope, limit: rig.rope.limit },
  ]

  for index, pulley in rig.pulleys {
    all.push(Rating { anchor: :pulley(index), limit: pulley.limit })
  }

  all
}

// Every load that isn't within its limit is listed, with its own tick, anchor and limit.
pub spec fn lists_overloads(found: [Reading], ratings: [Rating], loads: [List<F64>]) -> Bool {
  every tick, row in loads {
    row.size == ratings.size and every index, rating in ratings {
      row[index] <= rating.limit or any reading in found {
        reading.tick == tick
          and reading.anchor == rating.anchor
          and identical(reading.load, row[index])
          and identical(reading.limit, rating.limit)
      }
    }
  }
}

// Each reading is the load that its anchor had in its tick, and isn't within that anchor's limit.
pub spec fn lists_only_overloads(found: [Reading], ratings: [Rating], loads: [List<F64>]) -> Bool {
  every reading in found {
    reading.is_from(ratings, loads) and not (reading.load <= reading.limit)
  }
}

spec fn Reading.is_from(self, ratings: [Rating], loads: [List<F64>]) -> Bool {
  column = @anchor.column()
  0 <= @tick < loads.size
    and column < loads[@tick].size
    and column < ratings.size
    and identical(@load, loads[@tick][column])
    and identical(@limit, ratings[column].limit)
}

// The readings go by tick and then by anchor, so none is repeated.
pub spec fn is_in_order(found: [Reading]) -> Bool {
  every at in 1..found.size {
    found[at - 1].is_before(found[at].tick, found[at].anchor.column())
  }
}

spec fn Reading.is_before(self, tick: Int, column: Int) -> Bool {
  @tick < tick or (@tick == tick and @anchor.column() < column)
}

// Each anchor has a peak that no load is above. It's the load of the tick that it names, or else 0.
pub spec fn lists_peaks(found: [Reading], ratings: [Rating], loads: [List<F64>]) -> Bool {
  found.size == ratings.size and every index, highest in found {
    highest.anchor == ratings[index].anchor
      and identical(highest.limit, ratings[index].limit)
      and is_peak(highest, index, loads)
  }
}

spec fn is_peak(highest: Reading, index: Size, loads: [List<F64>]) -> Bool {
  (every row in loads {
    index < row.size and (row[index] <= highest.load or highest.load.is_nan())
  })
    and (highest.load == 0.0
      or (0 <= highest.tick < loads.size and identical(highest.load, loads[highest.tick][index])))
}

// Returns a reading for each tick and anchor whose load wasn't within its limit, in order of tick.
// `loads` has a row for each tick. A load that isn't a number counts as an overload.
pub fn overloads(ratings: [Rating], loads: [List<F64>]) -> List<Reading> {
  proved require every row in loads { row.size == ratings.size }
  proved require every index, rating in ratings { rating.anchor.column() == index }

  claim lists_overloads(result, ratings, loads)

  // There are no false alarms.
  claim lists_only_overloads(result, ratings, loads)
  claim is_in_order(result)

  var found = List<Reading>()
  for tick, row in loads {
    for index, rating in ratings {
      invariant is_in_order(found) and every reading in found { reading.is_before(tick, index) }

      if not (row[index] <= rating.limit) { found.push(rating.reading(tick, row[index])) }
    }
  }

  found
}

// Returns each anchor's highest load, and the first tick that had it. With no ticks, that's 0 at 0.
pub fn peaks(ratings: [Rating], loads: [List<F64>]) -> List<Reading> {
  proved require every row in loads { row.size == ratings.size }

  claim lists_peaks(result, ratings, loads)

  List.filled_by(ratings.size, index => peak(ratings[index], index, loads))
}

fn peak(rating: Rating, index: Size, loads: [List<F64>]) -> Reading {
  proved require every row in loads { index < row.size }

  claim result.anchor == rating.anchor and identical(result.limit, rating.limit)
  claim is_peak(result, index, loads)

  var highest = rating.reading(0, 0.0)
  for tick, row in loads {
    if row[index] > highest.load or row[index].is_nan() {
      highest = rating.reading(tick, row[index])
    }
  }

  highest
}

fn Rating.reading(self, tick: Int, load: F64) -> Reading {
  Reading { tick, anchor: @anchor, load, limit: @limit }
}
