// Sets the loads that were measured against each anchor's limit.

import ./rig { Rig }

// Anything that carries load and has a limit. The rope's load is the tension in its tightest span.
pub type Anchor = flyer_harness | climber_harness | ladder | rope | pulley(Size)

pub data Rating { anchor: Anchor, limit: F64 }

// The highest load on an anchor in one tick.
pub data Reading { tick: Int, anchor: Anchor, load: F64, limit: F64 }

// Lists the rig's anchors, in the order that every list of loads follows.
pub fn ratings(rig: Rig) -> List<Rating> {
  claim result.size == 4 + rig.pulleys.size
  claim identical(result[0], Rating { anchor: :flyer_harness, limit: rig.flyer.harness_limit })
  claim identical(result[1], Rating { anchor: :climber_harness, limit: rig.climber.harness_limit })
  claim identical(result[2], Rating { anchor: :ladder, limit: rig.climber.ladder_limit })
  claim identical(result[3], Rating { anchor: :rope, limit: rig.rope.limit })
  claim every index, pulley in rig.pulleys {
    identical(result[4 + index], Rating { anchor: :pulley(index), limit: pulley.limit })
  }

  var all: List<Rating> = [
    Rating { anchor: :flyer_harness, limit: rig.flyer.harness_limit },
    Rating { anchor: :climber_harness, limit: rig.climber.harness_limit },
    Rating { anchor: :ladder, limit: rig.climber.ladder_limit },
    Rating { anchor: :rope, limit: rig.rope.limit },
  ]

  for index, pulley in rig.pulleys {
    all.push(Rating { anchor: :pulley(index), limit: pulley.limit })
  }

  all
}

// Every load that isn't within its limit is listed, with its own tick, anchor and limit.
pub spec fn lists_overloads(found: [Reading], ratings: [Rating], loads: [List<F64>]) -> Bool {
  every tick, row in loads {
    row.size == ratings.size and every index, rating in ratings {
      row[index] <= rating.limit or any reading in found {
        reading.tick == tick
          and reading.anchor == rating.anchor
          and identical(reading.load, row[index])
          and identical(reading.limit, rating.limit)
      }
    }
  }
}

// Each anchor has a peak that no load is above. It's the load of the tick that it names, or else 0.
pub spec fn lists_peaks(found: [Reading], ratings: [Rating], loads: [List<F64>]) -> Bool {
  found.size == ratings.size and every index, highest in found {
    highest.anchor == ratings[index].anchor and is_peak(highest, index, loads)
  }
}

spec fn is_peak(highest: Reading, index: Size, loads: [List<F64>]) -> Bool {
  (every row in loads { index < row.size and not (row[index] > highest.load) })
    and (highest.load == 0.0
      or (0 <= highest.tick < loads.size and identical(highest.load, loads[highest.tick][index])))
}

// Returns a reading for each tick and anchor whose load wasn't within its limit, in order of tick.
// `loads` has a row for each tick. A load that isn't a number counts as an overload.
pub fn overloads(ratings: [Rating], loads: [List<F64>]) -> List<Reading> {
  proved require every row in loads { row.size == ratings.size }

  claim lists_overloads(result, ratings, loads)

  // There are no false alarms.
  claim every reading in result { not (reading.load <= reading.limit) }

  var found = List<Reading>()
  for tick, row in loads {
    for index, rating in ratings {
      if not (row[index] <= rating.limit) { found.push(rating.reading(tick, row[index])) }
    }
  }

  found
}

// Returns each anchor's highest load, and the first tick that had it. With no ticks, that's 0 at 0.
pub fn peaks(ratings: [Rating], loads: [List<F64>]) -> List<Reading> {
  proved require every row in loads { row.size == ratings.size }

  claim lists_peaks(result, ratings, loads)

  List.filled_by(ratings.size, index => peak(ratings[index], index, loads))
}

fn peak(rating: Rating, index: Size, loads: [List<F64>]) -> Reading {
  proved require every row in loads { index < row.size }

  claim result.anchor == rating.anchor and is_peak(result, index, loads)

  var highest = rating.reading(0, 0.0)
  for tick, row in loads {
    if row[index] > highest.load or row[index].is_nan() {
      highest = rating.reading(tick, row[index])
    }
  }

  highest
}

fn Rating.reading(self, tick: Int, load: F64) -> Reading {
  Reading { tick, anchor: @anchor, load, limit: @limit }
}
