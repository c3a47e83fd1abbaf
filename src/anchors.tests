const rated: [Rating; 2] = [
  Rating { anchor: :ladder, limit: 100.0 },
  Rating { anchor: :pulley(0), limit: 200.0 },
]

test "a load at its limit is allowed, and anything more is listed for each tick" {
  loads: List<List<F64>> = [[100.0, 200.0], [100.001, 0.0], [150.0, 201.0]]
  expect overloads(rated, loads) == [
    Reading { tick: 1, anchor: :ladder, load: 100.001, limit: 100.0 },
    Reading { tick: 2, anchor: :ladder, load: 150.0, limit: 100.0 },
    Reading { tick: 2, anchor: :pulley(0), load: 201.0, limit: 200.0 },
  ]
}

test "a peak names the first tick that reached it" {
  loads: List<List<F64>> = [[1.0, 0.0], [7.0, 0.0], [7.0, 3.0], [2.0, 1.0]]
  expect peaks(rated, loads).map(peak => (peak.tick, peak.load)) == [(1, 7.0), (2, 3.0)]
}

test "a load that isn't a number is never taken for a safe one" {
  loads: List<List<F64>> = [[F64.nan(), 0.0], [5.0, 0.0]]
  expect overloads(rated, loads).map(overload => (overload.tick, overload.anchor)) == [(0, :ladder)]
  expect peaks(rated, loads)[0].load.is_nan()
}
