// Reads and checks the reports that tests get.

import /counterweight { Report }
import /src/anchors { Anchor, Reading }
import /src/performers { Performer }
import /src/simulation { Event, EventKind }

// Where the anchor is among the peaks, and so in each tick's loads.
fn column(report: Report, anchor: Anchor) -> Int {
  report.peaks.find_where(peak => peak.anchor == anchor) else panic("every anchor has a peak")
}

pub fn peak_on(report: Report, anchor: Anchor) -> Reading { report.peaks[column(report, anchor)] }

// The anchor's highest load in this tick.
pub fn load_on(report: Report, anchor: Anchor, tick: Int) -> F64 {
  report.loads[tick][column(report, anchor)]
}

// The anchor's highest load in each tick.
pub fn loads_on(report: Report, anchor: Anchor) -> List<F64> {
  at = column(report, anchor)
  report.loads.map(row => row[at])
}

// The most force that the rope and the ladder could have put on a performer in this tick.
pub fn force_on(report: Report, performer: Performer, tick: Int) -> F64 {
  match performer {
    :flyer => load_on(report, :flyer_harness, tick)
    :climber => load_on(report, :climber_harness, tick) + load_on(report, :ladder, tick)
  }
}

// Whether a load is within the README's 1% and 5 N of what it should be.
pub fn is_about(load: F64, expected: F64) -> Bool { load.is_near(expected, 0.01 * expected + 5.0) }

// What the C++ header's `has_findings` says of this report.
pub fn has_findings(report: Report) -> Bool {
  report.cut_short is not none
    or not report.overloads.is_empty()
    or not report.missed_cues.is_empty()
    or not report.hard_landings.is_empty()
    or not report.left_in_mid_air.is_empty()
}

pub fn landings(report: Report) -> List<Event> {
  report.events.filter(event => event.kind is :flyer_landed | :climber_landed)
}

// Each landing is given by its kind, tick and speed.
pub fn expect_landings(report: Report, expected: [(EventKind, Int, F64)]) {
  listed = landings(report)
  expect listed.map(event => (event.kind, event.tick)) == expected.map(row => (row.0, row.1))
  for index, event in listed { expect event.speed.is_near(expected[index].2, 0.01) }
}
