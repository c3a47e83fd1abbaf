// The ladder's load during a climb.

import /counterweight { Act, rehearse }
import /src/cues { Cue }
import /src/performers { Climb }
import /src/samples { readme_rig }
import ./scenes { act_on, has_findings, is_about, with_ticks_split }

fn climb(tick: Int, height: F64, speed: F64) -> Cue {
  Cue { tick, deadline: 249, move: :climb(Climb { height, speed }) }
}

// A quick climber sets off from 9 m, with no help from the rope.
fn unaided(ladder_limit: F64, cues: [Cue]) -> Act {
  var rig = readme_rig()
  rig.climber.acceleration = 10.0
  rig.climber.ladder_limit = ladder_limit
  act_on(rig, cues, slack: 5.0)
}

test "a climb down that eases to rest puts no more on the ladder than its path calls for" {
  (height, speed, arrival, load) = each((8.0, 0.25, 201, 1051.0), (8.95, 1.0, 9, 1185.0))
  act = unaided(1200.0, [climb(0, height, speed)])
  report = rehearse(act)
  expect report.outcomes == [:done(arrival)]
  expect is_about(report.peaks[2].load, load) and not has_findings(report)
  expect is_about(rehearse(with_ticks_split(act, 200)).peaks[2].load, load)
}

test "a climb up overloads the ladder as it sets off" {
  report = rehearse(unaided(1200.0, [climb(0, 10.0, 0.25)]))
  peak = report.peaks[2]
  expect is_about(peak.load, 1585.0) and peak.tick == 0 and report.overloads.has(peak)
}
