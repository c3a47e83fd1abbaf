// Acts that end with someone in mid-air.

import /counterweight { Act, rehearse }
import /src/cues { Cue }
import /src/samples { any_landing, readme_rig }
import ./scenes { act_on, has_findings }

fn drop(tick: Int) -> Cue { Cue { tick, deadline: tick, move: :drop } }

// The flyer starts at this height.
fn ending(ticks: Int, height: F64, slack: F64, cues: [Cue]) -> Act {
  var rig = readme_rig()
  rig.flyer.position.z = height
  Act { ..act_on(rig, cues, slack: slack), ticks }
}

test "an act that ends before a landing or a catch has a finding" {
  (ticks, slack) = each((63, 9.0), (0, 9.0), (55, 6.0))
  expect has_findings(rehearse(ending(ticks, 8.0, slack, [])))
}

test "an act that ends just after a landing has no finding" {
  expect not has_findings(rehearse(ending(64, 8.0, 9.0, [])))
}

test "an act that ends after a drop or a release, with someone still falling, has a finding" {
  act = each(
    ending(20, 0.0, 20.0, [drop(0)]),
    ending(20, 8.0, 20.0, [drop(0)]),
    ending(20, 2.0, 0.0, [Cue { tick: 10, deadline: 10, move: :let_go(any_landing) }]),
  )

  expect has_findings(rehearse(act))
}
