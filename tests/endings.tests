// Acts that end with someone in mid-air.

import /counterweight { Act, rehearse }
import /src/cues { Cue }
import /src/impacts { Performer }
import /src/samples { any_landing, readme_rig }
import ./scenes { Drawn, act_on, climber_move, has_findings }

fn drop(tick: Int) -> Cue { Cue { tick, deadline: tick, move: :drop } }

// The flyer starts at this height.
fn ending(ticks: Int, height: F64, slack: F64, cues: [Cue]) -> Act {
  var rig = readme_rig()
  rig.flyer.position.z = height
  Act { ..act_on(rig, cues, slack: slack), ticks }
}

test "an act that ends before a landing or a catch has a finding" {
  (ticks, slack) = each((63, 9.0), (0, 9.0), (55, 6.0))
  expect has_findings(rehearse(ending(ticks, 8.0, slack, [])))
}

test "an act that ends just after a landing has no finding" {
  expect not has_findings(rehearse(ending(64, 8.0, 9.0, [])))
}

test "an act that ends after a drop or a release, with someone still falling, has a finding" {
  act = each(
    ending(20, 0.0, 20.0, [drop(0)]),
    ending(20, 8.0, 20.0, [drop(0)]),
    ending(20, 2.0, 0.0, [Cue { tick: 10, deadline: 10, move: :let_go(any_landing) }]),
  )

  expect has_findings(rehearse(act))
}

// Returns who is in mid-air as the act ends, going by the next frame of one that runs on with no
// more moves.
fn falling_at_end(act: Act) -> List<Performer> {
  var cues = act.cues.filter(cue => cue.tick < act.ticks)
  for edit cue in cues { cue.deadline = min(cue.deadline, act.ticks - 1) }
  next = rehearse(Act { ..act, ticks: act.ticks + 1, cues }).frames.get(act.ticks) else return []

  var falling = List<Performer>()
  if next.flyer.position.z > 0.001 and next.flyer_tension == 0.0 { falling.push(:flyer) }
  if next.climber.position.z > 0.001 and next.climber_tension == 0.0 {
    if climber_move(act, act.ticks - 1) is :drop { falling.push(:climber) }
  }

  falling
}

type Percent = Int where 0 <= it <= 100

test "wherever an act ends, it never looks clean with someone in mid-air" (
  drawn: Drawn,
  end: Percent,
) {
  var act = drawn.act()
  act.ticks = act.ticks * end / 100
  act.cues.retain(cue => cue.tick < act.ticks)
  if not falling_at_end(act).is_empty() { expect has_findings(rehearse(act)) }
}
