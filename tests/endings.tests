// Acts that end with someone in mid-air.

import /counterweight { Act, rehearse }
import /src/cues { Cue }
import /src/performers { Performer }
import /src/samples { any_landing, readme_rig }
import ./acts { act_on, climber_move, drop, hold, let_go }
import ./reports { has_findings }
import ./scenes { Drawn, Percent }

// The flyer starts at this height.
fn ending(ticks: Int, height: F64, slack: F64, cues: [Cue]) -> Act {
  var rig = readme_rig()
  rig.flyer.position.z = height
  Act { ..act_on(rig, cues, slack: slack), ticks }
}

// That has to be the act's only finding, or it has none.
fn expect_left(act: Act, performers: List<Performer>) {
  report = rehearse(act)
  expect report.left_in_mid_air == performers and has_findings(report) != performers.is_empty()
  expect report.overloads.is_empty() and report.cut_short is none
}

test "an act that ends before a landing or a catch has a finding" {
  (ticks, slack) = each((63, 9.0), (0, 9.0), (55, 6.0))
  expect_left(ending(ticks, 8.0, slack, []), [:flyer])
}

test "an act that ends just after a landing has no finding" {
  expect_left(ending(64, 8.0, 9.0, []), [])
}

test "an act that ends in a catch has just its overloads" {
  report = rehearse(ending(56, 8.0, 6.0, []))
  expect report.left_in_mid_air.is_empty() and not report.overloads.is_empty()
}

test "an act that ends after a drop or a release, with someone still falling, has a finding" {
  expect_left(ending(20, 0.0, 20.0, [drop(0)]), [:climber])
  expect_left(ending(20, 8.0, 20.0, [drop(0)]), [:flyer, :climber])

  expect_left(ending(20, 2.0, 0.0, [let_go(10, 10, any_landing)]), [:flyer])
}

test "nobody is left in mid-air who hangs on the rope" {
  act = ending(250, 0.0, 0.0, [drop(10), hold(100)])
  expect rehearse(act).frames[249].flyer.position.z.is_near(3.2, 0.05)
  expect_left(act, [])
  expect_left(ending(50, 0.0, 0.0, [drop(10)]), [])
}

test "mid-air begins above 1 mm" {
  expect_left(ending(0, 0.001, 1.0, []), [])
  expect_left(ending(0, 0.001_000_01, 1.0, []), [:flyer])
}

test "an act that's cut short names nobody" {
  report = rehearse(ending(600, 1000.0, 2000.0, []))
  expect report.cut_short == :too_fast and report.left_in_mid_air.is_empty()
}

// Returns who is in mid-air as the act ends, going by the next frame of one that runs on with no
// more moves.
fn falling_at_end(act: Act) -> List<Performer> {
  var cues = act.cues.filter(cue => cue.tick < act.ticks)
  for edit cue in cues { cue.deadline = min(cue.deadline, act.ticks - 1) }
  next = rehearse(Act { ..act, ticks: act.ticks + 1, cues }).frames.get(act.ticks) else return []

  var falling = List<Performer>()
  if next.flyer.position.z > 0.001 and next.flyer_tension == 0.0 { falling.push(:flyer) }
  if next.climber.position.z > 0.001 and next.climber_tension == 0.0 {
    if climber_move(act, act.ticks - 1) is :drop { falling.push(:climber) }
  }

  falling
}

test "wherever an act ends, it names just those in mid-air, and never looks clean with any" (
  drawn: Drawn,
  end: Percent,
) {
  var act = drawn.act()
  act.ticks = act.ticks * end / 100
  act.cues.retain(cue => cue.tick < act.ticks)
  (report, falling) = (rehearse(act), falling_at_end(act))
  expect report.left_in_mid_air == falling
  if not falling.is_empty() { expect has_findings(report) }
}
