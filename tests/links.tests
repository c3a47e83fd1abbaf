// Cues that are called by another cue, in acts on the README's rig.

import vectors { vec3 }
import /counterweight { Act, Report, rehearse }
import /src/cues { Cue, Link, LinkKind, Outcome }
import /src/landing { Landing }
import /src/samples { any_landing, readme_rig }
import ./acts { act_on, climb, drop, fallback, follow_on, hold, jump, let_go, lowering }
import ./reports { expect_landings, has_findings }

const forever = Int.max_value()
const uncalled = Outcome.missed(:not_called_in_time)

fn rehearse_cues(cues: [Cue]) -> Report { rehearse(act_on(readme_rig(), cues)) }

fn Report.last_climber_height(self) -> F64 { @frames[@frames.size - 1].climber.position.z }

fn refused_field(cues: [Cue]) -> Text? {
  _ = rehearse_cues(cues) catch refusal { return refusal.field }
  none
}

// The flyer is swung, and lets go over a mat at (mat_x, 0). The climber then comes down.
fn duet(flyer_mass: F64, mat_x: F64) -> Act {
  var rig = readme_rig()
  rig.flyer.position.y = -3.0
  rig.flyer.mass = flyer_mass
  mat = Landing { ..any_landing, x: mat_x, radius: 1.5, max_height: 0.6, max_speed: 4.5 }
  cues = [
    climb(25, 175, 7.0, 1.0),
    drop(200),
    hold(275),
    climb(425, 750, 8.4, 1.0),
    let_go(600, 950, mat),
    follow_on(climb(0, 1499, 0.0, 1.0), 4, delay: 25),
  ]

  Act { ..act_on(rig, cues), ticks: 1500 }
}

test "a follow-on keeps its distance from a release that moves" {
  (flyer_mass, release, start, arrival) = each((55.0, 722, 747, 1193), (56.0, 600, 625, 1071))
  report = rehearse(duet(flyer_mass, 0.0))
  expect report.starts[4] == 600 and report.outcomes[4] == :done(release)
  expect report.starts[5] == start and report.outcomes[5] == :done(arrival)
  expect not has_findings(report)
}

test "a follow-on acts on the same tick as its lead, and interrupts nothing before that" {
  var act = lowering()
  act.cues += [
    jump(0, 240, vec3(0.0, 0.0, 2.0)),
    follow_on(drop(0, 240), 1),
    follow_on(hold(0, 240), 2, delay: 30),
  ]

  report = rehearse(act)
  expect report.events.first_where(event => event.kind is :flyer_landed)?.tick == 107
  expect report.starts == [0, 0, 108, 138]
  expect report.outcomes == [:missed(:interrupted), :done(108), :done(108), :done(138)]
  expect report.last_climber_height().is_near(4.46, 0.01)
}

test "a follow-on to a release is called on the next tick, with a delay of 0 or 1" {
  var rig = readme_rig()
  rig.climber.position.z = 0.5
  cues = [let_go(5, 5, any_landing), follow_on(drop(0, 100), 0, delay: each(0, 1))]
  report = rehearse(act_on(rig, cues))
  expect report.starts == [5, 6] and report.outcomes == [:done(5), :done(6)]
  expect_landings(report, [(:climber_landed, 21, 3.13)])
}

test "a follow-on to a climb is called on its arrival, and a release can follow at once" {
  report = rehearse_cues([
    climb(20, 200, 7.0, 1.0),
    follow_on(hold(0, 200), 0),
    follow_on(let_go(0, 200, any_landing), 1),
  ])

  expect report.starts == [20, 146, 146] and report.outcomes == [:done(146), :done(146), :done(146)]
}

fn climb_with_hold(tick: Int, deadline: Int, delay: Int) -> Report {
  last = follow_on(hold(tick, deadline), 0, delay)
  rehearse_cues([hold(20), climb(20, 200, 7.0, 1.0), last])
}

test "a follow-on starts on its call or its own tick, whichever is later" {
  (tick, deadline, start) = each((0, 30, 30), (50, 60, 50))
  report = climb_with_hold(tick, deadline, 10)
  expect report.starts[2] == start
  expect report.outcomes == [:done(20), :missed(:interrupted), :done(start)]
}

test "a follow-on that's called after its deadline never starts" {
  (deadline, delay) = each((29, 10), (forever, forever))
  report = climb_with_hold(0, deadline, delay)
  expect report.starts[2] is none and report.missed_cues == [2]
  expect report.outcomes == [:done(20), :done(146), uncalled]
}

test "a climb that arrives late calls no follow-on" {
  report = rehearse_cues([climb(20, 145, 7.0, 1.0), follow_on(drop(0, 249), 0)])
  expect report.outcomes == [:missed(:not_arrived), uncalled]
}

test "a follow-on that the act ends without is only not reached if its own tick wasn't" {
  report = rehearse_cues([
    hold(240),
    follow_on(drop(249, 300), 0, delay: 10),
    follow_on(drop(250, 300), 0),
  ])

  expect report.starts == [240, none, none]
  expect report.outcomes == [:done(240), uncalled, :missed(:not_reached)]
}

// If the release is missed, the climber lowers the flyer to the stage.
fn duet_with_rescue(mat_x: F64) -> Act {
  var act = duet(55.0, mat_x)
  act.cues += [
    fallback(climb(0, 1200, 9.5, 0.5), 4),
    follow_on(hold(0, 1499), 6, delay: 10),
    fallback(drop(0, 1499), 6),
  ]

  act
}

test "a fallback whose lead is done isn't needed, nor is any cue that's linked to it" {
  (report, plain) = (rehearse(duet_with_rescue(0.0)), rehearse(duet(55.0, 0.0)))
  expect report.starts == plain.starts + [none, none, none]
  expect report.outcomes == plain.outcomes + [:not_needed, :not_needed, :not_needed]
  expect report.frames == plain.frames and report.loads == plain.loads
  expect not has_findings(report)
}

test "a fallback gets the flyer down after a missed release, which stays a finding" {
  report = rehearse(duet_with_rescue(5.0))
  expect report.starts[4..] == [600, none, 951, 1083, none]
  expect report.outcomes[4..]
    == [:missed(:unmet(:spot)), uncalled, :done(1073), :done(1083), :not_needed]
  expect report.missed_cues == [4, 5]
  expect_landings(report, [(:flyer_landed, 1018, 0.47)])
}

test "a fallback is called on the tick after its lead's deadline, plus its delay" {
  report = rehearse_cues([climb(0, 50, 7.0, 1.0), fallback(hold(0, 56), 0, delay: 5)])
  expect report.starts == [0, 56] and report.outcomes == [:missed(:not_arrived), :done(56)]
  expect report.last_climber_height().is_near(8.11, 0.01)
}

test "a fallback waits for the deadline of a lead that was interrupted, or never called" {
  report = rehearse_cues([
    climb(0, 150, 7.0, 1.0),
    hold(10),
    fallback(hold(0, 200), 0),
    follow_on(drop(0, 20), 0),
    fallback(hold(0, 200), 3),
  ])

  expect report.starts == [0, 10, 151, none, 21] and report.missed_cues == [0, 3]
}

test "a cue stays missed if its deadline passed before its lead turned out not to be needed" {
  lead = each(hold(30, 40), let_go(30, 40, any_landing))
  (deadline, outcomes) = each((29, [uncalled, :done(41)]), (30, [Outcome.not_needed, :not_needed]))
  report = rehearse_cues([
    lead,
    fallback(drop(0, 100), 0),
    follow_on(drop(0, deadline), 1),
    fallback(hold(41, 100), 2),
  ])

  expect report.outcomes[..2] == [:done(30), :not_needed] and report.outcomes[2..] == outcomes
}

test "a release on the last tick leaves its fallbacks not needed, though they're past the end" {
  report = rehearse_cues([
    let_go(249, 300, any_landing),
    fallback(hold(400, 500), 0),
    follow_on(drop(400, 500), 1),
  ])

  expect report.outcomes == [:done(249), :not_needed, :not_needed] and not has_findings(report)
}

test "a fallback is missed if the act ends before its call" {
  report = rehearse_cues([climb(240, 249, 7.0, 1.0), fallback(hold(0, 300), 0)])
  expect report.starts[1] is none and report.outcomes == [:missed(:not_arrived), uncalled]
}

fn linked(cue: Cue, kind: LinkKind, lead: Int, delay: Int) -> Cue {
  Cue { ..cue, link: Link { kind, lead, delay } }
}

test "a lead has to be an earlier cue, and a delay can't be negative" {
  (first, second) = (climb(0, 50, 7.0, 1.0), hold(0, 56))
  kind = each(LinkKind.all)
  for lead in [Int.min_value(), -1, 1, 2, forever] {
    expect refused_field([first, linked(second, kind, lead, 5)]) == "cues[1].link.lead"
  }

  expect refused_field([first, linked(second, kind, 0, -1)]) == "cues[1].link.delay"
  expect refused_field([follow_on(first, 1), linked(second, kind, 0, 5)]) == "cues[0].link.lead"
}

test "a fallback that would be called too late is refused, even if it wouldn't be needed" {
  lead = each(climb(0, 0, 7.0, 1.0), hold(0))
  for (lead_deadline, delay, deadline) in [
    (50, 5, 55),
    (forever, 5, 56),
    (forever, 0, forever),
    (0, forever, forever),
    (forever, forever, forever),
  ] {
    cues = [Cue { ..lead, deadline: lead_deadline }, fallback(hold(0, deadline), 0, delay)]
    expect refused_field(cues) == "cues[1].deadline"
  }

  latest = fallback(hold(0, forever), 0, delay: forever - 1)
  expect refused_field([lead, latest]) is none
}
