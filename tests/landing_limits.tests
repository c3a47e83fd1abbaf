// Landings that are judged by their performers' limits.

import vectors { vec3 }
import /counterweight { Act, Report, rehearse }
import /src/impacts { HardLanding }
import /src/landing { Condition, Landing, touchdown }
import /src/performers { Performer }
import /src/samples { any_landing, readme_rig }
import /src/simulation { EventKind }
import ./acts { act_on, drop, follow_on, jump, let_go, lowering }
import ./reports { expect_landings, has_findings }
import ./scenes { Drawn }

fn with_limits(take act: Act, flyer: F64? = none, climber: F64? = none) -> Act {
  act.rig.flyer.landing_limit = flyer
  act.rig.climber.landing_limit = climber
  act
}

fn expect_hard_landings(report: Report, expected: [HardLanding]) {
  expect report.hard_landings.size == expected.size
  for index, hard in report.hard_landings {
    expect hard == HardLanding { ..expected[index], speed: hard.speed }
    expect hard.speed.is_near(expected[index].speed, 0.01)
  }
}

// The flyer falls 8 m on a rope that's too long.
fn crash() -> Act {
  var rig = readme_rig()
  rig.flyer.position.z = 8.0
  act_on(rig, [], slack: 9.0)
}

test "a crash is a hard landing and a finding, but isn't an overload and doesn't stop the act" {
  report = rehearse(with_limits(crash(), flyer: 4.0))
  expect_landings(report, [(:flyer_landed, 63, 12.53)])
  expect_hard_landings(report, [
    HardLanding { tick: 63, performer: :flyer, speed: 12.53, limit: 4.0 },
  ])

  expect has_findings(report) and report.overloads.is_empty()
  expect report.cut_short is none and report.frames.size == 250
}

test "a landing isn't hard if it's within its performer's limit, equals it, or has none" {
  speed = rehearse(crash()).events[0].speed
  report = rehearse(
    each(
      with_limits(crash(), flyer: 13.0),
      with_limits(crash(), flyer: speed),
      with_limits(crash(), climber: 4.0),
      crash(),
    )
  )

  expect report.hard_landings.is_empty() and not has_findings(report)
  expect_landings(report, [(:flyer_landed, 63, 12.53)])
}

test "a landing is hard if it's over the limit by the least that it can be" {
  speed = rehearse(crash()).events[0].speed
  limit = F64.from_bits(speed.bits() - 1)
  expect rehearse(with_limits(crash(), flyer: limit)).hard_landings
    == [HardLanding { tick: 63, performer: :flyer, speed, limit }]
}

test "hard landings are listed in order, each by its own performer's limit" {
  var rig = readme_rig()
  rig.climber.position.z = 0.5
  cues = [
    jump(10, 10, vec3(0.0, 0.0, 3.0)),
    jump(100, 100, vec3(0.0, 0.0, 2.0)),
    jump(150, 150, vec3(2.0, 0.0, 2.0)),
    drop(50),
  ]

  report = rehearse(with_limits(act_on(rig, cues, slack: 2.0), flyer: 2.5, climber: 3.0))
  expect_hard_landings(report, [
    HardLanding { tick: 40, performer: :flyer, speed: 3.00, limit: 2.5 },
    HardLanding { tick: 65, performer: :climber, speed: 3.13, limit: 3.0 },
    HardLanding { tick: 170, performer: :flyer, speed: 2.83, limit: 2.5 },
  ])

  expect_landings(report, [
    (:flyer_landed, 40, 3.00),
    (:climber_landed, 65, 3.13),
    (:flyer_landed, 120, 2.00),
    (:flyer_landed, 170, 2.83),
  ])
}

test "hard landings in one tick are all listed, even if that tick cuts the act short" {
  var act = with_limits(Act { ..crash(), tick_seconds: 60.0 }, flyer: 4.0, climber: 4.0)
  act.cues = [drop(0)]
  act.rig.rope.length = 2000.0
  act.rig.climber.position.z = 1.0
  expect rehearse(Act { ..act, ticks: 1 }).hard_landings.map(hard => (hard.tick, hard.performer))
    == [(0, :climber), (0, :flyer)]

  act.rig.flyer.position.z = 1000.0
  report = rehearse(act)
  expect report.cut_short == :too_fast
  expect report.hard_landings.map(hard => hard.performer) == [:climber]
}

// The flyer is lowered from 2 m, and may let go from tick 10.
fn lowered_release(deadline: Int = 200, landing: Landing = any_landing) -> Act {
  var act = lowering()
  act.cues.push(let_go(10, deadline, landing))
  act
}

test "a release waits until its landing is within the flyer's limit, and ignores the climber's" {
  (act, release, landing, speed) = each(
    (lowered_release(), 10, 36, 6.11),
    (with_limits(lowered_release(), climber: 3.0), 10, 36, 6.11),
    (with_limits(lowered_release(), flyer: 3.0), 88, 98, 2.99),
  )

  report = rehearse(act)
  expect report.outcomes[1] == :done(release) and not has_findings(report)
  expect_landings(report, [(:flyer_landed, landing, speed)])
}

test "a release that's still over the flyer's limit at its deadline is missed for speed" {
  report = rehearse(with_limits(lowered_release(deadline: 60), flyer: 3.0))
  expect report.outcomes[1] == :missed(:unmet(:speed))
  expect report.frames.all(frame => frame.is_attached) and report.hard_landings.is_empty()
  expect_landings(report, [(:flyer_landed, 107, 0.97)])
}

test "a drop that follows a release waits with it, and the climber's limit doesn't prevent it" {
  var act = with_limits(lowered_release(), flyer: 3.0, climber: 4.0)
  act.cues.push(follow_on(drop(0, 240), 1))
  report = rehearse(act)
  expect report.outcomes == [:missed(:interrupted), :done(88), :done(89)]
  expect_hard_landings(report, [
    HardLanding { tick: 142, performer: :climber, speed: 9.48, limit: 4.0 },
  ])
}

test "a release has to meet both its own speed and the flyer's limit, whichever is lower" {
  (max_speed, limit) = each((3.0, 7.0), (7.0, 3.0), (3.0, 3.0))
  act = with_limits(lowered_release(landing: Landing { ..any_landing, max_speed }), flyer: limit)
  expect rehearse(act).outcomes[1] == :done(88)
}

test "a release that's over the flyer's limit is missed for its height first, and then for speed" {
  (landing, condition) = each(
    (Landing { ..any_landing, max_height: 0.1 }, Condition.height),
    (Landing { ..any_landing, x: 5.0, radius: 1.0, max_tension: 0.0 }, Condition.speed),
  )

  expect rehearse(with_limits(lowered_release(60, landing), flyer: 3.0)).outcomes[1]
    == :missed(:unmet(condition))
}

test "a release that's predicted at just the limit goes, and is hard if it lands a hair faster" {
  frames = rehearse(lowered_release(landing: Landing { ..any_landing, max_speed: 0.0 })).frames
  var hard = 0
  for tick in 80..90 {
    limit = touchdown(frames[tick]).speed
    report = rehearse(with_limits(lowered_release(), flyer: limit))
    expect report.outcomes[1] == :done(tick)

    landed = report.events.last() else panic("the flyer never landed")
    expect landed.kind is :flyer_landed and landed.speed.is_near(limit, 0.001)
    expect report.hard_landings.size == if landed.speed > limit { 1 } else { 0 }
    hard += report.hard_landings.size
  }

  expect hard > 0
}

// A limit in tenths of a metre a second.
type Tenths = Int where 1 <= it <= 100

fn limit_of(tenths: Tenths?) -> F64? { tenths.map(count => F64(count) / 10.0) }

// Writes the flyer's limit into each release that would allow more.
fn with_limit_copied(take act: Act, limit: F64?) -> Act {
  fastest = limit else return act
  for edit cue in act.cues {
    if cue.move is :let_go(landing) and landing.max_speed > fastest {
      cue.move = :let_go(Landing { ..landing, max_speed: fastest })
    }
  }

  act
}

test "limits list just the landings that are over them, hold up releases, and do nothing else" (
  drawn: Drawn,
  flyer: Tenths?,
  climber: Tenths?,
) {
  act = drawn.act()
  plain = rehearse(with_limit_copied(act, limit_of(flyer)))
  expect plain.hard_landings.is_empty()

  var hard_landings = List<HardLanding>()
  for event in plain.events {
    for (kind, performer, tenths) in [
      (EventKind.flyer_landed, Performer.flyer, flyer),
      (EventKind.climber_landed, Performer.climber, climber),
    ] {
      if event.kind == kind and limit_of(tenths) is some(limit) and limit < event.speed {
        hard_landings.push(HardLanding { tick: event.tick, performer, speed: event.speed, limit })
      }
    }
  }

  expect rehearse(with_limits(act, limit_of(flyer), limit_of(climber)))
    == Report { ..plain, hard_landings }
}
