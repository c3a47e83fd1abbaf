// Checks that peaks come from the act, and not from the length of its ticks or substeps.

import /counterweight { Act, rehearse }
import /src/cues { Cue }
import /src/samples { readme_rig }
import /src/simulation
import ./acts { act_on, as_performed, climb, hold, with_ticks_split }
import ./reports { is_about, loads_on }
import ./scenes { Drawn, DrawnPulley, Scene }

// Whether two runs' peaks agree to within 1%, or 5 N for a small load.
fn have_same_peaks(one: Act, other: Act) -> Bool {
  has_no_higher_peak(one, other) and has_no_higher_peak(other, one)
}

// The other act gets at least 5 ms longer. An act can end partway up a catch, where a timing error
// of 0.2 ms is worth 1% of the load.
fn has_no_higher_peak(one: Act, other: Act) -> Bool {
  extra = (0.005 / other.tick_seconds).ceil().to_int() else panic("a tick isn't that short")
  peaks = rehearse(one).peaks
  others = rehearse(Act { ..other, ticks: other.ticks + extra }).peaks
  every index, peak in peaks { peak.load <= 1.01 * others[index].load + 5.0 }
}

// The same act, with ticks so short that its substeps are a tenth as long.
fn in_slow_motion(act: Act) -> Act {
  rate = simulation.substep_rate(act.rig)
  pieces = (act.tick_seconds * rate * 10.0).ceil().to_int() else panic("the rate is small")
  with_ticks_split(act, pieces)
}

// An undamped rope bounces on and on, and each bounce magnifies the last one's error, without limit
// if someone grazes the stage. So its peaks can only be compared as far as the first rebound.
fn while_predictable(act: Act) -> Act {
  if act.rig.rope.damping > 0.0 { return act }
  rebound = rehearse(act).events.first_where(event => event.kind is :went_slack) else return act
  Act { ..act, ticks: rebound.tick + 1 }
}

test "peaks are the same whether ticks are long or short" (scene: Scene) {
  act = while_predictable(Scene { ..scene, drop_tick: 0 }.act())
  third = act.tick_seconds * F64(act.ticks) / 3.0
  expect have_same_peaks(act, Act { ..act, tick_seconds: third, ticks: 3 })
}

test "peaks are within 1% of those from substeps a tenth as long" (scene: Scene) {
  act = while_predictable(Act { ..scene.act(), ticks: 50 })
  expect have_same_peaks(act, in_slow_motion(act))
}

test "a catch that's ended by the climber hitting the stage is measured as closely" {
  act = Scene {
    pulleys: [DrawnPulley { x: 3, y: 6, loss_percent: 1 }],
    cord: :steel,
    is_damped: true,
    slack_decimetres: 13,
    flyer_mass: 62,
    flyer_height: 0,
    flyer_speed: (1, 5, 5),
    climber_mass: 31,
    climber_height: 4,
    drop_tick: 0,
  }.act()

  expect have_same_peaks(act, in_slow_motion(act))
}

// A hold takes full strength from over 0.1 m/s, and is gentle from less. A move's timing is only
// good to a substep, which is worth up to 1 cm/s. So that close to 0.1 m/s, shorter substeps can
// tip a hold either way, and peaks can only be compared up to it.
fn before_borderline_hold(act: Act) -> Act {
  for tick, frame in rehearse(act).frames {
    is_hold = act.cues.any(cue => cue.tick == tick and cue.move is :hold)
    if is_hold and frame.climber.velocity.z.abs().is_near(0.1, 0.01) {
      return Act { ..act, ticks: tick }
    }
  }

  act
}

test "whatever the cues, peaks are within 1% of those from substeps a tenth as long" (
  drawn: Drawn,
) {
  set_time_limit(300s)
  act = while_predictable(before_borderline_hold(as_performed(drawn.act())))
  expect have_same_peaks(act, in_slow_motion(act))
}

fn strong_act(cues: [Cue]) -> Act {
  var rig = readme_rig()
  rig.climber.strength = 6000.0
  Act { ..act_on(rig, cues), ticks: 200 }
}

// Returns the ladder's highest load from this tick on, having checked that shorter substeps agree.
fn settled_ladder_peak(act: Act, tick: Int) -> F64 {
  slow = in_slow_motion(act)
  peak = ladder_peak(act, tick)
  expect is_about(ladder_peak(slow, tick * (slow.ticks / act.ticks)), peak)
  peak
}

fn ladder_peak(act: Act, tick: Int) -> F64 {
  loads_on(rehearse(act), :ladder)[tick..].max() else panic("the act ended too soon")
}

// The climb arrives on tick 126, and goes on creeping toward its height.
test "a hold just after a climb puts little on the ladder, at any length of substep" {
  tick = each(127, 140, 160)
  expect settled_ladder_peak(strong_act([climb(0, 130, 7.0, 1.0), hold(tick)]), tick) < 500.0
}

test "a climb to where the last one ended puts little more than the climber's weight on the ladder" {
  act = strong_act([climb(0, 130, 11.0, 1.0), hold(each(144, 147)), climb(180, 310, 11.0, 1.0)])
  expect settled_ladder_peak(act, 180) < 800.0
}

test "a hold from over 0.1 m/s puts full strength on the ladder, however soon it's over" {
  strength = each(6000.0, 1e6)
  var act = Act { ..strong_act([climb(0, 130, 7.0, 1.0), hold(6)]), ticks: 20 }
  act.rig.climber.strength = strength
  act.rig.climber.acceleration = 1.0
  expect settled_ladder_peak(act, 6) == strength

  act.cues[1] = hold(5)
  expect settled_ladder_peak(act, 5) < 1000.0
}
