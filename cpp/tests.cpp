// Tests the built library through its C++ interface.
#include <algorithm>
#include <cmath>
#include <cstdio>
#include <cstdlib>
#include <functional>
#include <future>

#include "counterweight.hpp"

namespace cw = counterweight;

#define CHECK(condition)                                                     \
  do {                                                                       \
    if (!(condition)) {                                                      \
      std::fprintf(stderr, "%s:%d: %s\n", __FILE__, __LINE__, #condition);   \
      std::exit(1);                                                          \
    }                                                                        \
  } while (false)

namespace {

constexpr double weight = 60 * 9.80665;

// The flyer falls through a metre of slack onto 10,000 N/m of rope, and the climber holds. The act
// ends just before the flyer bounces back into mid-air.
cw::Act catch_act() {
  cw::Act act;
  act.flyer = {.mass = 60, .position = {0, 0, 3}, .velocity = {}, .traction = 0.8,
               .harness_limit = 6000};
  act.pulleys = {{{0, 0, 12}, 1.0, 10'000}, {{6, 0, 12}, 1.0, 10'000}};
  act.rope = {.length = 20, .stiffness = 200'000, .damping = 0, .limit = 8000};
  act.climber = {.mass = 80, .position = {6, 0, 8}, .strength = 5000, .acceleration = 2,
                 .harness_limit = 6000, .ladder_limit = 9000};
  act.tick_seconds = 0.1;
  act.ticks = 7;
  return act;
}

void a_catch_has_the_textbook_peak() {
  const auto report = cw::rehearse(catch_act());
  const double expected = weight * (1 + std::sqrt(1 + 2 * 10'000 / weight));
  CHECK(!report.has_findings() && report.frames().size() == 7);
  CHECK(report.peaks()[0].anchor.kind == counterweight_Anchor_flyer_harness);
  CHECK(std::abs(report.peaks()[0].load - expected) < 4);
  CHECK(report.loads(5)[0] == report.peaks()[0].load);
  CHECK(report.frames()[4].slack > 0 && report.frames()[4].flyer_tension == 0);
  CHECK(report.events()[0].kind == counterweight_EventKind_came_taut);
  CHECK(report.events()[0].tick == 4);
}

void an_overload_between_frames_names_its_tick_and_anchor() {
  auto act = catch_act();
  act.pulleys[1].limit = 5750;
  const auto report = cw::rehearse(act);
  for (const auto& frame : report.frames()) CHECK(frame.climber_tension * std::sqrt(2) < 5750);
  CHECK(report.has_findings() && report.overloads().size() == 1);

  const auto overload = report.overloads()[0];
  CHECK(overload.anchor.kind == counterweight_Anchor_pulley && overload.anchor.pulley == 1);
  CHECK(overload.tick == 5 && overload.load > 5750 && overload.limit == 5750);
}

// The flyer falls 3 m on a rope that's too long, and the climber drops 8 m.
cw::Act crash_act() {
  auto act = catch_act();
  act.rope.length = 40;
  act.ticks = 20;
  act.cues = {cw::drop(0)};
  return act;
}

void a_landing_over_its_limit_is_a_finding() {
  auto act = crash_act();
  const auto unlimited = cw::rehearse(act);
  CHECK(!unlimited.has_findings() && unlimited.hard_landings().empty());
  CHECK(unlimited.events().size() == 2);

  act.flyer.landing_limit = unlimited.events()[0].speed;
  act.climber.landing_limit = 13;
  CHECK(!cw::rehearse(act).has_findings());

  act.flyer.landing_limit = 4;
  act.climber.landing_limit = 5;
  const auto report = cw::rehearse(act);
  CHECK(report.has_findings() && report.hard_landings().size() == 2);
  CHECK(report.overloads().empty() && report.missed_cues().empty() && !report.cut_short());

  const auto first = report.hard_landings()[0], second = report.hard_landings()[1];
  CHECK(first.performer == counterweight_Performer_flyer && first.tick == 7 && first.limit == 4);
  CHECK(second.performer == counterweight_Performer_climber && second.tick == 12);
  CHECK(second.limit == 5 && second.speed == report.events()[1].speed);
}

void a_performer_who_is_left_in_mid_air_is_a_finding() {
  auto act = crash_act();
  act.ticks = 7;
  const auto both = cw::rehearse(act);
  CHECK(both.has_findings() && both.left_in_mid_air().size() == 2);
  CHECK(both.left_in_mid_air()[0] == counterweight_Performer_flyer);
  CHECK(both.left_in_mid_air()[1] == counterweight_Performer_climber);
  CHECK(both.overloads().empty() && both.missed_cues().empty() && !both.cut_short());

  act.ticks = 8;
  const auto one = cw::rehearse(act);
  CHECK(one.has_findings() && one.left_in_mid_air().size() == 1);
  CHECK(one.left_in_mid_air()[0] == counterweight_Performer_climber);

  act.ticks = 13;
  CHECK(!cw::rehearse(act).has_findings());
}

void a_loop_can_read_a_report_that_has_no_name() {
  auto act = catch_act();
  act.ticks = 3000;
  const auto report = cw::rehearse(act);
  std::size_t tick = 0;
  for (const auto& frame : cw::rehearse(act).frames()) {
    CHECK(frame.flyer.position.z == report.frames()[tick++].flyer.position.z);
  }
  CHECK(tick == 3000);
}

// `list_of` gets one of a report's lists, and `number_in` gets a number from one of its items.
void check_list_outlives_report(auto list_of, auto number_in, cw::Act act = catch_act()) {
  act.ticks = 3000;
  act.flyer.harness_limit = 1000;
  act.cues = {cw::hold(7), cw::hold(3000)};
  const auto report = cw::rehearse(act);
  const auto kept = list_of(cw::rehearse(act));

  // This takes over any memory that was freed.
  act.flyer.mass = 70;
  act.cues = {cw::hold(3000), cw::hold(8)};
  const auto other = cw::rehearse(act);
  CHECK(!kept.empty() && std::ranges::equal(kept, list_of(report), {}, number_in, number_in));
}

#define LIST(call) [](auto&& report) { return std::forward<decltype(report)>(report).call; }

void every_list_outlives_a_report_that_has_no_name() {
  check_list_outlives_report(LIST(frames()), &cw::Frame::flyer_tension);
  check_list_outlives_report(LIST(events()), &cw::Event::speed);
  check_list_outlives_report(LIST(starts()), &cw::Start::is_some);
  check_list_outlives_report(LIST(outcomes()), &cw::Outcome::kind);
  check_list_outlives_report(LIST(peaks()), &cw::Reading::load);
  check_list_outlives_report(LIST(overloads()), &cw::Reading::load);
  check_list_outlives_report(LIST(missed_cues()), std::identity{});
  check_list_outlives_report(LIST(loads(5)), std::identity{});

  auto crash = crash_act();
  crash.flyer.landing_limit = 4;
  check_list_outlives_report(LIST(hard_landings()), &cw::HardLanding::speed, crash);

  crash.tick_seconds = 0.0001;
  check_list_outlives_report(LIST(left_in_mid_air()), std::identity{}, crash);
}

void every_kind_of_cue_gets_through() {
  auto act = catch_act();
  act.rope.damping = 0.5;
  act.rope.length = cw::fitted_rope_length(act, weight);
  act.ticks = 100;
  const cw::Landing low = {.x = 0, .y = 0, .radius = 1, .max_height = 0.5, .max_speed = 4,
                           .max_tension = INFINITY, .allows_falling_climber = false};
  act.cues = {cw::let_go(0, 5, low),  cw::climb(10, 60, 10.8, 1), cw::let_go(10, 60, low),
              cw::jump(10, 70, {0, 0, 1}), cw::drop(80),          cw::hold(82)};
  const auto report = cw::rehearse(act);

  CHECK(report.has_findings() && report.missed_cues().size() == 1 && report.missed_cues()[0] == 0);
  const cw::Miss miss = report.outcomes()[0].missed;
  CHECK(miss.kind == counterweight_Miss_unmet && miss.unmet == counterweight_Condition_height);

  const cw::Tick release = report.outcomes()[2].done;
  CHECK(report.starts()[2].is_some && report.starts()[2].value == 10);
  CHECK(report.frames()[release - 1].flyer.position.z > 0.5);
  CHECK(report.frames()[release].flyer.position.z <= 0.5);
  CHECK(!report.frames()[release + 1].is_attached);
  CHECK(report.outcomes()[3].done > release);
  CHECK(report.frames()[82].climber.velocity.z < -1.9);
  CHECK(report.frames()[99].climber.velocity.z == 0);
}

void a_follow_on_waits_for_its_lead() {
  auto act = catch_act();
  act.cues = {cw::hold(2), cw::follow_on(cw::drop(0, 9), 0, 3), cw::follow_on(cw::hold(0, 9), 1),
              cw::follow_on(cw::drop(0, 4), 1)};
  const auto report = cw::rehearse(act);
  CHECK(report.starts()[1].value == 5 && report.outcomes()[1].done == 5);
  CHECK(report.starts()[2].value == 5 && report.outcomes()[2].done == 5);
  CHECK(!report.starts()[3].is_some && report.has_findings());
  CHECK(report.outcomes()[3].missed.kind == counterweight_Miss_not_called_in_time);
}

void a_fallback_runs_only_if_its_lead_is_missed() {
  auto act = catch_act();
  act.cues = {cw::hold(2), cw::fallback(cw::hold(0, 9), 0, 3)};
  const auto unneeded = cw::rehearse(act);
  CHECK(unneeded.outcomes()[1].kind == counterweight_Outcome_not_needed);
  CHECK(!unneeded.starts()[1].is_some && !unneeded.has_findings());

  act.cues[0] = cw::jump(0, 2, {0, 0, 1});
  const auto needed = cw::rehearse(act);
  CHECK(needed.starts()[1].value == 6 && needed.outcomes()[1].done == 6);
  CHECK(needed.has_findings() && needed.missed_cues().size() == 1);
}

void an_act_that_is_cut_short_is_a_finding() {
  auto act = catch_act();
  act.flyer.velocity.z = 20;
  const auto report = cw::rehearse(act);
  CHECK(report.cut_short() == counterweight_Hazard_flyer_hit_pulley && report.has_findings());
}

// Returns the message of the exception, which has to be of this type.
template <typename Exception, typename Call>
std::string thrown(Call call) {
  try {
    call();
  } catch (const Exception& exception) {
    return exception.what();
  }
  return "";
}

void mistakes_throw() {
  auto act = catch_act();
  act.pulleys[1].efficiency = NAN;
  CHECK(thrown<cw::Refusal>([&] { cw::rehearse(act); }) ==
        "pulleys[1].efficiency must be above 0 and at most 1");
  CHECK(thrown<cw::Refusal>([] { cw::rehearse({}); }) == "pulleys must be a list of at least one");
  CHECK(thrown<cw::Refusal>([] { cw::fitted_rope_length(catch_act(), -1); }) ==
        "tension must be a finite number, 0 or more");
  CHECK(thrown<std::out_of_range>([] { cw::rehearse(catch_act()).loads(7); }) != "");

  act = catch_act();
  act.cues = {cw::hold(0, INT64_MAX), cw::fallback(cw::hold(0, INT64_MAX), 0)};
  CHECK(thrown<cw::Refusal>([&] { cw::rehearse(act); }).starts_with("cues[1].deadline must be"));

  act = catch_act();
  act.ticks = INT64_MAX;
  CHECK(thrown<std::bad_alloc>([&] { cw::rehearse(act, 100'000); }) != "");
  CHECK(cw::rehearse(catch_act()).frames().size() == 7);
}

void a_bad_landing_limit_is_refused() {
  for (const double bad : {0.0, -1.0, double{INFINITY}, double{NAN}}) {
    auto act = catch_act();
    act.climber.landing_limit = bad;
    CHECK(thrown<cw::Refusal>([&] { cw::rehearse(act); }) ==
          "climber.landing_limit must be a finite number above 0");

    act = catch_act();
    act.flyer.landing_limit = bad;
    CHECK(thrown<cw::Refusal>([&] { cw::rehearse(act); }) ==
          "flyer.landing_limit must be a finite number above 0");
  }
}

void threads_get_the_same_answer() {
  auto act = catch_act();
  act.ticks = 300;
  const auto alone = cw::rehearse(act);
  std::vector<std::future<cw::Report>> runs;
  for (int i = 0; i < 4; i++) {
    runs.push_back(std::async(std::launch::async, [&] { return cw::rehearse(act); }));
  }
  for (auto& run : runs) {
    CHECK(run.get().frames()[299].flyer.position.z == alone.frames()[299].flyer.position.z);
  }
}

void a_ten_minute_act_on_eight_pulleys_runs_to_its_end() {
  auto act = catch_act();
  act.flyer.position = {0, 2, 3};
  act.pulleys.clear();
  for (int i = 0; i < 8; i++) act.pulleys.push_back({{i * 6 / 7.0, 0, 12.0 + i % 2}, 0.97, 10'000});
  act.rope.damping = 0.3;
  act.rope.length = cw::fitted_rope_length(act, weight);
  act.tick_seconds = 0.01;
  act.ticks = 60'000;
  for (cw::Tick tick = 0; tick < act.ticks; tick += 200) {
    act.cues.push_back(cw::climb(tick, tick + 199, tick % 400 == 0 ? 7 : 8, 1));
  }

  const auto report = cw::rehearse(act);
  CHECK(!report.has_findings() && report.frames().size() == 60'000);
}

}  // namespace

int main() {
  a_catch_has_the_textbook_peak();
  an_overload_between_frames_names_its_tick_and_anchor();
  a_landing_over_its_limit_is_a_finding();
  a_performer_who_is_left_in_mid_air_is_a_finding();
  a_loop_can_read_a_report_that_has_no_name();
  every_list_outlives_a_report_that_has_no_name();
  every_kind_of_cue_gets_through();
  a_follow_on_waits_for_its_lead();
  a_fallback_runs_only_if_its_lead_is_missed();
  an_act_that_is_cut_short_is_a_finding();
  mistakes_throw();
  a_bad_landing_limit_is_refused();
  threads_get_the_same_answer();
  a_ten_minute_act_on_eight_pulleys_runs_to_its_end();
}
