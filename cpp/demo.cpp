// Rehearses a short duet, and prints a report for the rigger. With --csv it prints the paths.
#include <cmath>
#include <cstdio>
#include <cstring>

#include "counterweight.hpp"

namespace cw = counterweight;

namespace {

cw::Act duet() {
  cw::Act act;
  act.flyer = {.mass = 55, .position = {0, -3, 0}, .velocity = {}, .traction = 0.8,
               .harness_limit = 3000, .landing_limit = 4.5};
  act.climber = {.mass = 80, .position = {7, 0, 9}, .strength = 2000, .acceleration = 2,
                 .harness_limit = 3000, .ladder_limit = 5000, .landing_limit = 2.5};
  act.pulleys = {{.position = {0, 0, 12}, .efficiency = 0.95, .limit = 5000},
                 {.position = {7, 0, 12}, .efficiency = 0.95, .limit = 1950}};  // Too weak.
  act.rope = {.length = 0, .stiffness = 150'000, .damping = 0.3, .limit = 4000};
  act.rope.length = cw::fitted_rope_length(act, 0);
  act.tick_seconds = 0.02;
  act.ticks = 1500;

  // The mat needs no speed of its own, since the flyer's landing limit applies to every release.
  const cw::Landing mat = {.x = 0, .y = 0, .radius = 1.5, .max_height = 0.6, .max_speed = INFINITY,
                           .max_tension = INFINITY, .allows_falling_climber = false};
  act.cues = {
      // 0 to 2. The flyer is lifted into a swing, and soars as the climber steps off. When the
      // climber grabs on, the rope goes slack, and then catches.
      cw::climb(25, 175, 7, 1),
      cw::drop(200),
      cw::hold(275),
      // 3 and 4. This release is far too early, so its fallback lowers the flyer for another try.
      cw::let_go(400, 424, mat),
      cw::fallback(cw::climb(0, 750, 8.4, 1), 3),
      // 5. This one waits for the swing to carry the flyer over the mat.
      cw::let_go(600, 950, mat),
      // 6 and 7. Half a second after that, whenever it is, the climber comes down, and hops off the
      // last half metre. That's too far for the climber's landing limit.
      cw::follow_on(cw::climb(0, 1499, 0.5, 1), 5, 25),
      cw::follow_on(cw::drop(0, 1499), 6),
      // 8 and 9. If 5 is missed too, the climber sets the flyer down on the stage, and holds.
      cw::fallback(cw::climb(0, 1200, 9.5, 0.5), 5),
      cw::follow_on(cw::hold(0, 1499), 8, 10),
  };
  return act;
}

std::string name(cw::Anchor anchor) {
  switch (anchor.kind) {
    case counterweight_Anchor_flyer_harness: return "flyer's harness";
    case counterweight_Anchor_climber_harness: return "climber's harness";
    case counterweight_Anchor_ladder: return "ladder";
    case counterweight_Anchor_rope: return "rope";
    case counterweight_Anchor_pulley: return "pulley " + std::to_string(anchor.pulley);
  }
  throw std::logic_error("unknown anchor");
}

const char* who(cw::Performer performer) {
  switch (performer) {
    case counterweight_Performer_flyer: return "flyer";
    case counterweight_Performer_climber: return "climber";
  }
  throw std::logic_error("unknown performer");
}

const char* unmet(counterweight_Condition condition) {
  switch (condition) {
    case counterweight_Condition_height: return "the flyer was too high";
    case counterweight_Condition_speed: return "the flyer would have landed too fast";
    case counterweight_Condition_spot: return "the flyer would have missed the spot";
    case counterweight_Condition_tension: return "the rope was too tight";
    case counterweight_Condition_climber_secure: return "the climber would have fallen";
  }
  throw std::logic_error("unknown condition");
}

const char* reason(cw::Miss miss) {
  switch (miss.kind) {
    case counterweight_Miss_not_reached: return "the act ended first";
    case counterweight_Miss_not_arrived: return "the climber hadn't arrived";
    case counterweight_Miss_interrupted: return "another cue took over";
    case counterweight_Miss_not_standing: return "the flyer wasn't standing";
    case counterweight_Miss_unmet: return unmet(miss.unmet);
    case counterweight_Miss_already_let_go: return "the flyer had already let go";
    case counterweight_Miss_not_called_in_time: return "it wasn't called in time";
  }
  throw std::logic_error("unknown reason");
}

std::string when(cw::Start start) {
  return start.is_some ? "started at tick " + std::to_string(start.value) : "never started";
}

std::string what_became(cw::Outcome outcome) {
  switch (outcome.kind) {
    case counterweight_Outcome_done: return "done at tick " + std::to_string(outcome.done);
    case counterweight_Outcome_missed: return std::string("MISSED: ") + reason(outcome.missed);
    case counterweight_Outcome_not_needed: return "not needed";
  }
  throw std::logic_error("unknown outcome");
}

const char* what_happened(cw::Event event) {
  switch (event.kind) {
    case counterweight_EventKind_went_slack: return "the rope goes slack";
    case counterweight_EventKind_came_taut: return "the rope comes taut";
    case counterweight_EventKind_flyer_landed: return "the flyer lands";
    case counterweight_EventKind_climber_landed: return "the climber lands";
  }
  throw std::logic_error("unknown event");
}

const char* what_stopped_it(cw::Hazard hazard) {
  switch (hazard) {
    case counterweight_Hazard_flyer_hit_pulley: return "the flyer hit a pulley";
    case counterweight_Hazard_climber_hit_pulley: return "the climber hit a pulley";
    case counterweight_Hazard_too_fast: return "someone went too fast to simulate";
  }
  throw std::logic_error("unknown hazard");
}

void print_readings(const char* title, std::span<const cw::Reading> readings) {
  std::printf("%s\n", title);
  for (const auto& reading : readings) {
    std::printf("  tick %4lld  %-17s %5.0f N of %.0f N\n", static_cast<long long>(reading.tick),
                name(reading.anchor).c_str(), reading.load, reading.limit);
  }
}

void print_report(const cw::Report& report) {
  if (const auto hazard = report.cut_short()) {
    std::printf("CUT SHORT at tick %zu: %s. Later loads are unknown.\n", report.frames().size() - 1,
                what_stopped_it(*hazard));
  }

  for (const auto performer : report.left_in_mid_air()) {
    std::printf("LEFT IN MID-AIR: the %s. What follows is unknown.\n", who(performer));
  }

  std::printf("Cues\n");
  for (std::size_t index = 0; index < report.outcomes().size(); index++) {
    std::printf("  %zu  %-20s %s\n", index, when(report.starts()[index]).c_str(),
                what_became(report.outcomes()[index]).c_str());
  }

  std::printf("Events\n");
  for (const auto& event : report.events()) {
    std::printf("  tick %4lld  %s at %.1f m/s\n", static_cast<long long>(event.tick),
                what_happened(event), event.speed);
  }

  std::printf("%s\n", report.hard_landings().empty() ? "No hard landings" : "HARD LANDINGS");
  for (const auto& landing : report.hard_landings()) {
    std::printf("  tick %4lld  %-17s %5.2f m/s, over a limit of %.2f m/s\n",
                static_cast<long long>(landing.tick), who(landing.performer), landing.speed,
                landing.limit);
  }

  print_readings("Estimated peak loads", report.peaks());
  print_readings(report.overloads().empty() ? "No overloads" : "OVERLOADS", report.overloads());
}

void print_paths(const cw::Report& report) {
  std::printf("tick,flyer_x,flyer_y,flyer_z,climber_z,flyer_tension,slack\n");
  for (int tick = 0; const auto& frame : report.frames()) {
    const cw::Vector flyer = frame.flyer.position;
    std::printf("%d,%.3f,%.3f,%.3f,%.3f,%.1f,%.3f\n", tick++, flyer.x, flyer.y, flyer.z,
                frame.climber.position.z, frame.flyer_tension, frame.slack);
  }
}

}  // namespace

int main(int count, char** arguments) {
  const bool wants_paths = count == 2 && std::strcmp(arguments[1], "--csv") == 0;
  if (count > 1 && !wants_paths) {
    std::fprintf(stderr, "usage: demo [--csv]\n");
    return 2;
  }

  try {
    const cw::Report report = cw::rehearse(duet());
    wants_paths ? print_paths(report) : print_report(report);
  } catch (const cw::Refusal& refusal) {
    std::fprintf(stderr, "can't rehearse this act: %s\n", refusal.what());
    return 1;
  }
}
