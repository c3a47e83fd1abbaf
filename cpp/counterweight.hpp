// The C++20 interface. It adds containers, ownership and exceptions to the generated
// counterweight.h, which documents every field. Rehearsals may run on several threads at once.
#pragma once

#include <cstdint>
#include <memory>
#include <new>
#include <optional>
#include <span>
#include <stdexcept>
#include <string>
#include <vector>

// Otherwise the generated types are hidden, and GCC warns about every class that holds one.
#ifndef STET_HIDES_NOTHING
#define STET_HIDES_NOTHING
#endif
#include "counterweight.h"

namespace counterweight {

using Vector = counterweight_Vec3F64;
using Pulley = counterweight_Pulley;
using Rope = counterweight_Rope;
using Landing = counterweight_Landing;
using Cue = counterweight_Cue;
using Frame = counterweight_Frame;
using Event = counterweight_Event;
using HardLanding = counterweight_HardLanding;
using Performer = counterweight_Performer;
using Start = counterweight_IntOrNone;  // `value` is the tick, if `is_some`.
using Outcome = counterweight_Outcome;
using Miss = counterweight_Miss;
using Anchor = counterweight_Anchor;
using Reading = counterweight_Reading;
using Hazard = counterweight_Hazard;
using Tick = std::int64_t;

// These two mirror the generated structs, so that a landing limit can be a plain number, or be left
// out with no warning from -Wextra.
struct Flyer {
  double mass;
  Vector position;
  Vector velocity;
  double traction;
  double harness_limit;
  std::optional<double> landing_limit = std::nullopt;
};

struct Climber {
  double mass;
  Vector position;
  double strength;
  double acceleration;
  double harness_limit;
  double ladder_limit;
  std::optional<double> landing_limit = std::nullopt;
};

struct Act {
  Flyer flyer{};
  std::vector<Pulley> pulleys;  // From the flyer to the climber.
  Rope rope{};
  Climber climber{};
  double tick_seconds = 0;
  Tick ticks = 0;
  std::vector<Cue> cues;
};

inline Cue climb(Tick tick, Tick arrive_by, double height, double speed) {
  return {tick, arrive_by, {.kind = counterweight_Move_climb, .climb = {height, speed}}, {}};
}

// A hold or a drop is done as it starts, so only a linked one needs a deadline after its tick.
inline Cue hold(Tick tick, Tick deadline) {
  return {tick, deadline, {.kind = counterweight_Move_hold, .climb = {}}, {}};
}

inline Cue drop(Tick tick, Tick deadline) {
  return {tick, deadline, {.kind = counterweight_Move_drop, .climb = {}}, {}};
}

inline Cue hold(Tick tick) { return hold(tick, tick); }

inline Cue drop(Tick tick) { return drop(tick, tick); }

inline Cue jump(Tick tick, Tick deadline, Vector velocity) {
  return {tick, deadline, {.kind = counterweight_Move_jump, .jump = velocity}, {}};
}

// A condition that's left out of the landing is 0. Give INFINITY for one that you don't want.
inline Cue let_go(Tick tick, Tick deadline, Landing landing) {
  return {tick, deadline, {.kind = counterweight_Move_let_go, .let_go = landing}, {}};
}

// Has the cue wait until `delay` ticks after its lead is done. `lead` is an earlier cue's index.
[[nodiscard]] inline Cue follow_on(Cue cue, std::int64_t lead, Tick delay = 0) {
  cue.link = {.is_some = true, .value = {counterweight_LinkKind_follow_on, lead, delay}};
  return cue;
}

// Has the cue run only if its lead is missed, `delay` ticks after the tick that follows the lead's
// deadline. `lead` is an earlier cue's index.
[[nodiscard]] inline Cue fallback(Cue cue, std::int64_t lead, Tick delay = 0) {
  cue.link = {.is_some = true, .value = {counterweight_LinkKind_fallback, lead, delay}};
  return cue;
}

// The act makes no sense. `field` names the input at fault, such as "pulleys[1].efficiency".
struct Refusal : std::invalid_argument {
  std::string field;

  Refusal(const std::string& field, const std::string& must_be)
      : std::invalid_argument(field + " must be " + must_be), field(field) {}
};

namespace detail {

// All of a call's results live in one heap, and are freed with it.
inline std::shared_ptr<counterweight_Heap> new_heap(std::size_t limit) {
  std::shared_ptr<counterweight_Heap> heap(new counterweight_Heap{}, [](counterweight_Heap* heap) {
    counterweight_free_heap(heap);
    delete heap;
  });
  heap->limit = limit;
  return heap;
}

inline void throw_if_stopped(counterweight_TryStatus status) {
  if (status == counterweight_OUT_OF_MEMORY) throw std::bad_alloc();
  if (status != counterweight_RETURNED) throw std::runtime_error(counterweight_stopped());
}

inline Refusal to_exception(const counterweight_Refusal& refusal) {
  return {{refusal.field.data, refusal.field.size}, {refusal.must_be.data, refusal.must_be.size}};
}

inline counterweight_F64OrNone to_c(std::optional<double> number) {
  return {.is_some = number.has_value(), .value = number.value_or(0)};
}

inline counterweight_Flyer to_c(const Flyer& flyer) {
  return {.mass = flyer.mass, .position = flyer.position, .velocity = flyer.velocity,
          .traction = flyer.traction, .harness_limit = flyer.harness_limit,
          .landing_limit = to_c(flyer.landing_limit)};
}

inline counterweight_Climber to_c(const Climber& climber) {
  return {.mass = climber.mass, .position = climber.position, .strength = climber.strength,
          .acceleration = climber.acceleration, .harness_limit = climber.harness_limit,
          .ladder_limit = climber.ladder_limit, .landing_limit = to_c(climber.landing_limit)};
}

// A list with no capacity is only borrowed, so the library never writes through these casts.
inline counterweight_Rig borrow_rig(const Act& act) {
  auto* pulleys = const_cast<Pulley*>(act.pulleys.data());
  return {to_c(act.flyer), {pulleys, act.pulleys.size(), 0}, act.rope, to_c(act.climber)};
}

inline counterweight_Act borrow_act(const Act& act) {
  auto* cues = const_cast<Cue*>(act.cues.data());
  return {borrow_rig(act), act.tick_seconds, act.ticks, {cues, act.cues.size(), 0}};
}

}  // namespace detail

// A span that keeps its report's memory alive. A plain std::span that's made from it doesn't.
template <typename Item>
struct OwningSpan : std::span<const Item> {
  std::shared_ptr<const void> owner;
};

// The result of a rehearsal. Copies share its memory, and its spans last until the last copy goes.
class Report {
 public:
  // If this is set, the act stopped in the tick of its last frame, and later loads are unknown.
  std::optional<Hazard> cut_short() const {
    if (!data_.cut_short.is_some) return std::nullopt;
    return data_.cut_short.value;
  }

  std::span<const Frame> frames() const& { return {data_.frames.data, data_.frames.size}; }
  std::span<const Event> events() const& { return {data_.events.data, data_.events.size}; }
  std::span<const Start> starts() const& { return {data_.starts.data, data_.starts.size}; }
  std::span<const Outcome> outcomes() const& { return {data_.outcomes.data, data_.outcomes.size}; }
  std::span<const Reading> peaks() const& { return {data_.peaks.data, data_.peaks.size}; }

  std::span<const Reading> overloads() const& {
    return {data_.overloads.data, data_.overloads.size};
  }

  std::span<const HardLanding> hard_landings() const& {
    return {data_.hard_landings.data, data_.hard_landings.size};
  }

  // Whoever the act ends with in free fall. The landing or catch that would follow is unknown.
  std::span<const Performer> left_in_mid_air() const& {
    return {data_.left_in_mid_air.data, data_.left_in_mid_air.size};
  }

  std::span<const std::int64_t> missed_cues() const& {
    return {data_.missed_cues.data, data_.missed_cues.size};
  }

  // Each anchor's highest load during one tick, in the order of peaks().
  std::span<const double> loads(std::size_t tick) const& {
    if (tick >= data_.loads.size) throw std::out_of_range("that tick wasn't run");
    return {data_.loads.data[tick].data, data_.loads.data[tick].size};
  }

  // A report with no name, as in `for (auto& frame : rehearse(act).frames())`, is gone before its
  // list is read. So these lists hold on to its memory.
  OwningSpan<Frame> frames() const&& { return {frames(), heap_}; }
  OwningSpan<Event> events() const&& { return {events(), heap_}; }
  OwningSpan<Start> starts() const&& { return {starts(), heap_}; }
  OwningSpan<Outcome> outcomes() const&& { return {outcomes(), heap_}; }
  OwningSpan<Reading> peaks() const&& { return {peaks(), heap_}; }
  OwningSpan<Reading> overloads() const&& { return {overloads(), heap_}; }
  OwningSpan<HardLanding> hard_landings() const&& { return {hard_landings(), heap_}; }
  OwningSpan<Performer> left_in_mid_air() const&& { return {left_in_mid_air(), heap_}; }
  OwningSpan<std::int64_t> missed_cues() const&& { return {missed_cues(), heap_}; }
  OwningSpan<double> loads(std::size_t tick) const&& { return {loads(tick), heap_}; }

  // Whether anything went wrong. Even if nothing did, the loads are for a rigger to review.
  bool has_findings() const {
    return cut_short() || !overloads().empty() || !missed_cues().empty() ||
           !hard_landings().empty() || !left_in_mid_air().empty();
  }

 private:
  friend Report rehearse(const Act&, std::size_t);

  Report(std::shared_ptr<counterweight_Heap> heap, const counterweight_Report& data)
      : heap_(std::move(heap)), data_(data) {}

  std::shared_ptr<counterweight_Heap> heap_;
  counterweight_Report data_;
};

// Simulates the act. Throws Refusal for bad input, and std::bad_alloc if the report needs more than
// `memory_limit` bytes, where 0 means no limit.
inline Report rehearse(const Act& act, std::size_t memory_limit = 0) {
  auto heap = detail::new_heap(memory_limit);
  const counterweight_Act borrowed = detail::borrow_act(act);
  counterweight_ReportOrRefusal result;
  detail::throw_if_stopped(counterweight_try_rehearse(heap.get(), &borrowed, &result));
  if (result.kind != counterweight_ReportOrRefusal_ok) throw detail::to_exception(result.failed);
  return {std::move(heap), result.ok};
}

// Returns the rope length that gives this tension at the start. Throws Refusal for bad input.
inline double fitted_rope_length(const Act& act, double tension) {
  auto heap = detail::new_heap(0);
  const counterweight_Rig rig = detail::borrow_rig(act);
  counterweight_F64OrRefusal result;
  const auto status = counterweight_try_fitted_rope_length(heap.get(), &rig, tension, &result);
  detail::throw_if_stopped(status);
  if (result.kind != counterweight_F64OrRefusal_ok) throw detail::to_exception(result.failed);
  return result.ok;
}

}  // namespace counterweight
