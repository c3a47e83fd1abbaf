// Sets each landing's speed against its performer's limit.

import ./performers { Performer }
import ./rig { Rig }
import ./simulation { Event }

// A landing whose speed was over its performer's limit.
pub data HardLanding { tick: Int, performer: Performer, speed: F64, limit: F64 }

// Whether there's one hard landing for each event that's a landing over its performer's limit, in
// the same order, and no other.
pub spec fn lists_hard_landings(found: [HardLanding], rig: Rig, events: [Event]) -> Bool {
  hard = events.filter(event => is_hard(rig, event))
  found.size == hard.size and every index, landing in found { landing.is_from(rig, hard[index]) }
}

spec fn is_hard(rig: Rig, event: Event) -> Bool {
  (event.kind is :flyer_landed and is_over(event.speed, rig.flyer.landing_limit))
    or (event.kind is :climber_landed and is_over(event.speed, rig.climber.landing_limit))
}

spec fn is_over(speed: F64, limit: F64?) -> Bool { limit is some(fastest) and speed > fastest }

// Whether this has the event's tick, performer and speed, and that performer's limit.
spec fn HardLanding.is_from(self, rig: Rig, event: Event) -> Bool {
  @tick == event.tick and identical(@speed, event.speed) and match @performer {
    :flyer => event.kind is :flyer_landed and rig.flyer.landing_limit == @limit
    :climber => event.kind is :climber_landed and rig.climber.landing_limit == @limit
  }
}

// Returns the landings that were over their limits, in the order of their events.
pub fn hard_landings(rig: Rig, events: [Event]) -> List<HardLanding> {
  claim lists_hard_landings(result, rig, events)

  events.filter_map(event => hard_landing(rig, event))
}

fn hard_landing(rig: Rig, event: Event) -> HardLanding? {
  (performer, limit) = match event.kind {
    :flyer_landed => (Performer.flyer, try rig.flyer.landing_limit)
    :climber_landed => (Performer.climber, try rig.climber.landing_limit)
    :went_slack | :came_taut => return none
  }

  if not (event.speed > limit) { return none }
  HardLanding { tick: event.tick, performer, speed: event.speed, limit }
}
