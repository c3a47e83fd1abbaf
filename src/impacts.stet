// Sets each landing's speed against its performer's limit.

import ./rig { Rig }
import ./simulation { Event }

pub type Performer = flyer | climber

// A landing whose speed was over its performer's limit.
pub data HardLanding { tick: Int, performer: Performer, speed: F64, limit: F64 }

// Returns the landings that were over their limits, in the order of their events.
pub fn hard_landings(rig: Rig, events: [Event]) -> List<HardLanding> {
  events.filter_map(event => hard_landing(rig, event))
}

fn hard_landing(rig: Rig, event: Event) -> HardLanding? {
  (performer, limit) = match event.kind {
    :flyer_landed => (Performer.flyer, try rig.flyer.landing_limit)
    :climber_landed => (Performer.climber, try rig.climber.landing_limit)
    :went_slack | :came_taut => return none
  }

  if not (event.speed > limit) { return none }
  HardLanding { tick: event.tick, performer, speed: event.speed, limit }
}
