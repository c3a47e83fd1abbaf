# Notes

## Rules that must always hold
1. The rope never pushes anyone, and slack rope carries exactly zero tension.
2. Nobody gains energy from the rope or the pulleys.
3. An anchor's peak is never less than a load that it carried, and a catch is as hard as physics says. Every
   overload is reported with its tick and anchor, even if it lasts for one substep, and none is made up.
4. During a climb, the ladder's load is what the climber's path and the rope call for, whatever the tick's
   length. A load that lasts under half a substep counts in proportion.
5. No cue disappears. Each is done between its start and its deadline, listed once as missed, or not needed.
6. A linked cue never starts before its call, and starts as soon as its call, tick and deadline allow. Paths
   and loads are exactly those of the same act with each started cue written at its starting tick, and the
   others left out.
7. The flyer never lets go until the cue has started and its landing conditions hold, and lets go as soon
   as they do. They're the ones that the cue states, and the flyer's landing limit if there is one. They're
   judged by the tension that the rope really has, after that tick's other moves.
8. Each touchdown is listed exactly once, and none is listed that didn't happen. So nobody comes down to the
   stage from more than 1 mm without a landing.
9. Every landing over its performer's limit is listed as hard exactly once, and no other is.
10. A rig that makes no sense is refused.
11. An act that was cut short, or that leaves someone in mid-air, never looks clean.

## Other rules
### Cues
- Cues for one tick run in the order that they're listed, but letting go is judged last. Its conditions are
  checked at the start of each tick, and not between ticks.
- A fallback waits for its lead's deadline, even if the lead was interrupted long before.
- A cue can be not needed even if the act ends before its own tick.
- A follow-on whose deadline passes before its lead turns out not to be needed stays missed, and its own
  fallback is called.
- If a fallback's call would come too late, the refusal names its `deadline`. A bad landing limit is named
  as `flyer.landing_limit` or `climber.landing_limit`.

### The climber
- A climb has arrived when it's within 1 cm of its height, at 0.1 m/s or less. A late one carries on.
- A climb changes speed no faster than the climber's `acceleration`, even if it begins in mid-drop.
- A climb takes at least 5 ms to get from the climber's speed to its own, so a slight change is a slight
  load. One that meets the stage sets off again in the same way.
- A climb down to height 0 ends on the stage once it's within 1 µm, and the stage then bears the climber.
  Coming to rest there counts as secure.
- A gentle hold brings the climber evenly to rest in 0.05 s.
- A climber isn't secure just because a grab would be in time, if no `hold` has been cued.
- The ladder takes any sideways pull, even while the climber drops along it.

### The stage and the rope
- Someone at rest on the stage is standing while the rope bears no more than their weight. An excess of up to
  a ten-millionth of it is put down to rounding, and lifts nobody.
- A landing has no bounce, and is reported as an event with its speed, not as a load.
- A rope is fitted at rest, so damping changes its first tension if the flyer starts out moving.
- A harness mustn't start within 0.25 m of its own pulley.
- A flyer who is bouncing on the rope is left in mid-air if the act ends between two catches.

### Loads
- A load that equals its limit isn't an overload. One that isn't a number is.
- A load at the instant between two ticks counts in both, even if a cue then takes it away. So tick 0
  counts the loads that the act starts with. A load that a cue brings on counts from the cue's tick.
- A jump changes a damped rope's tension at once, and its tick's frame shows that. The loads from after the
  jump count on every anchor, even if the flyer lets go on the same tick.
