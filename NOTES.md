# Notes

## Rules that must always hold
1. The rope never pushes anyone, and slack rope carries exactly zero tension.
2. The flyer never lets go until the cue has started and its landing conditions hold, and lets go as soon
   as they do. They're the ones that the cue states, and the flyer's landing limit if there is one.
3. Every overload is reported with its tick and anchor, even if it lasts for one substep, and none
   is reported that didn't happen.
4. An anchor's peak is never less than a load that it carried, and a catch is as hard as physics says.
5. No cue disappears. Each is done between its start and its deadline, listed once as missed, or not needed.
6. Nobody gains energy from the rope or the pulleys.
7. A rig that makes no sense is refused, and an act that was cut short never looks finished.
8. Each touchdown is listed exactly once, and none is listed that didn't happen.
9. Nobody comes down to the stage from more than 1 mm without a landing in the report.
10. A linked cue never starts before its call, and starts as soon as its call, tick and deadline allow.
11. Paths and loads are exactly those of the same act with each started cue written at its starting tick,
    and the others left out.
12. Every landing over its performer's limit is listed as hard exactly once, and no other is.
13. A release is judged by the tension that the rope really has, after that tick's other moves.
14. An act that leaves someone in mid-air never looks clean.
15. During a climb, the ladder's load is what the climber's path and the rope call for, whatever the tick's length.
    A load that lasts under half a substep counts in proportion.

## Other rules
- It's the flyer who lets go. The climber's `drop` has no landing conditions, and happens as it starts.
- A cue to let go waits until its deadline. Then it's missed, and the flyer stays on the rope.
- Later cues don't wait behind it, unless they're linked to it. So a `drop` with a fixed tick after the
  release still happens if the release is missed, and the report shows what follows.
- A follow-on is called on the tick that its lead is done, plus its delay. After a let-go, that's the next
  tick at the soonest.
- A fallback is called on the tick after its missed lead's deadline, plus its delay. It waits for that even
  if the lead was interrupted long before.
- A linked cue starts on its call or its own tick, whichever is later, and never after its deadline. Until
  it starts, it has no effect and interrupts nothing.
- A fallback isn't needed once its lead is done, and no cue is once its lead isn't. That's neither a miss
  nor a finding, even if the act ends before the cue's own tick.
- Any other cue that never starts is missed as not called in time, or as not reached if the act ended
  before its own tick. So a follow-on to a missed cue is missed too.
- An outcome is final once the cue's deadline has passed. So a follow-on whose deadline passes before its
  lead turns out not to be needed stays missed, and its own fallback is called.
- A missed lead stays a finding, however well its fallback goes.
- An act is refused if a lead isn't an earlier cue, a delay is negative, or a fallback's call would come
  after its own deadline. For the last, the refusal names the fallback's `deadline`.
- A fallback isn't refused because its call would come after the act's last tick, or because a climb would
  have too little time to arrive.
- A `hold` from over 0.1 m/s counts the climber's full strength on the ladder. From less, as just after
  a climb, the climber comes evenly to rest in 0.05 s.
- A landing is hard if its reported speed, counting sideways speed, is over its performer's landing limit.
  One that equals the limit isn't, and a performer with no limit has no hard landings.
- A hard landing is a finding, and stays among the events. It isn't an overload, and doesn't stop the act.
- A let-go waits while its predicted landing speed is over the flyer's limit, and is missed for speed if it
  still is at the deadline. The climber's limit holds up no cue.
- That prediction has no margin, and the reported speed can differ from it by under 0.01 m/s. So a release
  that only just meets the limit can still end in a hard landing.
- A let-go has to meet both its own `max_speed` and the flyer's landing limit.
- A landing limit that's given has to be a finite number above 0. The refusal names `flyer.landing_limit`
  or `climber.landing_limit`.
- The anchors are each pulley, the ladder, both harnesses, and the rope itself.
- The climber starts out holding the ladder, and the ladder has no top. It takes any sideways pull,
  even while the climber drops along it.
- Cues for one tick run in the order that they're listed, but letting go is judged last. Its
  conditions are checked at the start of each tick, and not between ticks.
- A climber is secure who is standing, or whose present hold or climb would stop above the stage with
  no rope. It isn't enough that a grab would, if no `hold` has been cued. A later cue doesn't count, even
  a `drop` that follows on from the release.
- "Secure" has no margin, so a climber who would only just stop can still touch the stage.
- Someone at rest on the stage is standing while the rope bears no more than their weight. An excess of up to
  a ten-millionth of it is put down to rounding, and lifts nobody.
- The flyer can't take the rope again after letting go.
- A climb has arrived when it's within 1 cm of its height, at 0.1 m/s or less. A late one carries on.
- A climb down to height 0 ends on the stage once it's within 1 µm, and the stage then bears the climber.
  Coming to rest there counts as secure.
- That climb is done about half a second before it lands. A `hold` in that time, such as a follow-on with
  no delay, leaves the climber on the ladder a few millimetres up, with no landing.
- A climb changes speed no faster than the climber's `acceleration`, even if it begins in mid-drop.
  It takes at least 5 ms to get from the climber's speed to its own, so a slight change is a slight load.
  A climb that meets the stage sets off again in the same way.
- A harness has hit its pulley when it's within 0.25 m of it, and mustn't start that close.
- Only the pulley at a performer's own end of the rope stops an act. A performer passes through any other.
- A rope is fitted at rest, so damping changes its first tension if the flyer starts out moving.
- A load that equals its limit isn't an overload. One that isn't a number is.
- A load at the instant between two ticks counts in both, even if a cue then takes it away. So tick 0
  counts the loads that the act starts with. A load that a cue brings on counts from the cue's tick.
- A jump changes a damped rope's tension at once, and its tick's frame shows that. The loads from after the
  jump count on every anchor, even if the flyer lets go on the same tick.
- Being left in mid-air goes by the one instant at which the act ends. So a flyer who is bouncing on the rope
  is named if it ends between two catches. A climber who is holding or climbing never is, even one who is
  too weak to stop sliding.
- Landing on the stage has no bounce, and is reported as an event with its speed, not as a load.
- A rig that needs substeps shorter than 1 µs is refused. No act is refused for its length.
