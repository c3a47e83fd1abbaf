# Notes

## Open questions
- **Should a `hold` just after a climb to height 0 leave the climber on the stage?** The climb is marked
  done within 1 cm, about half a second before it lands. A `hold` in that time stops the climber on the
  ladder, a few millimetres up at most, with no landing. It could be made to finish the descent instead.
- **Should "secure" leave a margin?** It has none, so a climber who would only just stop can still touch
  the stage. That was 3 of 12,000 extreme releases, at up to 0.36 m/s. A margin would need a size, and
  would make some releases wait that are safe.
- **Should any pulley stop an act?** Only the one at a performer's own end of the rope does, so a flyer
  can pass through another with no finding. Every pulley could count, for both performers.
- **Should a fitted rope allow for the flyer's starting speed?** It's fitted at rest, so with a damping of
  0.3, a flyer who starts down at 1 m/s has 30% more tension than was asked for. It could match the
  first frame instead, but would then be very tight, or impossible, for a flyer who starts upward.
- **Should a very long act be refused?** None is, and a call can't be canceled. A ten-minute act whose
  ticks are given in milliseconds by mistake keeps the caller waiting for about five minutes.

## Rules that must always hold
1. The rope never pushes anyone, and slack rope carries exactly zero tension.
2. The flyer never lets go until the cue's landing conditions hold, and lets go as soon as they do.
3. Every overload is reported with its tick and anchor, even if it lasts for one substep, and none
   is reported that didn't happen.
4. An anchor's peak is never less than a load that it carried, and a catch is as hard as physics says.
5. No cue disappears. Each is either done between its tick and its deadline, or reported as missed.
6. Nobody gains energy from the rope or the pulleys.
7. A rig that makes no sense is refused, and an act that was cut short never looks finished.
8. Each touchdown is listed exactly once, and none is listed that didn't happen.
9. Nobody comes down to the stage from more than 1 mm without a landing in the report.

## Other rules
- It's the flyer who lets go. The climber's `drop` has no landing conditions, and happens on its tick.
- A cue to let go waits until its deadline. Then it's missed, and the flyer stays on the rope.
- Later cues don't wait behind it. So a `drop` that was planned for after the release still happens if
  the release is missed, and the report shows what follows.
- A `hold` from over 0.1 m/s counts the climber's full strength on the ladder. From less, as just after
  a climb, the climber comes evenly to rest in 0.05 s.
- A landing is an event and not a finding, however hard. So a climber who hits the stage leaves
  `has_findings` false.
- The anchors are each pulley, the ladder, both harnesses, and the rope itself.
- The climber starts out holding the ladder, and the ladder has no top. It takes any sideways pull,
  even while the climber drops along it.
- Cues for one tick run in the order that they're listed, but letting go is judged last. Its
  conditions are checked at the start of each tick, and not between ticks.
- A climber is secure who is standing, or whose present hold or climb would stop above the stage with
  no rope. It isn't enough that a grab would, if no `hold` has been cued.
- The flyer can't take the rope again after letting go.
- A climb has arrived when it's within 1 cm of its height, at 0.1 m/s or less. A late one carries on.
- A climb down to height 0 ends on the stage once it's within 1 µm, and the stage then bears the climber.
  Coming to rest there counts as secure.
- A climb changes speed no faster than the climber's `acceleration`, even if it begins in mid-drop.
  It takes at least 5 ms to gather its speed.
- A harness has hit its pulley when it's within 0.25 m of it, and mustn't start that close.
- A load that equals its limit isn't an overload. One that isn't a number is.
- A load at the instant between two ticks counts in both, even if a cue then takes it away. So tick 0
  counts the loads that the act starts with. A load that a cue brings on counts from the cue's tick.
- Loads are only known for the ticks that were run, so an act that ends in mid-catch misses its peak.
- Landing on the stage has no bounce, and is reported as an event with its speed, not as a load.
- A rig that needs substeps shorter than 1 µs is refused.
