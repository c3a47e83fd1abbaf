# Notes

## Open questions
- **Who lets go?** The spec doesn't say. Here it's the flyer who lets go of the rope. The climber's
  `drop` off the ladder has no landing conditions, and happens on its tick.
- **How long does a cue to let go wait?** Until a deadline that the caller gives. Then it's missed,
  and the flyer stays on the rope.
- **Do later cues wait behind it?** No, since the music doesn't. So a `drop` that was planned for
  after the release still happens if the release is missed, and the report shows what follows.
- **What is an anchor?** Each pulley, the ladder, both harnesses, and the rope itself.

## Rules that must always hold
1. The rope never pushes anyone, and slack rope carries exactly zero tension.
2. The flyer never lets go until the cue's landing conditions hold, and lets go as soon as they do.
3. Every overload is reported with its tick and anchor, even if it lasts for one substep.
4. An anchor's peak is never less than a load that it carried, and a catch is as hard as physics says.
5. No cue disappears. Each is either done between its tick and its deadline, or reported as missed.
6. Nobody gains energy from the rope or the pulleys.
7. A rig that makes no sense is refused, and an act that was cut short never looks finished.
