# Reviews

## 2027-01-08, at 3aeab5f
One small bug was found, and none in the landing limits. Each input below is the README's first example
with no cues, and only the changes that are named. "Slack" is added to a rope that's fitted just tight.

### Bug: a slight change in a climb's speed gives a ladder peak that depends on the tick's length
- **Input:** 5 m of slack, and a climber with `acceleration = 10` and `ladder_limit = 1500`. The cues are
  `climb(0, 249, 8, 0.25)` and `climb(100, 249, 8, 0.249)`. Run it as it is, and again with ticks of
  0.0001 s, and every count of ticks multiplied by 200.
- **Right answer:** the same peak both times, and an overload in both or in neither. It's the same act, and
  README.md has peaks within 1% and 5 N of those from shorter substeps, except after a borderline `hold`.
- **What it did:** with ticks of 0.02 s, the ladder's peak is 1,316 N, and there's no overload. With ticks of
  0.0001 s, it's 1,585 N as the second climb starts, and that's an overload. A second climb at 0.245 m/s
  gives 1,585 N and the overload with ticks of 0.02 s too.
- **How much it matters:** little. It takes two climbs whose speeds differ by a few mm/s, and the load lasts
  about 0.1 ms. It came up in 1 of 19,000 random acts, as 679 N against 942 N.

### For the owner to decide
These follow the documents or look deliberate, but could hurt a user.
1. **An act that ends in mid-fall looks clean.** Start the flyer at (0, 0, 8), with 9 m of slack and a landing
   limit of 4, and run 63 ticks. The last frame has the flyer 0.46 m up at 12.2 m/s, and there's no finding.
   With 6 m of slack and 55 ticks there's none either, just before a catch that puts 7,978 N on a 3,000 N
   harness. An act whose `ticks` is left at 0, with no cues, is clean too. Should these be findings?
2. **A release can drop a climber who has no landing limit, with no finding.** Hang the flyer at (0, 0, 2), let
   go on tick 10 with the climber secure, and follow on with a `drop`. The climber lands at 13.3 m/s.
3. **A `max_speed` that's left out in C++ is 0, and doesn't mean "go by the flyer's limit".** In the landing
   limit ticket's case 4, with the limit of 3, the release is then done on tick 108 and not 88, after the
   flyer is already down. There's no finding. This bears on the open question in NOTES.md.
4. **The flyer's limit holds up a release on the stage, where no landing would follow.** With 9 m of slack, no
   traction, a velocity of (6, 0, 0) and a limit of 4, `let_go(0, 50, …)` is missed for speed.
5. **A flyer who starts at height 0, moving down at 12 m/s, has no landing** and no finding, with a limit of 4.
   From 1 nm higher it's a hard landing. Should such a start be refused?
6. **A release that only just meets the limit can land hard.** From rest at 0.501 m, with a limit of exactly
   the predicted 3.134687 m/s, the flyer lets go and lands at 3.134692 m/s. It errs toward a warning.
7. **One old way to write an act no longer compiles,** though rule 13 says that an act with no limits is
   written the same way: `counterweight_Flyer flyer{}; act.flyer = flyer;`. `cw::Flyer` still works.

### What was tried
All of it went through C++ callers of the built library, which aren't committed.
- The ticket's seven cases and the README's examples give the numbers that they state.
- 40,000 random acts, with 1 to 5 pulleys, from bungee to steel, and ticks from 1 ms to 0.5 s. The hard
  landings were exactly those over their limits. Releases landed within 0.0004 m/s of their prediction, no
  secure climber landed at over 0.0001 m/s, and no act without a climb or a jump gained over 0.03 J.
- 19,000 acts against substeps of 50 µs, which found the bug. One of the 40,000 also had a pulley's peak 1.2%
  too high, just outside the README's 1% and 5 N.
- 400 drops against a separately written simulator. Paths agreed to 13 mm, and peaks to 0.4% or 14 N.
- 2,000 acts with no limits, whose heights, tensions, events and peaks are bit for bit those of e45bace.
- Deadlines and delays of the largest integer, ticks from 1/48,000 s to 1 s, a rig 5,000 km from the origin,
  seized or all but coincident pulleys, very heavy damping, and cues of no known kind.
- Four threads at once, memory limits from 1 byte to 3 MB, and 30,000 rounds of rehearsals and refusals, with no leak.
- A two-hour act with 1,800 linked cues took 5.5 s, and a minute on 200 pulleys took 2.2 s.
