# Reviews

## 2027-01-08, at 3aeab5f
One small bug was found, and none in the landing limits. Each input below is the README's first example
with no cues, and only the changes that are named. "Slack" is added to a rope that's fitted just tight.

### Bug: a slight change in a climb's speed gives a ladder peak that depends on the tick's length
- **Input:** 5 m of slack, and a climber with `acceleration = 10` and `ladder_limit = 1500`. The cues are
  `climb(0, 249, 8, 0.25)` and `climb(100, 249, 8, 0.249)`. Run it as it is, and again with ticks of
  0.0001 s, and every count of ticks multiplied by 200.
- **Right answer:** the same peak both times, and an overload in both or in neither. It's the same act, and
  README.md has peaks within 1% and 5 N of those from shorter substeps, except after a borderline `hold`.
- **What it did:** with ticks of 0.02 s, the ladder's peak is 1,316 N, and there's no overload. With ticks of
  0.0001 s, it's 1,585 N as the second climb starts, and that's an overload. A second climb at 0.245 m/s
  gives 1,585 N and the overload with ticks of 0.02 s too.
- **How much it matters:** little. It takes two climbs whose speeds differ by a few mm/s, and the load lasts
  about 0.1 ms. It came up in 1 of 19,000 random acts, as 679 N against 942 N.

### For the owner to decide
These follow the documents or look deliberate, but could hurt a user.
1. **An act that ends in mid-fall looks clean.** Start the flyer at (0, 0, 8), with 9 m of slack and a landing
   limit of 4, and run 63 ticks. The last frame has the flyer 0.46 m up at 12.2 m/s, and there's no finding.
   With 6 m of slack and 55 ticks there's none either, just before a catch that puts 7,978 N on a 3,000 N
   harness. An act whose `ticks` is left at 0, with no cues, is clean too. Should these be findings?
2. **A release can drop a climber who has no landing limit, with no finding.** Hang the flyer at (0, 0, 2), let
   go on tick 10 with the climber secure, and follow on with a `drop`. The climber lands at 13.3 m/s.
3. **A `max_speed` that's left out in C++ is 0, and doesn't mean "go by the flyer's limit".** In the landing
   limit ticket's case 4, with the limit of 3, the release is then done on tick 108 and not 88, after the
   flyer is already down. There's no finding. This bears on the open question in NOTES.md.
4. **The flyer's limit holds up a release on the stage, where no landing would follow.** With 9 m of slack, no
   traction, a velocity of (6, 0, 0) and a limit of 4, `let_go(0, 50, …)` is missed for speed.
5. **A flyer who starts at height 0, moving down at 12 m/s, has no landing** and no finding, with a limit of 4.
   From 1 nm higher it's a hard landing. Should such a start be refused?
6. **A release that only just meets the limit can land hard.** From rest at 0.501 m, with a limit of exactly
   the predicted 3.134687 m/s, the flyer lets go and lands at 3.134692 m/s. It errs toward a warning.
7. **One old way to write an act no longer compiles,** though rule 13 says that an act with no limits is
   written the same way: `counterweight_Flyer flyer{}; act.flyer = flyer;`. `cw::Flyer` still works.

### What was tried
All of it went through C++ callers of the built library, which aren't committed.
- The ticket's seven cases and the README's examples give the numbers that they state.
- 40,000 random acts, with 1 to 5 pulleys, from bungee to steel, and ticks from 1 ms to 0.5 s. The hard
  landings were exactly those over their limits. Releases landed within 0.0004 m/s of their prediction, no
  secure climber landed at over 0.0001 m/s, and no act without a climb or a jump gained over 0.03 J.
- 19,000 acts against substeps of 50 µs, which found the bug. One of the 40,000 also had a pulley's peak 1.2%
  too high, just outside the README's 1% and 5 N.
- 400 drops against a separately written simulator. Paths agreed to 13 mm, and peaks to 0.4% or 14 N.
- 2,000 acts with no limits, whose heights, tensions, events and peaks are bit for bit those of e45bace.
- Deadlines and delays of the largest integer, ticks from 1/48,000 s to 1 s, a rig 5,000 km from the origin,
  seized or all but coincident pulleys, very heavy damping, and cues of no known kind.
- Four threads at once, memory limits from 1 byte to 3 MB, and 30,000 rounds of rehearsals and refusals, with no leak.
- A two-hour act with 1,800 linked cues took 5.5 s, and a minute on 200 pulleys took 2.2 s.

## 2027-01-08, at e5da964
A second review of the same code, which looked where the first didn't. It found two small bugs, and another
way into the one above. None hides a catch or a hard landing. Inputs are written as above, `g` is 9.80665,
and a `let_go` has infinite limits and needs a secure climber, unless it says otherwise.

### Bug 1: rounding decides whether a performer is standing, when the rope bears just their weight
- **Input:** the rope is `fitted_rope_length(act, mass * g)`, with the flyer's mass. The flyer stays at
  (0, 0, 0), and the one cue is `jump(50, 249, {0, 0, 2})`. Run it with a flyer of 54 kg, and of 55 kg.
- **Right answer:** the jump is done on tick 50 both times. The flyer starts at rest on the stage, the rope
  pulls no more than their weight, and nothing moves before the cue. At the least, the two should agree.
- **What it did:** at 54 kg it's done on 50, and the flyer's harness peaks at 828 N. At 55 kg the flyer floats
  at most 1e-15 m up, and it's missed as `not_standing` after 200 ticks, so the jump's catch isn't in the
  loads. Of the 51 whole masses from 40 to 90 kg, 28 miss it. A `let_go(50, 249, …)` with a `max_height`
  of 0, in place of the jump, is likewise done at 54 kg and missed for height at 55 kg.
- **The climber too:** give both the same mass, start the flyer at (0, 0, 0.3) and the climber at (7, 0, 0), fit
  the rope the same way, and cue `drop(0)` and `let_go(50, 249, …)`. The release is done at 55 kg. At 56 kg it's
  missed because the climber, 9e-16 m up, isn't secure. 27 of the 51 masses miss it.
- **How much it matters:** a little. It takes an exact balance, but the flyer's weight is one of the two
  tensions that the header suggests for `fitted_rope_length`. The miss is a finding, so it isn't silent.

### Bug 2: a release on the tick of a jump is judged by the tension from before the jump
- **Input A:** the rope is `fitted_rope_length(act, 400)`. The cues are `jump(0, 0, {0, 0, 4})` and
  `let_go(0, 0, …)` with a `max_tension` of 100.
- **Input B:** the flyer starts at (-10, 0, 0), and the rope is `fitted_rope_length(act, 250)`. The cues are
  `jump(0, 0, {-5, 0, 1})` and `let_go(0, 0, …)` with a `max_tension` of 300.
- **Right answer:** A is done, at 0 N, and B is missed for tension, at 432.5 N. Letting go is judged last, a
  frame comes after its tick's moves, and damping goes by speed. The library gives just those answers if
  the jump is written as the flyer's starting `velocity`.
- **What it did:** the opposite, both times. Frame 0 has the jump's velocity with the old tension, of 400 N
  in A and 250 N in B. So A is missed for tension, and B lets go over its limit with no finding, against
  rule 2. With ticks of 1 µs and no release, B's frame 1 has the 432.5 N. It's the same on a later tick.
- **How much it matters:** little. It takes a jump on a taut rope, and affects only that tick's frame and release.

### The first review's bug doesn't need two climbs at almost the same speed
- **Input:** the flyer starts at (0, -3, 0.5). The climber has 55 kg, starts at (7, 0, 0.5), and has
  `acceleration = 10` and `ladder_limit = 500`. The rope is `fitted_rope_length(act, 55 * g)`. Run 10 ticks, with
  `drop(2)` and `climb(3, 249, 0.5, 0.1)`, and again with ticks of 0.0001 s and every count multiplied by 200.
- **Right answer:** the same ladder peak both times, as above.
- **What it did:** 297 N and no finding, and then 552 N and an overload. The climb begins while the climber
  drifts at under 1 mm/s. Of 56,661 acts with round numbers and cues close together, 13 missed the README's
  1% and 5 N. Eleven had a climb that followed a drop, one was bug 1, and one had a `hold` within 0.1 ms of a landing.

### For the owner to decide
These follow the documents or look deliberate, but could hurt a user.
1. **A climber who can't hold on isn't a finding.** With 20 m of slack, a `strength` of 700 and `hold(0)`, the
   hold is done, and the climber slides all 9 m and lands at 4.4 m/s. Only a landing limit would flag it. Or
   start the flyer at (0, 0, 9), with 4 m of slack and limits high enough for the catch. That drags the
   holding climber 28 cm up the ladder, with no event for it, and every frame calls the climber secure.
2. **The rope can lose all its tension with no `went_slack` or `came_taut`.** Use a `stiffness` of 10,000 and a
   `damping` of 0.5, a climber of 100 kg with a `strength` of 3,000, and `drop(10)` and `hold(90)`. On ticks 96
   to 107 the flyer is in free flight, 4 m up, with no tension, a `slack` of 0 and no event. The rope is still
   stretched, and can't recoil fast enough. Should that count as the slack that SPEC.md asks to detect?
3. **A release that's missed as `already_let_go` still calls its fallback.** Hang the flyer at (0, 0, 2), and cue
   `let_go(10, 100, …)` twice, as for a choice of two mats, with `fallback(drop(0, 249), 1)`. The flyer leaves on
   tick 10, and the fallback drops the climber on 101 with no counterweight, to land at 13.3 m/s.
4. **Time grows as ticks times cues.** Two hours in ticks of 1 ms took 8 s with no cues, and 57 s with 1,800
   linked climbs. README.md's timings don't mention either.

### What was tried
All of it went through C++ callers of the built library, which aren't committed.
- 6,000 random acts, each mirrored, turned, with masses and forces doubled, with an idle pulley on a straight
  span, and ended early. Heights agreed to 1 nm. With the climber's cues given again 7 ticks later, they
  agreed to 24 mm, and the harness, ladder and rope peaks to 1% and 5 N.
- The same acts with ticks a fortieth as long. One missed that bound, with 1,185 N against 1,126 N on the
  ladder, where the paths had drifted 9 mm apart. Then the 56,661 acts above, against ticks of 0.0001 s.
- Equal performers left hanging for ten minutes on pulleys from 0.2 to 0.95 efficient, who didn't creep. A
  two-hour swing, a pulley on the floor, and a climber who passes their own pulley.
- The host's side, where nothing went wrong: flush-to-zero, each rounding mode, floating-point traps, a call
  before `main`, after `fork` and on a 32 KB stack, reports that outlive their thread or their act, 100,000
  reports at once, and an endless act with a memory limit.
- The library in a shared object that's loaded at run time, and in a host of two source files built with
  `-O0`, `-flto`, `-static`, `-ffast-math`, C++23, and the address, undefined-behaviour and thread sanitizers.
