# Notes

## Open questions
- **How does the autopilot know where it is?** SPEC.md names only hitch sensors, and those can't
  place a truck on a table. It gets the tractor's position and heading from an overhead camera, to
  the nearest millimeter and quarter degree. It learns about the trailers from the hitch sensors alone.
- **What makes a plan accepted?** Here, the autopilot has to drive it on the simulated hardware, and
  every tick of that run has to pass. The run that's drawn is that run.
- **May the tool ever say that parking is impossible?** Here it doesn't, even of a bay that's walled
  off, since a search on a grid can miss a route. It says that it found no plan, or ran out of memory.
- **Where does a trailer hitch on?** Above the axle of the unit in front, as on a B-train.
- **How many trailers should the default sensors handle?** With 2 degree steps, four trailers weave by
  some centimeters, and five don't manage 15 m of straight reverse. Both park with 0.5 degree steps.
  The default could be finer, but SPEC.md asks for coarse sensors.
- **Should a plan use the bay's tolerance sideways?** Here it doesn't, so a bay whose mark puts the
  rig's side against a wall gets no plan. The alternative is to aim beside the mark.
- **How short should the shortest move be?** Here it's about a quarter of a unit's length, and a plan
  ends with at least one. So a bay with less room than that ahead of the parked rig gets no plan.
- **Does the memory budget cover the record of a run?** Here it doesn't. That takes about 8 KB for each
  second of driving, while a route is being tried.

## Rules that must always hold
1. In an accepted plan, no trailer touches an obstacle or the table's edge at any tick, and nor does the tractor.
2. The autopilot stops reversing before a measured hitch angle reaches its limit.
3. Running out of search memory is never reported as proof that parking is impossible.
4. The search's grid and nodes never hold more memory than its budget.
5. A rig that's reported as parked drove there from the start, and is standing in the bay.
6. The steering never turns faster than its servo can, or past its lock.

## Other rules
- Touching counts as a collision, and so can a gap that's within the rounding: about 0.02 mm for the
  sample rigs, and up to a millimeter for the largest rig and box.
- A rig that starts touching something, or at a hitch's limit, is bad input.
- Units that aren't hitched to each other mustn't touch.
- Every plan ends by backing in, and aims to leave the whole rig straight, on the bay's mark or short
  of it within the tolerance. If the rig doesn't fit that way, no plan is found.
- If the tail would end against a wall, the plan aims short by half the tolerance that's left, and by
  at most a quarter of the rig's width.
- A rig that starts within the bay's tolerance is parked, and doesn't move.
- The autopilot stops reversing once a hitch reads within one sensor step and 3 degrees of the limit. That route is then rejected.
- The rig goes at up to 100 mm a second, stops without coasting, and waits when its servo is 10 degrees behind.
- A slip that isn't a whole percentage is rounded to one.
- A hitch sensor reads the middle of its step, and straight ahead is on the line between two steps.
- The first plan that's accepted is used, and it needn't be the shortest. The same input gives the same run.
- The search keeps a margin from obstacles, from 25% of the rig's width on its first grid to 4% on its
  last. It only goes closer while it's leaving a start or a bay that's closer.
- The search tries at most 200 routes on each of its four grids.
- `--svg` is written even if there's no plan, and never replaces a yard, which is any file whose first
  word, comments aside, is one of a yard's keywords. A file that can't be read isn't replaced either.
- The sketch has color only on a terminal, and not if NO_COLOR is set.
