# Notes

## Open questions
- Does a file that holds only blank space or a byte order mark count as empty for `--svg`? It's taken
  not to, so it's left alone.

## Rules that must always hold
1. At every tick of an accepted plan, every true body and bar is clear of obstacles and the table's edge,
   and units that must stay apart do. Between two ticks, no body or bar passes through a box, however
   thin, at any speed.
2. With any coupling and speed allowed, the autopilot stops reversing before a hitch reaches its limit,
   measured or real.
3. Running out of search memory is never reported as proof that parking is impossible.
4. The search's grid and nodes never hold more memory than its budget.
5. A rig that's reported as parked drove there from the start, and is standing in the bay.
6. The steering never turns faster than its servo can, or past its lock.
7. The rig never goes faster than its top speed, in either direction.
8. A yard with no `speed` line gives exactly the same output and drawing as with `speed 100`.
9. `--svg` never replaces a file that's neither empty nor a drawing.

## Other rules
- The autopilot gets the tractor's position and heading from an overhead camera, to the nearest
  millimeter and quarter degree. It learns about the trailers from the hitch sensors alone.
- A plan is accepted once the autopilot has driven it on the simulated hardware, and every tick of that
  run has passed. The run that's drawn is that run.
- The tool never says that parking is impossible, even of a bay that's walled off. It says that it found
  no plan, or ran out of memory.
- A trailer hitches on above the axle of the unit in front, unless a `coupling` line moves its hitch.
- The default hitch sensors have 2 degree steps, even though four trailers weave on them, and five don't
  manage 15 m of straight reverse.
- A plan doesn't use the bay's tolerance sideways, so a mark that puts the rig's side against a wall
  gets no plan.
- The shortest move is about a quarter of a unit's length, and a plan ends with at least one. So a bay
  with less room than that ahead of the parked rig gets no plan.
- The memory budget doesn't cover the record of a run, which takes about 8 KB for each second of driving.
- A `body` line gives a unit's rectangle and its wheels' spacing. The bay's mark is for the middle of the
  last body's rear end. Where a rule here speaks of the rig's width, it's the `tractor` line's.
- The sketch shows the true bodies and tracks, and only the SVG shows bars.
- Where a hitch is outside a unit's body, a bar of no width joins them along that unit's center line. It
  has to stay on the table and clear of boxes, but may pass under any unit.
- Two hitched units whose bodies are apart when the rig is straight must stay apart. If they touch or
  overlap when it's straight, one rides over the other. Other pairs never touch.
- A `body` or `coupling` line with a number out of range, a unit that the rig doesn't have, or a unit
  that already has such a line, is bad input. So is `coupling 0`.
- `--check` searches nothing. It says that there's no room in the bay just when a normal run would, so
  it says that there is room for a rig that starts parked. Half a millimeter is rounded up.
- Touching counts as a collision, and so can a gap that's within the rounding: some hundredths of a
  millimeter for the sample rigs, and up to a millimeter for the largest rig and box.
- From one tick to the next, a box and a body or bar have to keep a gap along the same edge, of either
  one. So a run is also rejected if two corners pass within about a tick's travel of each other.
- A rig that starts touching something, or at a hitch's limit, is bad input.
- Every plan ends by backing in, and aims to leave the whole rig straight, on the bay's mark or short
  of it within the tolerance. If the rig doesn't fit that way, no plan is found.
- If the tail would end against a wall, the plan aims short by half the tolerance that's left, and by
  at most a quarter of the rig's width.
- A rig that starts within the bay's tolerance is parked, and doesn't move.
- The autopilot stops reversing once a hitch reads within one sensor step and 3 degrees of the limit.
  That's 3.25 degrees if any coupling is off its axle, since a hitch can then swing faster. The route
  is then rejected. Short of that, it never reverses so fast that a hitch could reach the limit in one
  tick. That only slows a rig whose top speed, in mm a second, is over 2.5 times its shortest unit.
- The motor takes half a second to reach its top speed, whatever that is, and the tires' slip comes off
  it. The clock's 100 ticks a second and the servo's speed don't depend on it.
- The rig cruises at its top speed where it can, and stops without coasting. It slows for its servo and
  at the end of a leg, and waits when its servo is 10 degrees behind. It takes the last 4 mm into the
  bay at no more than 10 mm a second.
- A leg's length in the report is added up tick by tick in whole micrometers, so it comes out short by
  about 0.05% at the default speed, and 0.25% at the lowest.
- A `speed` that's out of range or isn't whole is bad input, and so is a second `speed` line.
- A slip that isn't a whole percentage is rounded to one.
- A hitch sensor reads the middle of its step, and straight ahead is on the line between two steps.
- The first plan that's accepted is used, and it needn't be the shortest. The same input gives the same run.
- The search keeps a margin from obstacles, from 25% of the rig's width on its first grid to 4% on its
  last. It only goes closer while it's leaving a start or a bay that's closer.
- A plan bends no hitch past 80% of the angle at which the autopilot stops reversing, unless it's already
  bent further and gets no worse. But a rig may pull straight ahead from its start right up to the limit.
- A rig that turns widely for its length gets a grid with more headings, and so needs more memory.
- The search tries at most 200 routes on each of its four grids.
- `--svg` is written even if there's no plan. Its file is looked at before the yard is read, and again
  before anything is printed. One that can't be read isn't replaced. /dev/stdout, /dev/fd/1 and
  /dev/stderr count as devices, and are added to even if they lead to a file.
- The sketch has color only on a terminal, and not if NO_COLOR is set.
