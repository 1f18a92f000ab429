# Notes

## Rules that must always hold
1. At every tick of an accepted plan, every true body and bar is clear of obstacles and the table's edge,
   and units that must stay apart do. Between two ticks, no body or bar passes through a box, however
   thin, at any speed.
2. With any coupling and speed allowed, the autopilot stops reversing before a hitch reaches its limit,
   measured or real.
3. Running out of search memory is never reported as proof that parking is impossible.
4. The search's grid and nodes never hold more memory than its budget.
5. A rig that's reported as parked drove there from the start, and is standing in the bay.
6. The steering never turns faster than its servo can, or past its lock.
7. The rig never goes faster than its top speed, in either direction.
8. `--svg` never replaces a file that's neither empty nor a drawing. A file of only blank space or a
   byte order mark isn't empty.

## Other rules
### Reading a yard
- It's bad input to give a number that's out of range, a unit that the rig doesn't have, or a second
  line for the same thing. So is a rig that starts touching something, or at a hitch's limit.
- A unit or a top speed that isn't a whole number is bad input, but a slip is rounded to one.

### Touching
- Touching counts as a collision, and so can a gap that's within the rounding: some hundredths of a
  millimeter for the sample rigs, and up to a millimeter for the largest rig and box.
- From one tick to the next, a box and a body or bar have to keep a gap along the same edge, of either
  one. So a run is also rejected if two corners pass within about a tick's travel of each other.

### Plans
- A rig that starts within the bay's tolerance is parked, and doesn't move. `--check` says that it has room.
- Every other plan ends by backing in for at least one move, and the shortest move is about a quarter of
  a unit's length. So a bay with less room than that ahead of the parked rig gets no plan.
- A plan aims to leave the whole rig straight, on the bay's mark or short of it within the tolerance, and
  there's no plan if the rig doesn't fit that way. If the tail would end against a wall, it aims short by
  half the tolerance that's left, and by at most a quarter of the `tractor` line's width.
- The search keeps a margin from obstacles, from 25% of that width on its first grid to 4% on its last.
  It only goes closer while it's leaving a start or a bay that's closer.
- A plan bends no hitch past 80% of the angle at which the autopilot stops reversing, unless it's already
  bent further and gets no worse. But a rig may pull straight ahead from its start right up to the limit.
- The plan that's used needn't be the shortest. The same input gives the same run.

### Driving
- The autopilot gets the tractor's position and heading from an overhead camera, to the nearest
  millimeter and quarter degree. It learns about the trailers from the hitch sensors alone. Each reads
  the middle of its step, and straight ahead is on the line between two steps.
- The rig stops without coasting, and waits when its servo is 10 degrees behind. Its creep into the bay
  is at no more than 10 mm a second.
- It never reverses so fast that a hitch could reach the limit in one tick. That only slows a rig whose
  top speed, in mm a second, is over 2.5 times its shortest unit.

### Output
- The report and both drawings show the very run that was accepted, with the true bodies and tracks.
  Only the SVG shows bars. The sketch has color only on a terminal, and not if NO_COLOR is set.
- A leg's length in the report is added up tick by tick in whole micrometers, so it comes out short by
  about 0.05% at the default speed, and 0.25% at the lowest. `--check` rounds half a millimeter up.
- `--svg` is written even if there's no plan. Its file is looked at before the yard is read, and again
  before anything is printed. One that can't be read isn't replaced. /dev/stdout, /dev/fd/1 and
  /dev/stderr count as devices, and are added to even if they lead to a file.
