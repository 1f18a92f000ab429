# Notes

## Open questions
- **How does the autopilot know where it is?** SPEC.md names only hitch sensors, and those can't
  place a truck on a table. It gets the tractor's position and heading from an overhead camera, to
  the nearest millimeter and quarter degree. It learns about the trailers from the hitch sensors alone.
- **What makes a plan accepted?** Here, the autopilot has to drive it on the simulated hardware, and
  every tick of that run has to pass. The run that's drawn is that run.
- **Where does a trailer hitch on?** Above the axle of the unit in front, as on a B-train.

## Rules that must always hold
1. In an accepted plan, no trailer touches an obstacle or the table's edge at any tick, and nor does the tractor.
2. The autopilot stops reversing before a measured hitch angle reaches its limit.
3. Running out of search memory is never reported as proof that parking is impossible.
4. The search never holds more memory than its budget.
5. A rig that's reported as parked drove there from the start, and is standing in the bay.
6. The steering never turns faster than its servo can, or past its lock.
