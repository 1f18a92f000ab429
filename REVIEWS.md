# Reviews

## 2027-01-09, at 14f5689
One bug, which is minor, and two gaps for the owner to decide.

### What was tried
- All seven samples at 18 speeds from 20 to 500. Each parked, in under 5 s of real time.
- 300 random docks with 1 to 3 trailers, some with slow servos, heavy slip or tolerances of 1 to 5 mm.
  All parked at 20 and at 100, and 290 at 500. Of 40 docks with four trailers, all parked at all three.
- 3,000 yards with numbers at the edges of their ranges, in 1M of memory. None panicked, and no report
  had a rig over its top speed or hitch limit, or ending forward. The slowest took 58 s, to find no plan
  for a huge rig at 20 with a tolerance of 0.
- Straight reverses of 19 m, five trailers, a thousand boxes, and thin posts beside a drawbar.
- Odd numbers for `speed` and `--memory`. Yards with a byte order mark, CRLF, CR, Latin-1, UTF-16 and
  no-break spaces, as the input and as the target of `--svg`.

### Bug: a fast rig with heavy slip stops short, and gets no plan for a straight, empty bay
    size 1600 600
    tractor 100 60
    trailers 180
    start 1000 300 0
    bay 0 300 0
    tolerance 2 3
    flaws 1 15
    speed 500

**Right answer:** parked. The rig is lined up, with nothing in its way. SPEC.md has the autopilot
correct errors as it goes, the ticket lets it slow at the end of a leg, and README.md says that speed
makes little difference, even with heavy slip or a 2 mm tolerance. At 20 and at 100 this yard parks on
the first route, 1.5 and 1.2 mm from the mark.

**What it did:** exit 1, "No plan found", after 800 routes, the last "rejected because the rig stopped
outside the bay's tolerance".

It took both a tolerance of 3 mm or less and a slip of about 10% or more. The owner's semi meets it
at its real speed: yards/semi.yard with `tolerance 1 3` and `flaws 1 10` parks on the first route at
100, and gets no plan at 400. The miss grows with the speed. With `bay 50 300 0`, `flaws 0 20` and no
`tolerance` line, the yard above parks 0.4, 1.0 and 1.7 mm from the mark at 100, 300 and 500.

### For the owner to decide
**1. A fast rig's drawbar can pass through a thin post, and the rig is reported as parked.** SPEC.md
only promises clearance at every tick, and README.md says that nothing is checked between two. But it
gives a plan that can't be driven, with no warning. I'd have it mended.

    size 7000 5000
    tractor 340 185
    trailers 430
    body 0 100 60 185
    body 1 -300 100 185
    coupling 1 150
    start 3000 3000 0 50
    bay 5500 100 90
    box 2847 3038 1 1
    tolerance 15 3
    speed 400

This exits with 0 and "Parked: 0.5 mm and 0.2° from the mark, after 22.3 s". Going by the SVG's tracks,
the post is 2.4 mm to one side of the bar at one point of the first leg, and 0.8 mm to the other side at
the next, 46 mm behind the hitch. At `speed 100`, or with a 2 mm post, the same yard gets no plan, since
"the rig touched something". It was seen in 28 yards, all at 400 or 500, with a post of 1 mm or less that
starts within 30 mm of the bar.

**2. `--svg` replaces a yard that was saved as UTF-16,** as some Windows tools save text. With such a
copy of yards/shuffle.yard in old.yard, `tmp/main yards/dock.yard --svg old.yard` overwrites it without
a word. The tool can't read that file as a yard, so this may be fair, but NOTES.md says that "a file
that can't be read isn't replaced either".
