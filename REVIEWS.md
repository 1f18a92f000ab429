# Reviews

## 2027-01-09, at 14f5689
One bug, which is minor, and two gaps for the owner to decide.

### What was tried
- All seven samples at 18 speeds from 20 to 500. Each parked, in under 5 s of real time.
- 300 random docks with 1 to 3 trailers, some with slow servos, heavy slip or tolerances of 1 to 5 mm.
  All parked at 20 and at 100, and 290 at 500. Of 40 docks with four trailers, all parked at all three.
- 3,000 yards with numbers at the edges of their ranges, in 1M of memory. None panicked, and no report
  had a rig over its top speed or hitch limit, or ending forward. The slowest took 58 s, to find no plan
  for a huge rig at 20 with a tolerance of 0.
- Straight reverses of 19 m, five trailers, a thousand boxes, and thin posts beside a drawbar.
- Odd numbers for `speed` and `--memory`. Yards with a byte order mark, CRLF, CR, Latin-1, UTF-16 and
  no-break spaces, as the input and as the target of `--svg`.

### Bug: a fast rig with heavy slip stops short, and gets no plan for a straight, empty bay
    size 1600 600
    tractor 100 60
    trailers 180
    start 1000 300 0
    bay 0 300 0
    tolerance 2 3
    flaws 1 15
    speed 500

**Right answer:** parked. The rig is lined up, with nothing in its way. SPEC.md has the autopilot
correct errors as it goes, the ticket lets it slow at the end of a leg, and README.md says that speed
makes little difference, even with heavy slip or a 2 mm tolerance. At 20 and at 100 this yard parks on
the first route, 1.5 and 1.2 mm from the mark.

**What it did:** exit 1, "No plan found", after 800 routes, the last "rejected because the rig stopped
outside the bay's tolerance".

It took both a tolerance of 3 mm or less and a slip of about 10% or more. The owner's semi meets it
at its real speed: yards/semi.yard with `tolerance 1 3` and `flaws 1 10` parks on the first route at
100, and gets no plan at 400. The miss grows with the speed. With `bay 50 300 0`, `flaws 0 20` and no
`tolerance` line, the yard above parks 0.4, 1.0 and 1.7 mm from the mark at 100, 300 and 500.

### For the owner to decide
**1. A fast rig's drawbar can pass through a thin post, and the rig is reported as parked.** SPEC.md
only promises clearance at every tick, and README.md says that nothing is checked between two. But it
gives a plan that can't be driven, with no warning. I'd have it mended.

    size 7000 5000
    tractor 340 185
    trailers 430
    body 0 100 60 185
    body 1 -300 100 185
    coupling 1 150
    start 3000 3000 0 50
    bay 5500 100 90
    box 2847 3038 1 1
    tolerance 15 3
    speed 400

This exits with 0 and "Parked: 0.5 mm and 0.2° from the mark, after 22.3 s". Going by the SVG's tracks,
the post is 2.4 mm to one side of the bar at one point of the first leg, and 0.8 mm to the other side at
the next, 46 mm behind the hitch. At `speed 100`, or with a 2 mm post, the same yard gets no plan, since
"the rig touched something". It was seen in 28 yards, all at 400 or 500, with a post of 1 mm or less that
starts within 30 mm of the bar.

**2. `--svg` replaces a yard that was saved as UTF-16,** as some Windows tools save text. With such a
copy of yards/shuffle.yard in old.yard, `tmp/main yards/dock.yard --svg old.yard` overwrites it without
a word. The tool can't read that file as a yard, so this may be fair, but NOTES.md says that "a file
that can't be read isn't replaced either".

## 2027-01-09, second review, at e1b226c
Two bugs, each an easy yard that gets no plan, and three gaps for the owner to decide. No rig was
wrongly reported as parked. The findings above weren't tried again.

### What was tried
- 1,500 cluttered yards with 1 to 3 trailers, random bodies and couplings, and boxes of no length. The
  851 that parked were rebuilt from the SVG's tracks by a separate checker. None overlapped anything,
  and the report's legs, miss and sharpest hitch matched the drawing. `--check` agreed with every run.
- Every sample with each of 22 other `servo`, `hitch`, `flaws`, `tolerance` and `size` lines, and then
  rigs that turn widely for their length.
- About 500 awkward starts and bays: just off the mark, from one bay to the next, beside or facing a
  wall, folded, with the mark inside a wall, and at headings of ±360.
- Budgets from 0 to 1G. At 64M and up, the process stayed within 2 MB of a budget that it filled. The
  samples that fit in 4M park in the same spot at 64M and 500M. With 20,000 more boxes, dock.yard takes 19 s.
- `--svg` through soft, hard, dangling and looping links, and to a pipe, a folder and standard output.
  A full disk, a yard given twice, and the tool piped into itself.

### Bug 1: a rig that turns widely for its trailer's length gets no plan on an empty table
    size 4000 3000
    tractor 100 60
    trailers 100
    start 600 1000 0
    bay 2000 100 90
    servo 15 40

**Right answer:** parked. Go 833 mm straight, a quarter circle to the left on 10° of steering, and 500 mm
straight. In a separate model the hitch never passes 11°, and the rig ends at `start 2000 2067 90 0.1`.
From there the tool itself backs in, on its first route. It may miss a hard plan, but this is the
plainest one, and neither of README.md's "two limits" applies.

**What it did:** exit 1 in 0.1 s, with "No plan found: the search gave up" and "Routes tried: 0". It's the
same with `--memory 2G`, and at 16 other start headings. It parks with a lock of 16 to 21.

The default servo meets it too, with a long truck and a short trailer: `size 8000 6000`, `tractor 500 185`,
`trailers 100`, `start 1500 2000 0`, `bay 4000 100 90`. The same kind of route works there, on 20° of
steering. Of 40 random starts on an empty 4 m table, these got no plan:

| Wheelbase | Trailer | Lock | No plan |
|-|-|-|-|
| 100 | 100 | 20 | 0 |
| 100 | 100 | 15 | 6 |
| 100 | 100 | 10 | 36 |
| 200 | 40 | 35 | 0 |
| 240 | 40 | 35 | 13 |

### Bug 2: a rig that starts with two hitches bent the same way gets no plan, though it need only pull ahead
Take yards/drawbar.yard, and change its start to:

    start 1500 3000 0 45 40

**Right answer:** parked. The hitches start at least 15° short of their limit, with open table ahead.
Driving 500 mm straight ahead touches nothing, and in a separate model no hitch passes 48.2°, of 60
allowed. That leaves the rig at `start 2000 3000 0 4.4 31.8`, from which the tool parks on its first route.

**What it did:** exit 1 at once, with "No plan found: the search gave up", after 47 poses and no routes.
It's the same with `--memory 1G`, or with `hitch 60 0.1`. Hitches of `40 45` and `45 45` fail too, while
`40 40` parks, and so does the sharper `50 40`.

A plain rig does it as well: `size 4000 3000`, `tractor 100 60`, `trailers 180 160 160`,
`start 1000 1500 0 45 45 0`, `bay 2000 100 90`. Pulling ahead bends no hitch past 45.7°, and after 200 mm
of that the tool parks. It parks from `43 43 0`, and not from `44 44 0`.

### For the owner to decide
**1. A bay that's walled off is met with "try a larger --memory", which only makes the wait longer.**
This yard exits with 4 after 16 s by default, 73 s at 256M, and over five minutes at 1G. NOTES.md allows
it, and the spec rules out calling it impossible. But nothing hints that a gate was left out.

    size 6000 4000
    tractor 100 60
    trailers 180 160
    start 600 1000 0
    bay 4500 100 90
    box 3000 2000 4000 20 90

**2. A mark that puts the rig's side against a wall has no room, whatever the tolerance.** With
`size 3000 2000`, `tractor 100 60`, `trailers 180`, `start 900 1000 0` and `bay 10 30 0`, `--check` says
"Room in the bay: no", even with `tolerance 50 3`. With `bay 10 31 0` it parks, well within the first
mark's tolerance. NOTES.md gives this rule, but README.md doesn't.

**3. `--svg` replaces a yard that has a slip in its first line,** such as `Size` for `size`, or a title
with no `#`. With such a file in old.yard, `tmp/main yards/shuffle.yard --svg old.yard` overwrites it
without a word. That follows NOTES.md's rule, and is of a kind with the UTF-16 gap above.
