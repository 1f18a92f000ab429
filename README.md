# Toy Truck Reversing Yard

This tool backs a simulated model truck with up to five trailers into a loading bay. It's for a tabletop
yard where model rigs park themselves. You describe the table, the rig and the bay. The tool searches for
a route, has an autopilot drive it with a slow steering servo and coarse hitch sensors, and draws every
wheel's track.

## Parking a rig
A yard is a text file, with lengths in millimeters and angles in degrees. This is the whole of
yards/dock.yard:

```
# Two trailers, and a slot between two parked vans at a warehouse's dock.
size 3000 2000
tractor 100 60
trailers 180 160
start 600 1000 0
bay 1500 200 90

box 1500 100 1800 200     # the warehouse
box 1390 350 300 70 90    # the vans
box 1610 350 300 70 90
box 2300 1500 300 200 20  # a stack of pallets
box 800 1500 40 40        # a lamp post
```

From the top of the project, build the tool and run it on that yard:

    stet build
    tmp/main yards/dock.yard --svg tmp/dock.svg

It saves a drawing in tmp/dock.svg, and prints a sketch and a report:

```
┌──────────────────────────────────────────────────────────────────────────────┐
│                                                                              │
│                        ⢀ ⡄                                                   │
│                        ⠘⣷⡻⣤⣀                                                 │
│                         ⠈⠻⣟⢿⡷⡀                                               │
│                           ⠹⣿⢿⣽                             ⣀⣠⣤               │
│                           ⢰⣿⣿⡟                        ⣀⣤⣴⣶⣿⣿⣿⣿⣇              │
│                    ⣿⡇    ⢀⣾⣿⣿⠇                        ⢻⣿⣿⣿⣿⣿⣿⣿⣿⡄             │
│                          ⡾⣽⣿⣹                          ⢿⣿⣿⣿⣿⠿⠛⠋⠁             │
│                         ⣸⢳⣿⣿⣿⡆                         ⠘⠛⠉⠁                  │
│                         ⣿⢸⣿⣿⡏⡇                                               │
│                         ⣿⢻⣿⣾⣿⡇                                               │
│                       ⣀⡴⣹⣿⣿⣿⣿⠃                                               │
│      ⡤⠤⠤⠤⢤⡤⠤⠤⠤⣤⠤⠤⢤⠤⠴⠶⣿⡷⣿⠵⣿⣿⣿⣧                                                │
│      ⠓⠒⠒⠒⠚⠓⠒⠒⠒⠛⠒⠒⠚⠚⠛⠛⠛⠛⠒⠛⠋⠻⣿⣿⣷⡀                                              │
│                            ⠈⠿⣯⡻⣄⡀                                            │
│                              ⠈⠻⣮⣿⣷⢤⣄⡀                                        │
│                                ⠈⠻⣿⣿⣿⡿⣦                                       │
│                                  ⠙⢿⣽⣿⡻⣿                                      │
│                                   ⠈⢻⣿⣿⣿                                      │
│                                   ⣶⣶⣿⡿⣿⢰⣶⣶                                   │
│                                   ⣿⣿⡟⣇⣿⢸⣿⣿                                   │
│                                   ⣿⣿⡇⡗⢻⢸⣿⣿                                   │
│                                   ⣿⣿⡇⡇⢸⢸⣿⣿                                   │
│               ⢰⣶⣶⣶⣶⣶⣶⣶⣶⣶⣶⣶⣶⣶⣶⣶⣶⣶⣶⣶⣿⣿⣷⣷⣾⣾⣿⣿⣶⣶⣶⣶⣶⣶⣶⣶⣶⣶⣶⣶⣶⣶⣶⣶⣶⣶⣶⡆               │
│               ⢸⣿⣿⣿⣿⣿⣿⣿⣿⣿⣿⣿⣿⣿⣿⣿⣿⣿⣿⣿⣿⣿⣿⣿⣿⣿⣿⣿⣿⣿⣿⣿⣿⣿⣿⣿⣿⣿⣿⣿⣿⣿⣿⣿⣿⣿⣿⡇               │
│               ⢸⣿⣿⣿⣿⣿⣿⣿⣿⣿⣿⣿⣿⣿⣿⣿⣿⣿⣿⣿⣿⣿⣿⣿⣿⣿⣿⣿⣿⣿⣿⣿⣿⣿⣿⣿⣿⣿⣿⣿⣿⣿⣿⣿⣿⣿⣿⡇               │
└──────────────────────────────────────────────────────────────────────────────┘
Parked: 5.2 mm and 0.8° from the mark, after 37.0 s.
  forward   1231 mm
  backward  1470 mm
Sharpest hitch: 43.2°, of 60.0° allowed.
Poses searched: 18,098, in 7,866 of 65,536 KiB. Routes tried: 3.
```

The report says how near the rig stopped to the bay's mark, how far it drove in each gear, and how far a
hitch bent. Its last line is about the search. The KiB there are what the search set aside, and not what
it filled.

The tractor and each trailer are called units. Each unit's tracks have their own color, and in the SVG
those made going forward are faint. There are more samples in yards/. If you name no file, the yard is
read from standard input.

### Options
`--check` searches nothing. It prints the straight rig's length from nose to tail, where the tail
starts, and whether the rig fits in the bay, so that you can compare them with your table. It exits
with 0 either way, and `--svg` then draws the yard without tracks.

    $ tmp/main yards/semi.yard --check
    Length: 1145 mm
    Tail: 425 2500
    Room in the bay: yes

`--svg FILE` saves the drawing. It only replaces a file that's empty, or that begins with `<svg` or
`<?xml`, blank space and a UTF-8 byte order mark aside. Any other is left alone, and the tool prints an
error and exits with 2.

`--memory 256M` sets the search's budget, which is 64M by default. It covers the bit grid and the
search's nodes, but not the yard itself or the record of a run, which takes about 8 KB for each second
of driving. A search on a large table takes its whole budget at the outset, so don't give it more than
the machine has.

### How long it takes, and how it ends
Up to three trailers usually take under a second, and four a few seconds. Five can take a minute, and
each thousand boxes adds to that: about a second for dock.yard. With the default hitch sensors, four
or more trailers weave by some centimeters as they back, so more of their routes are rejected, and
five may not manage a long reverse at all. Finer sensors, such as `hitch 60 0.5`, steady them.

| Exit code | Meaning |
|-|-|
| 0 | The rig parked, or `--check` read the yard. |
| 1 | No plan was found. |
| 2 | The yard or an option is wrong. |
| 3 | The output couldn't be written. |
| 4 | The search ran out of memory. |

Neither 1 nor 4 means that parking is impossible. The tool never says that, even of a bay that's walled
off. Such a bay can end as out of memory, though no larger `--memory` will find a way in. So before you
give the search more, look at the sketch to see that there's a way through.

## Describing a yard
Lengths are in millimeters, from the table's lower left corner. Angles are in degrees,
counterclockwise from the x axis. `#` starts a comment. The first five lines are required.

| Line | Meaning | Default |
|-|-|-|
| `size WIDTH DEPTH` | The table, up to 20,000 each way. | |
| `tractor WHEELBASE WIDTH` | The wheelbase is from 40 to 2,000. The width is from 20 to 500. It's that of each unit with no `body` line, and sets the margin that plans keep. | |
| `trailers LENGTH...` | Each one's length from hitch to axle, from 40 to 2,000. | |
| `start X Y HEADING [HITCH...]` | The middle of the tractor's rear axle. A hitch angle is a unit's heading less the next one's. | straight |
| `bay X Y HEADING` | Where the middle of the last body's rear end should stop, and which way the parked rig faces. | |
| `box X Y LENGTH WIDTH [HEADING]` | An obstacle, by its center. There can be any number. | |
| `tolerance DISTANCE ANGLE` | How far the last trailer may end from the bay's mark. | `10 3` |
| `speed TOP` | The motor's top speed in millimeters a second, forward and backward. It's a whole number from 20 to 500, and takes half a second to reach. | `100` |
| `servo LOCK SPEED` | The steering's largest angle, and its degrees per second. | `35 40` |
| `hitch LIMIT STEP` | The angle that no hitch may reach, and the sensors' resolution. | `60 2` |
| `flaws TRIM SLIP` | What the autopilot isn't told: the steering's error, and the whole percentage of travel that the tires lose. | `1 3` |
| `body UNIT FRONT REAR WIDTH` | A unit's rectangle. FRONT is its reach ahead of the tractor's front axle or a trailer's hitch, and REAR its reach behind the rear axle, each from 0 to 2,000. A trailer's FRONT may be negative, down to minus its length. WIDTH is from 20 to 500, and sets the wheels' spacing too. | the rig's width, and a quarter of that at each end |
| `coupling UNIT OFFSET` | How far behind the rear axle of the unit in front this trailer hitches on, up to half that unit's length. It's negative for ahead, up to a quarter of the shorter unit's length. | 0 |

Unit 0 is the tractor, whose length is its wheelbase, and 1 is the first trailer. Each may have one
`body` line, and each trailer one `coupling` line. A drawbar trailer is two units, a dolly and the
body that rides on it, as in yards/drawbar.yard.

Where a hitch is outside a body, a bar of no width joins them along that unit's center line. Bars have
to stay on the table and clear of boxes, but may pass under any unit. Two hitched bodies that touch or
overlap when the rig is straight ride over each other. No other bodies may ever touch.

A plan may aim short of the bay's mark, within the tolerance, but it doesn't use the tolerance sideways.
So a mark that puts the rig's side against a wall has no room, however large the tolerance is. Move such
a mark a little away from the wall.

The time that's reported is the run's at the yard's `speed`. The rig cruises at that speed, less the
slip, but slows while its servo is behind and over the last 40 mm of each leg. So if a higher speed
saves little time, the servo is what's holding it back. The semi sample takes 271 s at 25, 72 s at 100
and 23 s at 400. A short, fast rig also slows when it's reversing with a hitch near its limit. Every rig
creeps the last 4 mm into the bay, so a fast one stops as exactly as a slow one.

### How reliably real rigs park
These were measured at random docks between two parked trucks, on tables of about 5.5 by 4 rig
lengths, with the default hardware and memory. The plain rig is the same yard without its `body` and
`coupling` lines.

| Rigs | Yards | Parked | Plain rig parked |
|-|-|-|-|
| 1:14 semis, center-axle and drawbar trailers, B-doubles and A-doubles | 500 | 500 | 500 |
| Random bodies and couplings, 1 to 3 trailers | 300 | 287 | 300 |
| Random bodies and couplings, 4 trailers | 20 | 17 | 20 |
| Random couplings, on drawbars where they're long, 4 or 5 trailers | 40 | 40 | 38 |

A rig may start bent, or turn widely. Of 300 bent starts that could pull ahead with every hitch under 54
degrees, all parked. So did all of 100 starts on an empty 4 m table, for a 100 mm tractor and trailer at
each of 10, 11 and 15 degrees of lock. The wider a rig turns for its length, the more memory it needs.

There are three limits.

- **Hitched bodies that must stay apart need a gap of about a tenth of their width,** so that the hitch
  can bend some 12 degrees. With one trailer, 50 of 50 parked at 15%, 49 at 10%, 23 at 8% and none at
  5%. A larger table helps little, and a plain rig with as stiff a hitch does no better. All 13 misses
  with 1 to 3 trailers had a gap of 11% or less.
- **A coupling shouldn't be ahead of its axle by nearly the length of a later trailer.** When the two are
  equal, no steering can hold that trailer in reverse. With offsets of 62 to 95 mm and later trailers
  of 80 to 160 mm, 17 of 24 parked.
- **The steering has to be able to straighten the trailer in reverse.** With a 500 mm tractor and a 100 mm
  trailer, 100 of 100 parked with 20 degrees of lock. With 10, which can't recover from more than 2
  degrees at the hitch, 1 of 20 did.

Speed makes little difference. Of 280 random docks with 1 to 3 trailers, some with slow servos, heavy
slip or a 2 mm tolerance, all parked at each of 20, 100 and 500. A fast rig has more of its routes
rejected, and a slow one takes longer to simulate: the largest rig takes most of a minute at 20.

## How it works
Backing in is driving out, played backward. So src/search.stet grows one tree of short moves from
the start and another from the bay, and marks each pose that it reaches in a bit grid. Where the
trees nearly meet, src/trial.stet has the autopilot drive that route at 100 ticks a second. If the
run touches anything, folds or misses the bay, the search goes on, and in time starts again on a
finer grid.

## What's proved
These are the main promises. They hold for the yard as the tool has read it, and for calls that return.
Overflow and indexes are checked at run time.

- **A rig that's reported as parked drove there.** Its run begins at rest at the start, and ends stopped
  within the bay's tolerance. No tick is left out: each is the one before, rolled by the motor's travel
  less the yard's slip.
- **It passed the clearance check at every tick,** with each hitch short of its limit. The check is that
  each body and bar is on the table and apart from every obstacle, and that no two bodies touch, unless
  one rides over the other. Two rectangles that it calls apart share no point, and each axle is placed
  behind its coupling.
- **None of its bodies or bars got to the other side of a box between two ticks,** however thin the box
  and at any speed. Every point of the one is on the same side of every point of the other at both ticks,
  along a line that's fixed to the table or to that unit.
- **Reversing never takes a hitch to its limit,** either as it's measured or as it really is. That holds
  on any route, accepted or not, with any coupling and speed that's allowed. The autopilot never reverses
  while a hitch reads within a sensor step and 3 degrees of the limit, or 3.25 if a coupling is off its
  axle. Once it has given up on a route, it stays stopped.
- **Every route is driven on the yard's own hardware, and within its limits.** At no tick does the motor
  run faster than the top speed, forward or backward. The middle of the tractor's rear axle moves no
  further than that allows along x or y, though the rig's corners can go faster in a turn. The steering
  turns toward the autopilot's angle plus the yard's trim, and never faster than the servo can, or past
  its lock.
- **Running out of search memory is always reported as just that.** The verdict is out of memory exactly
  when the search says that its memory is full, or that its grid doesn't fit. A search whose memory is
  full never says that it has run out of moves. The report for that verdict begins "Out of search memory:
  there may still be a way to park". Unless the input or the output fails, a run without `--check` exits
  with 4 for that verdict alone, and with 0 only for a parked rig.
- **The search's grid and nodes fit in the budget,** and growing the trees allocates nothing.
- **The only file that the tool writes is the drawing,** and only after that file has passed the check for
  overwriting.

Some smaller things are proved too.

- A rig that passes the clearance check standing straight on the bay's mark is never told that it doesn't
  fit. `--check` says that there's no room exactly when a normal run would, and it doesn't try to park.
- The first route that's accepted is used. A search tries at most 200 routes, and there are four searches
  before the tool gives up for want of a route.
- The angle that's worked out for "Sharpest hitch" is the largest of the run, to either side.
- Setting a bit of the search's grid changes no other.

## What isn't promised
- **A corner or an edge can still graze a box between two ticks.** The check takes each point to move in a
  straight line for that hundredth of a second, and in a turn it really follows an arc. For the sample
  rigs that's under 0.1 mm, even at `speed 500`. For a 2 m overhang on a 40 mm unit, it can be several
  millimeters. Those figures are estimates.
- The table's edge, and the gaps between units, are only checked at each tick.
- If the drawing's file is saved by something else in the moment between the last check and the write,
  the tool doesn't notice.

## What's only tested
- **That a plan is found,** that it ends by backing in, and that room is found short of the mark are only
  tested. So is that the autopilot follows the plan, and gives it up near a hitch's limit.
- **That the rig rolls as a real one would** is only tested. So is measuring its distance from the bay, and
  that the rectangles in the clearance check cover the real bodies and bars, rounding included. So are
  reaching the top speed in half a second, and cruising at it.
- **Input and output** are only tested. That means reading yards and options, printing the report, the
  other messages' wording, the report's other numbers, the two measurements from `--check`, both drawings,
  and which files `--svg` will replace.
- **The size that's counted for a node** is only tested, and so is that each search is freed before the next.

A tool that never parked would meet every claim above. So the tests fail unless the sample yards and most
of 120 random ones park, half of them with true bodies and couplings, and most of 72 more at the lowest
and highest speeds. So must nearly all of 60 that start bent, and of 70 on empty tables with rigs that
turn widely. Each sample's report and drawings also have to match a saved checksum, both with `speed 100`
and with no `speed` line.

src/model.tests is a separate model of a yard, in floats. The clearance check is compared with it for rigs
of any size. So is every tick of the runs in random yards, which have up to five trailers, bodies,
couplings, slanted boxes and varied hardware and speeds, and so are the tracks in both drawings. Near a
box, so is the way from each tick to the next.

To check it all, run `stet prove --thorough`, and then `stet test --thorough --scripts`.
