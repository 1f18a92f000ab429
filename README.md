# Toy Truck Reversing Yard

Backs a simulated model truck with up to five trailers into a loading bay. It searches for a route,
has an autopilot drive it with a slow steering servo and coarse hitch sensors, and draws every
wheel's track.

    stet build
    tmp/main yards/dock.yard --svg tmp/dock.svg

```
┌──────────────────────────────────────────────────────────────────────────────┐
│                                                                              │
│                        ⢀ ⡄                                                   │
│                        ⠘⣷⡻⣤⣀                                                 │
│                         ⠈⠻⣟⢿⡷⡀                                               │
│                           ⠹⣿⢿⣽                             ⣀⣠⣤               │
│                           ⢰⣿⣿⡟                        ⣀⣤⣴⣶⣿⣿⣿⣿⣇              │
│                    ⣿⡇    ⢀⣾⣿⣿⠇                        ⢻⣿⣿⣿⣿⣿⣿⣿⣿⡄             │
│                          ⡾⣽⣿⣹                          ⢿⣿⣿⣿⣿⠿⠛⠋⠁             │
│                         ⣸⢳⣿⣿⣿⡆                         ⠘⠛⠉⠁                  │
│                         ⣿⢸⣿⣿⡏⡇                                               │
│                         ⣿⢻⣿⣾⣿⡇                                               │
│                       ⣀⡴⣹⣿⣿⣿⣿⠃                                               │
│      ⡤⠤⠤⠤⢤⡤⠤⠤⠤⣤⠤⠤⢤⠤⠴⠶⣿⡷⣿⠵⣿⣿⣿⣧                                                │
│      ⠓⠒⠒⠒⠚⠓⠒⠒⠒⠛⠒⠒⠚⠚⠛⠛⠛⠛⠒⠛⠋⠻⣿⣿⣷⡀                                              │
│                            ⠈⠿⣯⡻⣄⡀                                            │
│                               ⠻⣮⣿⣷⢤⣄⡀                                        │
│                                ⠈⠻⣿⣿⣿⣿⣦                                       │
│                                  ⠙⢿⣽⣿⡻⣿                                      │
│                                   ⠈⢻⣿⣿⣿                                      │
│                                   ⣶⣶⣿⡿⣿⢰⣶⣶                                   │
│                                   ⣿⣿⡟⣇⣿⢸⣿⣿                                   │
│                                   ⣿⣿⡇⡗⢻⢸⣿⣿                                   │
│                                   ⣿⣿⡇⡇⢸⢸⣿⣿                                   │
│               ⢰⣶⣶⣶⣶⣶⣶⣶⣶⣶⣶⣶⣶⣶⣶⣶⣶⣶⣶⣶⣿⣿⣷⣷⣾⣾⣿⣿⣶⣶⣶⣶⣶⣶⣶⣶⣶⣶⣶⣶⣶⣶⣶⣶⣶⣶⣶⡆               │
│               ⢸⣿⣿⣿⣿⣿⣿⣿⣿⣿⣿⣿⣿⣿⣿⣿⣿⣿⣿⣿⣿⣿⣿⣿⣿⣿⣿⣿⣿⣿⣿⣿⣿⣿⣿⣿⣿⣿⣿⣿⣿⣿⣿⣿⣿⣿⣿⡇               │
│               ⢸⣿⣿⣿⣿⣿⣿⣿⣿⣿⣿⣿⣿⣿⣿⣿⣿⣿⣿⣿⣿⣿⣿⣿⣿⣿⣿⣿⣿⣿⣿⣿⣿⣿⣿⣿⣿⣿⣿⣿⣿⣿⣿⣿⣿⣿⣿⡇               │
└──────────────────────────────────────────────────────────────────────────────┘
Parked: 5.2 mm and 0.8° from the mark, after 37.0 s.
  forward   1231 mm
  backward  1471 mm
Sharpest hitch: 43.2°, of 60.0° allowed.
Poses searched: 18,099, in 7,866 of 65,536 KiB. Routes tried: 3.
```

Each unit's tracks have their own color, and in the SVG those made going forward are faint. There
are more samples in yards/. With no file, the yard is read from standard input.

`--memory 256M` sets the search's budget, which is 64M by default. It covers the bit grid and the
search's nodes, but not the yard itself or the record of a run. Up to three trailers usually take
under a second, and four a few seconds. Five can take a minute, and may need finer hitch sensors.

| Exit code | Meaning |
|-|-|
| 0 | The rig parked. |
| 1 | No plan was found. |
| 2 | The yard or an option is wrong. |
| 3 | The output couldn't be written. |
| 4 | The search ran out of memory. |

Neither 1 nor 4 means that parking is impossible. The tool never says that.

## Describing a yard
Lengths are in millimeters, from the table's lower left corner. Angles are in degrees,
counterclockwise from the x axis. `#` starts a comment. The first five lines are required.

| Line | Meaning | Default |
|-|-|-|
| `size WIDTH DEPTH` | The table, up to 20,000 each way. | |
| `tractor WHEELBASE WIDTH` | The wheelbase is from 40 to 2,000. The width is the whole rig's, from 20 to 500. | |
| `trailers LENGTH...` | Each one's length from hitch to axle, from 40 to 2,000. | |
| `start X Y HEADING [HITCH...]` | The middle of the tractor's rear axle. A hitch angle is a unit's heading less the next one's. | straight |
| `bay X Y HEADING` | Where the last trailer's tail should stop, and which way the parked rig faces. | |
| `box X Y LENGTH WIDTH [HEADING]` | An obstacle, by its center. There can be any number. | |
| `tolerance DISTANCE ANGLE` | How far the last trailer may end from the bay's mark. | `10 3` |
| `servo LOCK SPEED` | The steering's largest angle, and its degrees per second. | `35 40` |
| `hitch LIMIT STEP` | The angle that no hitch may reach, and the sensors' resolution. | `60 2` |
| `flaws TRIM SLIP` | What the autopilot isn't told: the steering's error, and the whole percentage of travel that the tires lose. | `1 3` |

Each trailer hitches on above the axle in front of it. Each unit is a rectangle that overhangs both
ends of its length by a quarter of the width.

## How it works
Backing in is driving out, played backward. So src/search.stet grows one tree of short moves from
the start and another from the bay, and marks each pose that it reaches in a bit grid. Where the
trees nearly meet, src/trial.stet has the autopilot drive that route at 100 ticks a second. If the
run touches anything, folds or misses the bay, the search goes on, and in time starts again on a
finer grid.

## What's proved
- **A run is only accepted if every tick of it passed the check** that each unit is on the table,
  apart from every obstacle and within its hitch limit. The run also has to begin at the start, and
  end stopped and within the bay's tolerance. That's checked on every run, and it's proved that the
  search returns no other as parked. Two rectangles that the check calls apart are proved to share
  no point. Working out each unit's rectangle, and its distance from the bay, is only tested.
- **Reversing never takes a hitch to its limit,** either as it's measured or as it really is, on
  any route, accepted or not.
- **If the search finds its memory full, the verdict is that it ran out of memory,** and the exit
  code is 4 unless the output fails. It never reports that it has run out of moves once its memory
  is full. The messages' wording is only tested.
- **The grid and the nodes fit in the budget,** and growing the trees allocates nothing. The size
  that's counted for a node is only tested.
- Setting a bit of the grid changes no other.
- In a tick, the steering never turns faster than the servo can, or past its lock.

## What's only tested
That plans are found at all, that the autopilot follows them, that the rig rolls as a real one would
and doesn't touch itself, and the reading of yards and the drawings. Accepted runs are also compared
with a separate floating-point model of the rig's outline. Overflow and indexes are checked at run
time.
