# Three trailers have to pass through a gate, turn around, and back into a slanted bay.
size 4000 2400
tractor 100 60
trailers 180 160 160
start 700 400 0
bay 3600 300 120
servo 35 20
flaws -2 5

box 1500 500 1000 40 90   # the fence, with a gate in it
box 1500 1850 1100 40 90
box 3587 522 400 40 120   # the bay's walls
box 3413 422 400 40 120
