# Four trailers, backed round a shed and into an alley.
size 4000 2800
tractor 100 60
trailers 170 160 160 160
start 1000 2300 0
bay 100 400 0

box 450 280 900 60   # the alley's walls
box 450 520 900 60
box 1300 1400 900 600   # the shed
box 3400 500 300 300 45
