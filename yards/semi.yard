# A 1:14 semi, with its fifth wheel ahead of the axle and a long tail, backs in between two others.
size 6000 4000
tractor 270 185
trailers 560
body 0 100 70 185
body 1 110 250 190
coupling 1 -35
start 1200 2500 0
bay 3000 0 90
box 2730 460 920 190 90
box 3270 460 920 190 90
tolerance 15 3
