# One trailer in a cramped yard, facing the wrong way. It takes a few changes of gear.
size 1100 900
tractor 100 60
trailers 180
start 600 450 180
bay 0 450 0

box 120 370 240 40
box 120 530 240 40
