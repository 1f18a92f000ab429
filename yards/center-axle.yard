# A truck with a center-axle trailer. Their corners meet at about 30 degrees, and it starts at 28.
size 8000 6000
tractor 340 185
trailers 430
body 0 100 170 185
body 1 -90 260 185
coupling 1 120
start 1500 3500 0 28
bay 4000 100 90
tolerance 15 3
