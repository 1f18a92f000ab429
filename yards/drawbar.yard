# A truck with a drawbar trailer, which is a dolly on a long bar and a body that rides on it.
size 7000 5000
tractor 340 185
trailers 210 370
body 0 100 130 185
body 1 -160 50 175
body 2 90 100 185
coupling 1 150
start 1500 3000 0 20 -30
bay 3500 100 90
box 3200 400 800 185 90
box 3800 400 800 185 90
tolerance 15 3
