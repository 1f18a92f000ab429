# Two trailers, and a slot between two parked vans at a warehouse's dock.
size 3000 2000
tractor 100 60
trailers 180 160
start 600 1000 0
bay 1500 200 90

box 1500 100 1800 200     # the warehouse
box 1390 350 300 70 90    # the vans
box 1610 350 300 70 90
box 2300 1500 300 200 20  # a stack of pallets
box 800 1500 40 40        # a lamp post
