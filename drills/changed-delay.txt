# The evening drill again, with the overload-shedding delay changed partway through.
start big
wait 60
close big
speed big 51
demand resort 20
connect resort
wait 10
connect harbor
wait 10
connect village
wait 10
connect clinic
wait 10
panel

# The evening load creeps up, and the reserve runs low.
demand village 80
wait 10
ack

# Then it passes the overload limit, while the frequency still looks healthy.
# The instructor shortens the delay, and the 2.5 s so far still count.
demand village 104
wait 2.5
delay 3
panel

# Nobody starts the small set, so the resort is shed, and the clinic stays lit.
wait 10
panel

# Once it's acknowledged, the overload alarm goes quiet. The reserve is still low.
ack
wait 1
panel

# A longer delay counts from where it is, and can't be cut to what has already passed.
delay 8
demand village 134
wait 2
delay 2
delay 86400.01
panel

# With the timer off, the panel leaves out its count, and the generator trips.
delay 0
panel
wait 10

# Back at the delay that the station was built with, the panel has no line for it.
delay 4
panel
