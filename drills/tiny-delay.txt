# The evening drill again, with a delay that's too short to be a tick.
start big
wait 60
close big
speed big 51
demand resort 20
connect resort
wait 10
connect harbor
wait 10
connect village
wait 10
connect clinic
wait 10
panel

# The evening load creeps up, and the reserve runs low.
demand village 80
wait 10
ack

# Then it passes the overload limit, while the frequency still looks healthy.
demand village 104
wait 2.5
delay 0.004
panel

# Nobody starts the small set, so the resort is shed, and the clinic stays lit.
wait 10
panel

# Once it's acknowledged, the overload alarm goes quiet. The reserve is still low.
ack
wait 1
panel
