# The evening drill again, with the small set running but not yet on the grid.
start big
start small
wait 60
close big
speed big 51
demand resort 20
connect resort
wait 10
connect harbor
wait 10
connect village
wait 10
connect clinic
wait 10
panel

# The evening load creeps up, and the reserve runs low.
demand village 80
wait 10
ack

# The resort is shed while the trainee waits for the phase, and the grid runs away from the small set.
demand village 104
speed small 48.85
wait 3
sync small
panel
