# Start the big set, let it warm up, and bring the island back one place at a time.
start big
wait 60
close big
speed big 51
connect clinic
connect village
wait 10
connect resort
wait 10

# The small set is refused until it matches the grid in both speed and phase.
start small
wait 60
close small
speed small 49.7
wait 5
panel
close small
sync small

# Share the load, and add the harbor's ice plant.
speed small 51.1
speed big 51.1
wait 5
connect harbor
wait 15
panel

# The resort's guests go out for the day, and then the big set fails.
# Shedding keeps the clinic and the village lit.
demand resort 20
wait 5
trip big
wait 15
panel
