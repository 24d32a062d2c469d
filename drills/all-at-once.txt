# What not to do: close a cold engine onto the whole island, with every refrigerator waiting.
connect clinic
connect village
connect harbor
connect resort
start small
wait 10
close small
wait 10
panel

# Then overload it, with the governor so high that the frequency gives no warning.
wait 60
speed small 52
connect village
wait 10
connect clinic
wait 10
demand village 95
wait 15

# Shedding saved the generator, so undo that each time, until the generator's own relay trips.
connect village
wait 4
connect village
wait 4
connect village
wait 4
start small
