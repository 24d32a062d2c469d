# Turn one governor down too far, so that the grid drives that set like a motor.
start big
start small
wait 60
close big
close small
connect clinic
speed big 51
wait 1
panel

# Acknowledging silences the alarm, but doesn't stop the trip.
ack
wait 3
panel

# Overload what's left, so that both shedding timers count.
demand village 300
connect village
wait 0.3
panel
wait 5
ack

# Drop a heavy load with the governor at its highest, so that the engine overshoots.
speed big 55
wait 5
demand village 100
connect village
wait 10
demand village 175
wait 5
ack
disconnect village
disconnect clinic
wait 0.6
panel

# A hopeless load rings an alarm in the very tick that it stalls the engine.
reset small
start small
wait 20
close small
demand village 10000
demand harbor 10000
demand resort 10000
connect village
connect harbor
connect resort
wait 1
panel
