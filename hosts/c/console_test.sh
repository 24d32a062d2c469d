# All of the console's checks. test/hosts.sh builds dist/console, and then runs this.
set -eu

# ---- Whole printouts ----

# Gives the console the commands on standard input, and expects it to print just what's in file $1.
expect_printout() {
  dist/console > dist/printed
  diff "$1" dist/printed
}

# Prints the evening drill up to the moment that the big set is overloaded, at 110 s.
evening_overload() { sed '/^demand village 104$/q' drills/evening.txt; }

for drill in drills/*.txt; do
  expect_printout "${drill%.txt}.expected" < "$drill"
done

{ evening_overload; cat; } << 'END' | expect_printout hosts/c/printouts/changed-delay.expected
# The instructor shortens the delay, and the 2.5 s so far still count.
wait 2.5
delay 3
panel
wait 10
panel
ack
wait 1
panel

# A longer delay counts from where it is, and can't be cut to what has already passed.
delay 8
demand village 134
wait 2
delay 2
delay 86400.01
panel

# With the timer off, the panel leaves out its count, and the generator trips.
delay 0
panel
wait 10

# Back at the delay that the station was built with, the panel has no line for it.
delay 4
panel
END

{ evening_overload; cat; } << 'END' | expect_printout hosts/c/printouts/refused-delay.expected
# README.md's advice for a delay that's refused: set one tick more than the count, and step once.
wait 3
delay 2
delay 3.01
wait 0.01
delay 2
panel
END

{ echo 'start small'; evening_overload; cat; } << 'END' | expect_printout hosts/c/printouts/sync-blackout.expected
# Nothing is shed, and the big set trips while the trainee waits for the phase to come around.
delay 0
speed small 48.85
wait 5
sync small
panel

# The grid is already dead when this one is given, so it closes.
sync small
panel
END

{ echo 'start small'; evening_overload; cat; } << 'END' | expect_printout hosts/c/printouts/sync-shed.expected
# The resort is shed while the trainee waits for the phase, and the grid runs away from the small set.
speed small 48.85
wait 3
sync small
panel
END

expect_printout hosts/c/printouts/sync-timeout.expected << 'END'
# The two sets turn at the same speed, half a turn apart, so `sync` gives up after 30 s.
start big
wait 0.01
start small
wait 60
close big
sync small
panel
END

expect_printout hosts/c/printouts/refusals.expected << 'END'
start big
sync big
close tiny
connect airport
wait 10
close big
stop big
END

# A delay that's too short to be a tick is refused, and the evening drill goes on as it would have.
awk '1; $0 == "wait 2.5" { print "delay 0.004" }' drills/evening.txt > dist/commands
awk '1; /ALARM big: overload/ { print "Can\047t delay 0.004: the number is out of range." }' \
  drills/evening.expected > dist/wanted
grep -q 'delay 0.004' dist/wanted
expect_printout dist/wanted < dist/commands

# ---- `sync`, and the order of what's printed ----

# Prints a drill in which the big set has been overloaded for $2 seconds, with a shedding delay of
# $1, when `sync` is given for the small one at $3 Hz. There's a panel on either side of the `sync`.
overloaded_sync() {
  printf '%s\n' 'start big' 'start small' "speed small $3" 'wait 60' 'close big' 'speed big 51' \
    'demand village 80' 'connect village' 'wait 20' 'connect clinic' 'wait 10' 'demand resort 20' \
    'connect resort' 'wait 20' 'ack' "delay $1" 'demand village 149' "wait $2" panel 'sync small' panel
}

for delay in 0 4 7; do
  for wait in 0.5 1 2 3 5 6.5 8 9 9.99 10 11; do
    for speed in 48.7 48.8 48.85 48.87 48.88 48.89 48.9 48.95 49.05; do
      echo "DRILL $delay $wait $speed"
      overloaded_sync $delay $wait $speed | dist/console
    done
  done
done > dist/syncs

# A `sync` on a live grid joins that grid or nothing, and stops in the tick that it goes dark.
awk '
  function check(is_ok, rule) { if (!is_ok) { print drill ": " rule; failures++ } }
  /^DRILL/ { drill = $0; panels = 0; dark_at = ""; said_dead = 0 }
  /^ *[0-9.]+ s  ([0-9]|the grid)/ { now = $1; if (++panels == 1) was_dead = /dead/ }
  panels == 1 && /BLACKOUT/ { dark_at = $1; blackouts++ }
  $0 == "Can\047t sync small: the grid went dead." { said_dead = 1 }
  panels == 2 && $1 == "small" {
    check(said_dead == (dark_at != ""), "it says that the grid went dead just if it did")
    if (dark_at != "") check($2 == "running" && now == dark_at, "it stops at once with the breaker open")
    if (was_dead) { check($2 == "online", "it closes onto a grid that was already dead"); dead_starts++ }
  }
  END { exit failures || !blackouts || !dead_starts }
' dist/syncs

# Time never runs backward down the page. A refusal has no time of its own, but it ends its command,
# so the panel that these drills ask for next has to come straight after it.
awk '
  function check(is_ok, rule) { if (!is_ok) { print drill ": " rule ": " $0; failures++ } }
  /^DRILL/ { drill = $0; latest = 0 }
  { is_news = /^ *[0-9.]+ s  [A-Z]/ }
  /^ *[0-9.]+ s  / { check($1 + 0 >= latest, "printed after something later"); latest = $1 + 0 }
  follows_refusal { check(!is_news, "printed after the refusal that it came before") }
  { follows_refusal = /^Can\047t/; explained += follows_refusal && follows_news; follows_news = is_news }
  END { exit failures || !explained }
' dist/syncs

# ---- `delay` ----

# Gives each of the delays after $1 in place of one of 7 s, and expects the panel to end by showing
# $1. "refused" keeps the 7 s, and "built" is the station's own delay, which has no line.
expect_delays() {
  outcome=$1
  shift
  for delay in "$@"; do
    {
      [ "$outcome" != refused ] || echo "Can't delay $delay: the number is out of range."
      echo panel | dist/console
      case $outcome in
        built) ;;
        refused) echo '  delay    shedding: overload, 7.00 s' ;;
        *) echo "  delay    shedding: overload, $outcome" ;;
      esac
    } > dist/wanted
    printf '%s\n' 'delay 7' "delay $delay" panel | dist/console | diff dist/wanted - ||
      { echo "That was for: delay $delay"; exit 1; }
  done
}

# Only a zero switches shedding off, however it's spelled, and no delay takes effect unseen.
expect_delays refused 0.0049999 0.004 0.001 1e-9 1e-320 1e-400 0x1p-2000 86400.005 1000000
expect_delays off 0 0.000 -0 0e5 0x0
expect_delays '0.01 s' 0.005 0.01 0.014
expect_delays '3.99 s' 3.99
expect_delays built 3.996 4 4.004
expect_delays '4.01 s' 4.01
expect_delays '86400.00 s' 86400

# ---- Exit codes ----

for line in 'dance' 'speed big fast' 'speed big nan' 'wait -1' 'start big small' 'ack big' \
  'delay' 'delay -1' 'delay soon'; do
  status=0
  echo "$line" | dist/console 2> /dev/null || status=$?
  [ "$status" = 2 ]
done

# A drill that can't be read, or whose output can't be written, mustn't pass for one that ran.
status=0
dist/console < drills 2> /dev/null || status=$?
[ "$status" = 1 ]

status=0
dist/console < drills/morning.txt >&- 2> /dev/null || status=$?
[ "$status" = 1 ]
