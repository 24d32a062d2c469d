# atoll
This library models an island's diesel power station, so that new operators can practice without touching the real one. A training console written in C gives it generators, neighborhoods and the operator's commands. It returns meter readings, alarms, fuel use and an ordered account of every trip.

## Run a drill
Build the library and the sample console, and give it a drill:

    stet build --lib c atoll.stet -o dist/c
    cc -O2 -iquote dist/c hosts/c/console.c dist/c/atoll_rt.c dist/c/libatoll.a -pthread -o dist/console
    dist/console < drills/morning.txt

Near the end of that drill, the big generator fails, and shedding saves the clinic and the village:

     175.93 s  TRIP big: emergency stop, at 50.14 Hz and 95.6 kW
     175.94 s  ALARM station: low reserve
     176.49 s  SHED resort: low frequency, at 46.77 Hz and 30.0 kW
     176.69 s  SHED harbor: low frequency, at 46.81 Hz and 45.0 kW

Every drill in drills/ is a lesson for a trainee, and its printout is beside it.

- morning.txt brings the island up, synchronizes a second generator, and then loses the first.
- evening.txt lets the load creep up until the alarms ring and a neighborhood is shed.
- all-at-once.txt closes a cold engine onto every waiting refrigerator.
- wrong-switches.txt trips generators for reverse power, overspeed and a stall.

You can also type commands to `dist/console`. If you type `help`, it lists them.

## Call it from C
Save this as example.c:

```c
#include <stdio.h>
#include "atoll.h"

static void run_seconds(atoll_Station *station, int seconds) {
  for (int tick = 0; tick < seconds * atoll_ticks_per_second; tick++) atoll_Station_step(station);
}

int main(void) {
  atoll_Settings settings = atoll_Settings_typical(50 * atoll_hertz);
  atoll_EngineSpec engine = atoll_EngineSpec_typical(100000);
  atoll_NeighborhoodSpec village = {.base_watts = 40000, .fridge_watts = 5000, .shed_rank = 1, .is_essential = false};
  atoll_StationOrBadSetup made = atoll_Station_new(
    &settings, (atoll_EngineSpecSlice){&engine, 1}, (atoll_NeighborhoodSpecSlice){&village, 1});
  if (made.kind != atoll_StationOrBadSetup_ok) return 1;

  atoll_Station *station = &made.ok;
  if (atoll_Station_start(station, 0).kind != atoll_NothingOrRefusal_ok) return 1;
  run_seconds(station, 60);
  if (atoll_Station_close_breaker(station, 0).kind != atoll_NothingOrRefusal_ok) return 1;
  if (atoll_Station_connect(station, 0).kind != atoll_NothingOrRefusal_ok) return 1;
  run_seconds(station, 20);

  atoll_Meters meters = atoll_Station_meters(station);
  printf("%.2f Hz, %d ml, %zu trips\n", (double)meters.frequency / atoll_hertz,
         (int)meters.generators.data[0].fuel_used_ml, atoll_Station_trips(station).size);
  atoll_drop_Meters(&meters);
  atoll_drop_Station(station);
}
```

Build the library as above, and then compile and run the example. It prints `49.10 Hz, 121 ml, 0 trips`.

    cc -O2 -iquote dist/c example.c dist/c/atoll_rt.c dist/c/libatoll.a -pthread -o dist/example
    dist/example

dist/c/atoll.h describes every call and field, with its range. To ship the library, write `stet release` in place of `stet build`.

- Each step is one tick, which is 10 ms. Every number is a whole one, so a drill repeats exactly.
- A command takes any number, and returns the reason if it's refused. But a *setup* value outside the header's range aborts the process, even as the argument of a `typical` call. If your setup comes from a file, make the calls inside `atoll_TRY`, as hosts/c/api_test.c shows, and then use that heap for every call on the station.
- Free each `meters` result. The result of `trips` is borrowed, and lasts until the next command or step.
- Use a station from one thread at a time.

## How the station behaves
The generators on the grid turn as one mass, whose speed is the frequency. Each governor gives more power the further the speed is below its setting, so they share the load.

Shedding disconnects one neighborhood each time either of its two timers trips. They only count while the grid is live and some neighborhood is on.

- One timer counts while the frequency is low, unless the grid is *recovering*. That means that it's rising at `settings.recovery_rate` or faster, and would be within the generators' low-frequency limit in half of their delay. With a rate of 0, it never counts as recovering.
- The other counts while any generator on the grid is overloaded, whatever the frequency or the reserve. Its delay is typically 4 s, and 0 switches it off.

The *capacity* is what the generators on the grid can give, each up to its rating, and the *reserve* is that less the load. An alarm rings when the reserve is below a set percentage of the capacity, and another when a generator's timed relay has counted a tenth of its delay, rounded up. An alarm rings until it's acknowledged, and then goes quiet in the first step without its cause. NOTES.md has the remaining rules.

### If a new delay is refused
`set_overload_shedding_delay` applies at once, and the bad ticks that are already counted still count, unless the new delay is 0. Any other delay has to be more than that count, or it's refused as `already_counted`, since the timer could only trip late.

To get to such a delay, set one more than the count, step once, and then set the one that you want. The count is the delay in force less the ticks left, and the meters show both. Say 200 is refused at tick 7,300, with 300 counted: set 301, step once, and then set 200. That sheds at 7,301, and then at 7,501, 7,701 and 7,901 if the overload lasts, which is before the generator's own relay would trip at 8,000.

### Limits
- The model has no voltage or reactive power, and load doesn't vary with frequency.
- A generator that settles exactly at a limit is within it. But one that swings past the limit for the whole delay trips, wherever it would have settled.
- Recovery looks ahead by half of the generators' *whole* delay, even when most of that has run out, so a generator can trip after a very deep dip. With the typical settings, say a 180 kW and a 60 kW generator feed 60, 20, 40, 30 and 60 kW and an 18 kW clinic, and the larger one trips. All but the clinic are shed, and 2.18 s after the loss the other trips at 42.01 Hz, which is a blackout. With a recovery rate of 0, the clinic is shed and the generator stays on.
- Overload shedding doesn't hurry to save a generator. Its own relay goes on counting, and typically trips at 10 s, so it still trips if two neighborhoods aren't enough. A shorter delay lets more go in time.
- Shedding and a stall have no alarm, so they can come with no warning.

## What's proved
`stet prove` shows that these hold for the calls that C makes, on any station. The claims are in atoll.stet, apart from one in plant/rounding.stet, and rules.stet defines most of their words. A step moves the machines, and then the relays judge the new readings, which may differ from the meters before and after it.

- **Joining.** A running generator's breaker closes exactly when the grid is dead, or the speed and phase that its synchroscope shows are both within the window. Nothing else puts a generator on the grid.
- **Timers.** Each timer trips after exactly its set number of consecutive bad ticks, and the meters show how many are left. No command changes a timer, except that one sets the overload-shedding delay. A step trips a generator exactly when one of its timers trips, or it's on the grid below half speed.
- **Rounding.** A tick is only bad for a power limit if both the watts and the milliwatts are beyond it. So rounding never counts against a share that's at the limit or within it, and never lets off one that's a watt beyond.
- **Shedding.** A step sheds exactly when a shedding timer trips, and then just the next neighborhood in the configured order, with essential ones last. Nobody is shed for low frequency at the nominal or above, or while the grid is recovering. Neither timer restarts the other, and if both trip together, the cause is low frequency.
- **Alarms.** Each alarm rings and goes quiet as described above, and the meters show when it began to ring. A timed relay never trips with its alarm left quiet. No command but `acknowledge` changes an alarm, and that changes nothing else.
- **The account.** It gains one entry for each relay that trips, shed neighborhood, emergency stop and blackout, and no others. Each has the right tick, cause and readings, and never changes. Entries are in order of time, and one call's list the neighborhood, then the generators by position, and then the blackout.
- **Commands.** A setup or a command is refused exactly when one of the header's reasons applies, and a refused command changes nothing. One that's accepted leaves the other generators and neighborhoods alone. A tripped generator stays tripped until it's reset.
- **Meters and fuel.** The generators deliver exactly what the neighborhoods draw. Each delivers what its engine gives, and a share of any shortfall in proportion to its inertia, to within a watt and a milliwatt. Each tick burns the rate that the fuel meter shows, so fuel used never goes down, and a stopped engine burns none.
- **Safety.** No index is out of range and no arithmetic overflows. The exceptions are the running totals of ticks and fuel, which are checked as it runs, and last for over a century of simulated time.

The released header lists `Station`'s 17 `every method` claims as "not proved". They're called proved here because `stet prove` proves each one for every method that it covers, and fails if a method breaks it. The header's label seems to be a mistake of the toolchain's.

The proofs assume that `Station.moved` returns. That's the first half of `step`, run on a copy, so it returns whenever the step does.

## What's only tested
The proofs say what follows from the engines' powers and inertias, the neighborhoods' draws and the fuel rates. They don't say that those numbers are right.

- The physics is tested: a new station's cold start, running up, coasting, governing, warmup, sharing by droop, phases, the tachometer, the surge and fuel rates. The frequency after a load step is compared with a floating-point solution of the same equations, but not with a real station.
- Drawn stations test that a steady grid comes to rest on the very shares and frequency that its droops give, and that the order of unlike generators changes no reading.
- Drills test the `typical` settings at 50 and 60 Hz, and that stopping for a recovery can save the clinic.
- Twin stations test that an alarm's state makes no difference to a step.
- Generated drills compare every entry, alarm and timer with a plain model, as a check on the claims themselves.
- test/hosts.sh tests the C calls, the largest station, the console, the drills' printouts and the examples on this page.

`stet test --scripts` runs them all.
