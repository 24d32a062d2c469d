# atoll
A model of an island's diesel power station, as a library for a training console written in C. The console gives it generators, neighborhoods and the operator's commands. It steps the engines' speed, warmup, load sharing and the refrigerators' surge, and returns meter readings, fuel use and an ordered account of every trip.

## Try it
Build the library and the sample console, and run a drill:

    stet build --lib c atoll.stet -o dist/c
    cc -O2 -iquote dist/c hosts/c/console.c dist/c/atoll_rt.c dist/c/libatoll.a -pthread -o dist/console
    dist/console < drills/morning.txt

In that drill, the big generator fails, and shedding saves the clinic and the village:

     175.92 s  TRIP big: emergency stop, at 50.14 Hz and 95.6 kW
     176.48 s  SHED resort, at 46.77 Hz and 30.0 kW
     176.68 s  SHED harbor, at 46.81 Hz and 45.0 kW

You can also type to `dist/console`. Any word that isn't a command lists them. To ship the library, write `release` in place of `build`.

## Call it from C
Compile this in place of hosts/c/console.c. It prints `49.10 Hz, 121 ml, 0 trips`.

```c
#include <stdio.h>
#include "atoll.h"

static void run_seconds(atoll_Station *station, int seconds) {
  for (int tick = 0; tick < seconds * atoll_ticks_per_second; tick++) atoll_Station_step(station);
}

int main(void) {
  atoll_Settings settings = atoll_Settings_typical(50 * atoll_hertz);
  atoll_EngineSpec engine = atoll_EngineSpec_typical(100000);
  atoll_NeighborhoodSpec village = {.base_watts = 40000, .fridge_watts = 5000, .shed_rank = 1, .is_essential = false};
  atoll_StationOrBadSetup made = atoll_Station_new(
    &settings, (atoll_EngineSpecSlice){&engine, 1}, (atoll_NeighborhoodSpecSlice){&village, 1});
  if (made.kind != atoll_StationOrBadSetup_ok) return 1;

  atoll_Station *station = &made.ok;
  if (atoll_Station_start(station, 0).kind != atoll_NothingOrRefusal_ok) return 1;
  run_seconds(station, 60);
  if (atoll_Station_close_breaker(station, 0).kind != atoll_NothingOrRefusal_ok) return 1;
  if (atoll_Station_connect(station, 0).kind != atoll_NothingOrRefusal_ok) return 1;
  run_seconds(station, 20);

  atoll_Meters meters = atoll_Station_meters(station);
  printf("%.2f Hz, %d ml, %zu trips\n", (double)meters.frequency / atoll_hertz,
         (int)meters.generators.data[0].fuel_used_ml, atoll_Station_trips(station).size);
  atoll_drop_Meters(&meters);
  atoll_drop_Station(station);
}
```

dist/c/atoll.h describes every call and field, with its range.

| To | Call `atoll_Station_` |
|-|-|
| Run an engine | `start`, `stop`, `set_speed`, `trip`, `reset` |
| Put a generator on the grid, or take it off | `close_breaker`, `open_breaker` |
| Switch or change a neighborhood | `connect`, `disconnect`, `set_demand` |
| Advance by one tick, which is 10 ms | `step` |
| Read the panel, or the account of trips | `meters`, `trips` |

- Every number is a whole one, in watts, microhertz, microdegrees, milliliters or ticks, so a drill repeats exactly.
- A command takes any number, and returns the reason if it's refused. But a *setup* value outside the header's range aborts the process. If your setup comes from a file, make the calls inside `atoll_TRY`, as hosts/c/api_test.c shows, and then use that heap for every call on the station.
- Free each `meters` result. The result of `trips` is borrowed, and lasts until the next command or step. Use a station from one thread at a time.

## The model
The generators on the grid turn as one mass, which speeds up or slows down by the difference between their engines' power and the load. Each governor gives more power the further the speed is below its setting, so they share the load, and the operator trims the frequency with `set_speed`. There's no voltage or reactive power, and load doesn't vary with frequency. NOTES.md has the remaining rules.

## What's proved
- A running generator's breaker closes exactly when the grid is dead, or its speed and phase are both within the window. Nothing else puts a generator on the grid.
- A step only ever disconnects the neighborhood that's next in the configured order, and never an essential one while an ordinary one is still on. That it does so when the frequency is low is proved of the shedding relay, but only tested of the whole station.
- A timer trips exactly when its set number of consecutive ticks have been bad, counting from when it last tripped. Which ticks the station counts as bad, and that each relay gets its own setting, are only tested.
- The account is in order of time, and old entries never change. A call adds an entry for a generator, a neighborhood or a blackout exactly when that call trips it, sheds it or leaves the grid dead. An entry's cause and readings, and the order within a tick, are only tested.
- On the meters, the generators' outputs and the neighborhoods' draws add up to the same load, and a generator that's off the grid delivers nothing. The size of each draw and each share is only tested.
- A tripped generator stays tripped until it's reset, and a refused command changes nothing.
- Fuel used never goes down, and doesn't rise for an engine that's stopped or tripped. How much a running one burns is only tested.
- No index is out of range and no arithmetic overflows, apart from the running totals of ticks and fuel. Those are checked at run time, and last for over a century of simulated time.

## What's only tested
The physics: running up, governing, warmup, sharing, the surge and fuel rates. The frequency after a load step is compared with a floating-point solution of the same equations, but not with a real station. Generated drills compare every trip with a plain model of the relays. test/hosts.sh runs the C callers, the drills and the largest station.
