# atoll
A model of an island's diesel power station, as a library for a training console written in C. The console gives it generators, neighborhoods and the operator's commands. It steps the engines' speed, warmup, load sharing and the refrigerators' surge, and returns meter readings, alarms, fuel use and an ordered account of every trip.

## Try it
Build the library and the sample console, and run a drill:

    stet build --lib c atoll.stet -o dist/c
    cc -O2 -iquote dist/c hosts/c/console.c dist/c/atoll_rt.c dist/c/libatoll.a -pthread -o dist/console
    dist/console < drills/morning.txt

In that drill, the big generator fails, and shedding saves the clinic and the village:

     175.93 s  TRIP big: emergency stop, at 50.14 Hz and 95.6 kW
     175.94 s  ALARM station: low reserve
     176.49 s  SHED resort: low frequency, at 46.77 Hz and 30.0 kW
     176.69 s  SHED harbor: low frequency, at 46.81 Hz and 45.0 kW

In drills/evening.txt, the load creeps up on one generator. The trainee is warned twice, and then shedding saves it:

     100.01 s  ALARM station: low reserve
     111.00 s  ALARM big: overload
     114.00 s  SHED resort: overload, at 48.88 Hz and 30.0 kW

You can also type to `dist/console`. Any word that isn't a command lists them. To ship the library, write `release` in place of `build`.

## Call it from C
Compile this in place of hosts/c/console.c. It prints `49.10 Hz, 121 ml, 0 trips`.

```c
#include <stdio.h>
#include "atoll.h"

static void run_seconds(atoll_Station *station, int seconds) {
  for (int tick = 0; tick < seconds * atoll_ticks_per_second; tick++) atoll_Station_step(station);
}

int main(void) {
  atoll_Settings settings = atoll_Settings_typical(50 * atoll_hertz);
  atoll_EngineSpec engine = atoll_EngineSpec_typical(100000);
  atoll_NeighborhoodSpec village = {.base_watts = 40000, .fridge_watts = 5000, .shed_rank = 1, .is_essential = false};
  atoll_StationOrBadSetup made = atoll_Station_new(
    &settings, (atoll_EngineSpecSlice){&engine, 1}, (atoll_NeighborhoodSpecSlice){&village, 1});
  if (made.kind != atoll_StationOrBadSetup_ok) return 1;

  atoll_Station *station = &made.ok;
  if (atoll_Station_start(station, 0).kind != atoll_NothingOrRefusal_ok) return 1;
  run_seconds(station, 60);
  if (atoll_Station_close_breaker(station, 0).kind != atoll_NothingOrRefusal_ok) return 1;
  if (atoll_Station_connect(station, 0).kind != atoll_NothingOrRefusal_ok) return 1;
  run_seconds(station, 20);

  atoll_Meters meters = atoll_Station_meters(station);
  printf("%.2f Hz, %d ml, %zu trips\n", (double)meters.frequency / atoll_hertz,
         (int)meters.generators.data[0].fuel_used_ml, atoll_Station_trips(station).size);
  atoll_drop_Meters(&meters);
  atoll_drop_Station(station);
}
```

dist/c/atoll.h describes every call and field, with its range.

| To | Call `atoll_Station_` |
|-|-|
| Run an engine | `start`, `stop`, `set_speed`, `trip`, `reset` |
| Put a generator on the grid, or take it off | `close_breaker`, `open_breaker` |
| Switch or change a neighborhood | `connect`, `disconnect`, `set_demand` |
| Change the overload-shedding delay | `set_overload_shedding_delay` |
| Acknowledge every ringing alarm | `acknowledge` |
| Advance by one tick, which is 10 ms | `step` |
| Read the panel, or the account of trips | `meters`, `trips` |

- Every number is a whole one, in watts, milliwatts, microhertz, microdegrees, milliliters or ticks, so a drill repeats exactly.
- A command takes any number, and returns the reason if it's refused. But a *setup* value outside the header's range aborts the process. That includes the argument of a `typical` call. If your setup comes from a file, make the calls inside `atoll_TRY`, as hosts/c/api_test.c shows, and then use that heap for every call on the station.
- Free each `meters` result. The result of `trips` is borrowed, and lasts until the next command or step. Use a station from one thread at a time.

## The model
The generators on the grid turn as one mass, which speeds up or slows down by the difference between their engines' power and the load. Each governor gives more power the further the speed is below its setting, so they share the load, and the operator trims the frequency with `set_speed`. There's no voltage or reactive power, and load doesn't vary with frequency. NOTES.md has the remaining rules.

A steady grid comes to rest on the very shares and frequency that the droops give, so a generator that settles exactly at a limit is within it. Its meters show its share in milliwatts, and in whole watts that add up to the load. A power relay counts a tick only if both are beyond its limit. A generator can still trip on its way there, if it swings past the limit for the whole delay.

Low frequency sheds one neighborhood at a time, and stops once the grid is *recovering*. That's while the frequency rises at `settings.recovery_rate` or faster, and at that pace would be within the generators' low-frequency limit in half of their delay. The typical rate is 1.5% of the nominal per second. Set it to 0 to shed however fast the frequency is rising.

Recovery has a limit. It looks ahead by half of the generators' *whole* delay, even when most of that has run out, so after a very deep dip a generator can trip while the grid counts as recovering. With the typical settings, say a 180 kW and a 60 kW generator feed 60, 20, 40, 30 and 60 kW and an 18 kW clinic, and the larger one trips. All but the clinic are shed, and 2.18 s after the loss the other generator trips at 42.01 Hz, which is a blackout. With a rate of 0, the clinic is shed and the generator stays on.

Overload sheds too, whatever the frequency. One neighborhood goes each time some generator has been beyond its overload limit for `settings.overload_shedding_ticks`, which is typically 4 s. Set it to 0 to switch that off. The generator's own relay goes on counting, and typically trips at 10 s, so if two neighborhoods aren't enough to relieve it, it still trips. Shedding doesn't hurry to prevent that, but a shorter delay lets more go in time, and `set_overload_shedding_delay` changes it during a drill.

A new delay applies at once, and the meters show it. Bad ticks that are already counted still count, unless it's 0, which drops them. Any other delay has to be more than that count, or it's refused as `already_counted`, since the timer could only trip late. To get to such a delay, set one more than the count, step once, and then set the one that you want. The count is the delay in force less the ticks left. Say 200 is refused at tick 7,300, with 300 counted: set 301, step once, and then set 200. That sheds at 7,301, and then at 7,501, 7,701 and 7,901 if the overload lasts, which is before the generator's own relay would trip at 8,000.

The meters warn of all this. They show the *reserve*, which is what the generators on the grid can give, each up to its rating, less the load. An alarm rings when that's below `settings.low_reserve_percent` of the capacity, typically 10. Each of a generator's four timed relays has an alarm too, which rings once it has counted a tenth of its delay. An alarm rings until it's acknowledged, and then goes quiet once its cause has gone. The meters also show how many more bad ticks would trip each timer.

## What's proved
These hold for the calls that C makes, on any station, at 50 or 60 Hz. The claims are in atoll.stet, apart from one about rounding in plant/rounding.stet, and rules.stet defines most of their words.

A step moves the machines, and then the relays judge the new readings. Those may differ from what `meters` returned before the step, and from what it returns once something has tripped or been shed.

**Joining.** A running generator's breaker closes exactly when the grid is dead, or its speed and phase are both within the window. Nothing else puts a generator on the grid. The synchroscope shows the very slip and angle that the breaker goes by.

**Timers.**
- Each relay has the limit and the delay that the settings give it, and starts with no ticks counted.
- A step shows every relay one tick. No command moves the clock, or changes a timer or the station's settings, except that `set_overload_shedding_delay` changes that one delay and its timer.
- That command keeps the bad ticks that are counted, or drops them if the delay is 0. It refuses any other delay that's no more than that count. It sheds nobody, records nothing, and changes no generator, neighborhood or alarm.
- The load that the relays judge in a tick is the one that changed the grid's speed in that tick. Tripping and shedding only work switches.
- A tick is bad for a relay exactly when its reading is beyond its limit while the relay applies. For power, that's both the watts and the milliwatts. Overspeed applies while the fuel is on, and a generator's other relays while it's on the grid. Both shedding timers apply only while some neighborhood is on. The one for low frequency also needs a grid that's live and not recovering, and the one for overload goes by any generator on the grid.
- Rounding never makes a tick bad for a generator whose exact share of the load is at a power limit or within it, and never lets off one that's a watt beyond. That a grid settles on the right shares is only tested.
- A timer trips exactly when its set number of consecutive ticks have been bad, counting from when it last tripped or was switched on. No count ever passes its delay, even one that has been changed. Neither shedding timer restarts the other.
- The meters show just how many more bad ticks would trip each timer. They show the overload-shedding delay that's in force, and none for its ticks left exactly when that's 0.
- A step trips a generator exactly when one of its timers trips, or it's on the grid below half speed. It takes none off the grid otherwise.

**Shedding.** A step disconnects a neighborhood exactly when either shedding timer trips, and then just the one that's next in the configured order. It never sheds an essential neighborhood while an ordinary one is still on, and no command sheds one.
- Nobody is shed for low frequency at the nominal or above, or in a tick in which the grid is recovering. A low tick always counts toward it if the frequency isn't rising, or the recovery rate is 0.
- Nobody is shed for overload if its delay is 0, or while every generator is within its limit. If both timers trip together, the cause is low frequency.

**Alarms.** There's one for low reserve, and one for each of a generator's four timed relays. Shedding and a stall have none, so they can come with no warning.
- Each alarm starts quiet. In a step, a quiet one rings exactly when its cause is present, and an acknowledged one goes quiet exactly when it isn't. The meters show its state, and the tick at which it began to ring.
- The cause of a relay's alarm is a count of at least a tenth of its delay, rounded up. The cause of low reserve is a reserve below the set percentage of the capacity, on the readings that the relays judge.
- A generator's timed relay never trips with its alarm left quiet, and only `acknowledge` stops an alarm ringing.
- `acknowledge` acknowledges every ringing alarm, and changes nothing else. No other command changes an alarm.

**The account.**
- It's in order of time, and old entries never change.
- A call adds one entry for each of a generator's relays that trips, for a shed neighborhood, for an emergency stop and for leaving the grid dead, and no others.
- Each entry has the right tick and cause. A step's entries have the readings that the relays judged, and a command's have what the meters showed just before it.
- A relay's entry has a reading that's beyond its limit. The exception is overload shedding, whose entry has the neighborhood's load and not the generator's.
- One call's entries list the neighborhood, then the generators by position and cause, and then the blackout. None is there twice.

**Commands.**
- A setup or a command is refused only for a reason that the header lists, and always when one applies. The refusal gives that reason.
- A refused command changes nothing. One that's accepted sets its switch or its number, and leaves the other generators and neighborhoods alone. Only joining a live grid changes a speed or a phase at once. No command changes an engine's power, warmth or fuel, or a surge.
- Only `set_speed` changes a governor's setting, and only `set_demand` what a neighborhood asks for apart from its refrigerators.
- A tripped generator stays tripped until that generator is reset.

**Meters and fuel.**
- The generators' outputs and the neighborhoods' draws add up to the same load. A generator that's off the grid delivers nothing, and a neighborhood without power draws nothing.
- Each generator delivers what its engine gives, and a share of the shortfall in proportion to its inertia. One meter shows that to within a watt, and the other to within a milliwatt.
- The reserve is the capacity less the load, and 0 on a dead grid. Each generator on the grid counts for the lesser of its rating and what its meter says that it can give.
- Fuel used never goes down, and doesn't rise for an engine that's stopped or tripped. Each tick burns the rate that the meter shows in it. The meter shows that total in milliliters, rounded down.

**Safety.** No index is out of range and no arithmetic overflows, apart from the totals below.

### Where the proofs stop
The proofs say what the relays do with their readings, and how the grid's speed and the shares follow from the load and from each engine's power and inertia. They don't say that those powers, inertias, draws and fuel rates are the right ones, or what an engine can give as it warms, or how a phase or an engine that's off the grid moves. Nor do they cover the tachometer, the warmth meter, or that a new station's engines are cold, at rest and have used no fuel. The speeds of a run-up from rest are proved in plant/engine.stet, but the station's use of them is only tested.

`stet prove` lists one assumption, which is that `Station.moved` returns. That's the first half of `step`, run on a copy, so it returns whenever the step does.

## What's checked at run time
- Each setup value from C is checked against the header's range.
- The running totals of ticks and fuel are checked for overflow. They last for over a century of simulated time.

## What's only tested
- The physics: running up, governing, warmup, sharing by droop, the surge and fuel rates. The frequency after a load step is compared with a floating-point solution of the same equations, at 50 and 60 Hz and for a 1 kW and a 100 kW engine, but not with a real station.
- That a grid settles on its exact shares and frequency, and that the order of the generators changes no reading, by drawn stations of two to four unlike generators with their limits set to just those.
- The `typical` settings, by drills that join, shed and set off each relay at both frequencies.
- That stopping for a recovery saves the clinic and the other generator, by a few losses of one generator. It doesn't always, as the limit under "The model" shows.
- That an alarm's state makes no difference to a step, by running generated drills on twin stations whose alarms differ.
- Whole drills from start to end, by their printouts in drills/.
- The C callers. That includes the order in which the console prints alarms, trips and refusals, that its `sync` stops if the grid goes dead, and that its `delay` only switches shedding off for a 0. test/hosts.sh runs them, with the drills and the largest station.

As a check on the claims themselves, generated drills on generated stations compare every entry in the account, every alarm and every timer's meter with a plain model.
