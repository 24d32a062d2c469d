# Notes

## Rules that must always hold
1. A generator joins a live grid only when its speed and phase are close enough, and then it always can.
2. Shedding, for low frequency or for overload, takes at most one neighborhood in a tick, in the configured order. Nobody is shed for low frequency while the frequency is healthy, or in a tick in which the grid is recovering. The clinic never goes while an ordinary neighborhood is still on.
3. A protective timer, including each shedding timer, trips after exactly its set number of consecutive bad ticks, never sooner and never later.
4. Every trip and every shed neighborhood is in the account once, with its cause and readings, in the order that it happened, and nothing there is ever changed.
5. The meters add up: the generators deliver exactly what the neighborhoods draw.
6. A tripped generator stays off until the operator resets it, and a refused command changes nothing.
7. Fuel used never goes down, and a stopped engine burns none.
8. A generator's timed relay never trips with its alarm left quiet, and only acknowledging stops an alarm ringing.
9. Alarms and acknowledging change nothing else. With an overload-shedding delay of 0, overload sheds nobody and changes no reading.
10. Setting the overload-shedding delay sheds nobody by itself, and changes no other setting, timer, reading or alarm. Nothing else changes the station's settings.
11. A generator that has settled exactly at a limit is within it, whatever its size and wherever it's listed. The limits have no margin, so one that stays a watt beyond trips or sheds on time.
12. A `sync` that the console was given on a live grid never closes onto a dead one.
13. The console prints alarms, trips and refusals in the order that they happened.

## Other rules
These are the ones that SPEC.md and README.md don't give.

### The setup
- A station starts with cold, stopped engines, governors at the nominal, every neighborhood off and every refrigerator waiting to restart.
- A setup is refused if it has over 1,000 generators or 1,000 neighborhoods, or if the nominal frequency would itself set off a relay.
- The overload-shedding delay is from 0 to a day, the recovery rate from 0 to 100 Hz per second, and the low-reserve percentage from 0 to 100. A new delay outside its range is refused as out of range.

### Engines and switches
- An engine gives up to 50% of its rating when cold, rising steadily to 110% when warm, and may take load at any warmth. It cools ten times as slowly as it warms.
- Friction is 10% of an engine's rating. That slows a stopped engine, and is the most that the grid can steadily drive into one. No engine turns backward, or faster than 100 Hz.
- An engine that's started while it's coasting runs up from the speed that it has. Running up burns fuel at the idle rate, and the fuel never runs out.
- An engine can't be stopped until its breaker is open. A command that asks for what's already so succeeds, and does nothing.
- A generator that joins a live grid takes its speed and phase at once. One that's refused for both reports the speed. No other command changes a speed or a phase at once, and none changes an engine's power, warmth or fuel, or a surge.
- A trip opens a generator's breaker and shuts off its fuel, and after a reset it has to be started again. `trip` works in any state, so it can lock out a stopped generator.
- The refrigerators' surge grows with the length of the outage, whatever caused it, and fades at a steady rate. Its first tick has the whole peak.
- Only the operator switches a neighborhood on. A blackout leaves the switches closed, so the operator has to open them before restarting, or meet every refrigerator at once.

### Relays and shedding
- A value that's exactly at a limit is within it, for the relays, the low-reserve alarm and joining the grid.
- A generator's timed relays are for overload, reverse power, low frequency and overspeed. Overspeed counts while the fuel is on, and the others while it's on the grid. They take no notice of recovery.
- All the ordinary neighborhoods are shed before any essential one, whatever their ranks, and the configured order holds within each group. Essential ones can still go.
- A tick's rise is the grid's frequency as the relays see it, less the frequency that the meters showed just before that step. The grid is recovering if the rise, times the ticks in a second, is at least the recovery rate, and the frequency, plus the rise times half the generators' low-frequency delay (in ticks, rounded down), is at least their low-frequency limit.
- A recovering tick is a good one for low-frequency shedding, so that count starts afresh. If both shedding timers trip in one tick, both count afresh.
- Only the overload-shedding timer can be switched off. Its meter then shows none, and once it's on again it counts from the next step.

### Meters, alarms and the account
- A generator's meter shows its share of the load to the nearest watt. If those don't add up, the shares that were nearest to rounding the other way make up the difference. The generators' order only decides that between equal shares of equal ratings.
- After a step, the meters show the load that the engines carried in that tick, less any that has just tripped or been shed.
- A timer's meter shows its whole delay once it has tripped, or if its limit can't be passed, such as 0 Hz. A generator that has just left the grid shows its count until the next step.
- The reserve may be negative, which rings the low-reserve alarm even if its percentage is 0. It's 0 on a dead grid, which never rings it.
- The count that rings a relay's alarm includes the current tick, even the one in which the relay trips. `acknowledge` always succeeds.
- Every relay and alarm judges the same readings in a tick, from before anything trips or is shed, and a step's entries have those. A command's have what the meters showed just before it. A shed neighborhood's entry has its own load, even for overload.
- If several of a generator's relays trip together, they're listed in the order overload, reverse power, low frequency, overspeed, stall.
- A blackout's entry has the whole load from before that tick's trips, including a neighborhood that was shed in the same tick. Opening the last generator's breaker is recorded as a blackout, and the operator's other switches and settings aren't.

### The sample console
- If the grid goes dead while `sync` waits, it stops in that tick with the breaker open, and says so. One that's given on a dead grid closes at once.
- `wait` and `delay` round to the nearest tick. A delay above 0 that rounds to no ticks is refused as out of range.
- The panel ends with the overload-shedding delay, or with `off`, whenever that differs from the one that the station was built with.
