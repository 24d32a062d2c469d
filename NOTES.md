# Notes

## Open questions
- **Should a generator be let off if it swings past a limit on its way to settling exactly there?** It isn't. Say 500 and 2,000 kW generators feed 100 kW, the reverse-power limit is 10%, and the larger one's governor is turned down to 48 Hz. It would settle at -200,000 W, but first it's up to 211 W beyond that for just over 3 s, so it trips. That swing is in the equations and isn't rounding, so letting it off would need a margin or an exception to rule 3.

## Rules that must always hold
1. A generator joins a live grid only when its speed and phase are close enough, and then it always can.
2. Shedding, for low frequency or for overload, takes at most one neighborhood in a tick, in the configured order. Nobody is shed for low frequency while the frequency is healthy, or in a tick in which the grid is recovering. The clinic never goes while an ordinary neighborhood is still on.
3. A protective timer, including each shedding timer, trips after exactly its set number of consecutive bad ticks, never sooner and never later.
4. Every trip and every shed neighborhood is in the account once, with its cause and readings, in the order that it happened, and nothing there is ever changed.
5. The meters add up: the generators deliver exactly what the neighborhoods draw.
6. A tripped generator stays off until the operator resets it, and a refused command changes nothing.
7. Fuel used never goes down, and a stopped engine burns none.
8. A generator's timed relay never trips with its alarm left quiet, and only acknowledging stops an alarm ringing.
9. Alarms and acknowledging change nothing else. With an overload-shedding delay of 0, overload sheds nobody and changes no reading.
10. Setting the overload-shedding delay sheds nobody by itself, and changes no other setting, timer, reading or alarm. Nothing else changes the station's settings.
11. A generator that has settled exactly at a limit is within it, whatever its size and wherever it's listed. The limits have no margin, so one that stays a watt beyond trips or sheds on time.
12. A `sync` that the console was given on a live grid never closes onto a dead one.
13. The console prints alarms, trips and refusals in the order that they happened.

## Other rules
- A station starts with cold, stopped engines, governors at the nominal, every neighborhood off and every refrigerator waiting to restart.
- It has at most 1,000 generators and 1,000 neighborhoods. These limits and the setup's ranges keep the arithmetic exact and the governors stable.
- A setup is refused if the nominal frequency would itself set off a relay.
- A setup value that's outside its range aborts the process, unless the call is inside `atoll_TRY`.
- A value that's exactly at a limit is within it, for the relays, the low-reserve alarm and joining the grid.
- A steady grid comes to rest on the very shares and frequency that its governors' droops give, to the nearest watt and microhertz.
- A generator's meter shows its share of the load to the nearest watt. If those don't add up, the shares that were nearest to rounding the other way make up the difference. The generators' order only decides that between equal shares of equal ratings.
- A tick is bad for overload or reverse power only if a generator is beyond the limit in both its whole watts and its milliwatts. So rounding never counts against it, and a whole watt too much always counts.
- A breaker that's refused for both speed and phase reports the speed.
- Any running generator may close onto a dead grid. One that joins a live grid takes its speed and phase at once.
- A cold engine may take load.
- An engine gives up to 50% of its rating when cold, rising steadily to 110% when warm. It cools ten times as slowly as it warms.
- Friction is 10% of an engine's rating. That slows a stopped engine, and is the most that the grid can steadily drive into one.
- An engine that's started while it's coasting runs up from the speed that it has. Running up burns fuel at the idle rate.
- No engine turns backward, or faster than 100 Hz.
- An engine can't be stopped until its breaker is open. A command that asks for what's already so succeeds, and does nothing.
- A generator trips on timed overload, reverse power, low frequency or overspeed, and at once if the grid drags it below half speed. A trip opens its breaker and shuts off its fuel. After a reset, it has to be started again.
- `trip` works in any state, so it can lock out a stopped generator.
- Being essential beats rank. All the ordinary neighborhoods are shed first, and the configured order holds within each group.
- Essential neighborhoods go last, but they can go.
- Shedding has a timer for low frequency and one for overload, and takes one neighborhood each time either trips. They only count while the grid is live and some neighborhood is on. Nothing is reconnected automatically.
- A tick is bad for overload shedding if any generator on the grid is beyond its overload limit. Frequency, recovery and reserve make no difference.
- The overload-shedding delay is from 0 to a day, and 0 switches that timer off. The meters show the delay that's in force.
- `set_overload_shedding_delay` changes that delay at once, until it's set again, and isn't recorded in the account. Bad ticks that are already counted still count. A number outside the range is refused as out of range.
- Setting the delay to 0 drops the count. Once it's switched on again, the timer counts from the next step.
- Any other delay has to be more than the bad ticks that are already counted, or it's refused as already counted. That keeps rule 3, which has no exception.
- Overload shedding doesn't hurry when a generator's own relay is about to trip.
- Neither shedding timer restarts the other. If both trip in one tick, both count afresh, and one neighborhood goes, for low frequency.
- A tick's rise is the grid's frequency as the relays see it, less the frequency that the meters showed just before that step.
- The grid is recovering in a tick if the rise, times the ticks in a second, is at least the recovery rate, and the frequency, plus the rise times half the generators' low-frequency delay (in ticks, rounded down), is at least their low-frequency limit. With a rate of 0, it never is.
- Recovery always looks ahead by half of that whole delay, however much of it the generators' timers have already counted.
- The recovery rate is from 0 to 100 Hz per second.
- For low-frequency shedding, a recovering tick is a good one, and the count starts afresh. The generators' own relays take no notice of recovery.
- All relays judge the same readings in a tick. The account then lists the shed neighborhood, the generators by position, and a blackout last. If several of a generator's relays trip together, each is listed, in the order overload, reverse power, low frequency, overspeed, stall.
- A blackout's entry has the whole load from before that tick's trips, including a neighborhood that was shed in the same tick.
- Opening the last generator's breaker is recorded as a blackout. The operator's other switching isn't recorded.
- A blackout leaves the neighborhoods' switches closed. The operator has to open them before restarting, or meet every refrigerator at once.
- The refrigerators' surge grows with the length of the outage, whatever caused it, and fades at a steady rate. Its first tick has the whole peak.
- After a step, the meters show the load that the engines carried in that tick, less any that has just tripped or been shed.
- The fuel never runs out.
- The capacity is the sum, over the generators on the grid, of the lesser of each one's rating and what it can give now. The reserve is the capacity less the load. It may be negative, and is 0 on a dead grid.
- The low-reserve alarm's cause is present in a step if the reserve, on the readings that the relays judge, is below the set percentage of the capacity. That's from 0 to 100. With 0, a negative reserve still rings it, and a dead grid never does.
- Each generator has an alarm for each of its four timed relays. Its cause is present in a step if the relay's count, including that tick, is at least a tenth of its delay, rounded up. That includes the tick in which it trips.
- An alarm starts quiet, rings in a step in which its cause is present, and goes on ringing until it's acknowledged. It then goes quiet in the first step without its cause. Until then, it keeps the tick at which it began to ring.
- `acknowledge` acknowledges every ringing alarm, and always succeeds. No other command changes an alarm, not even a reset.
- A timer's meter shows how many more consecutive bad ticks would trip it, which is its whole delay once it has tripped. Only a step changes that, so a generator that has just left the grid shows its count until the next one. The exception is the overload-shedding timer, whose meter follows a new delay straight away.
- Only the overload-shedding timer can be switched off, and then its meter shows none. A timer whose limit can't be passed, such as 0 Hz, shows its whole delay.
- If the grid goes dead while the sample console's `sync` waits, it stops in that tick with the breaker open, and says so. One that's given on a dead grid closes at once.
- The sample console's `delay` rounds to the nearest tick, as `wait` does. A delay above 0 that rounds to no ticks is refused as out of range.
- The sample console's panel ends with the overload-shedding delay, or with `off`, whenever that differs from the one that the station was built with.
