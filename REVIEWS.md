# Reviews

## 2027-01-07, at 72a1c0a
**No bug found.**

### What was tried
All of it went through the built C library or the console.
- 20,000 drawn stations, for 120 million ticks of drawn commands, with many setup values at the ends of their ranges. A separate floating-point model checked every tick's speeds, synchroscope, tachometer, warmth, surge and fuel, and they agreed to within rounding. 500 of them also ran on the release build, with a leak checker.
- Pairs of governors at every corner of inertia, droop and response, at 1 kW, 200 kW and 10 MW, and at 50 and 60 Hz. All settled within 0.006 Hz of the droop's answer.
- Each of the 29 ranged setup fields, at and just beyond both ends. A whole drill inside `atoll_TRY`, with the setup overwritten once the station was made.
- The sheds and trips of the ticket's seven cases, the five drills, and README.md's C example and recovery example. Drawn delay changes, checked against the meters.
- 1,000 generators and 1,000 neighborhoods, which take 0.75 s for a simulated minute. Ties among those neighborhoods, a million entries in the account, and a simulated day in the console.
- Odd console lines: CR LF, no last newline, a trailing comment, and numbers that are tiny, huge, hexadecimal or written with a comma.

### For the owner to decide
These all follow NOTES.md or README.md, so they aren't counted as bugs.

1. **A delay that's in the ticket's range can be refused, and the drill then ends in a blackout.** This is the open question in NOTES.md. On the ticket's station, setting 200 at tick 7,300 is refused as `already_counted`, and the island goes dark at 8,000. Both of the ways round that README.md gives, 301, or 0 and then 200, also go dark at 8,000. What works is 301, one step, and then 200, which sheds at 7,301, 7,501, 7,701 and 7,901 and saves the generator. In the console, `delay 2` in place of case 7's `delay 3` is refused too.
2. **Shedding can come with no alarm at all.** Only a generator's relays and the reserve have alarms.
   - An overload-shedding delay under 1 s is shorter than the typical overload alarm's wait, and the new command makes that easy to set. In the console, run both generators at 51 Hz with everyone on, and give `delay 0.5` and `speed small 53.3`. The resort and the harbor are shed with 137 kW or more in reserve, and neither the overload alarm nor low reserve ever rings.
   - With the big generator feeding the clinic and the village, `speed big 45` sheds both in under a second, and no alarm rings.
3. **Recovery can still cost a blackout.** README.md's example happens as it says, with the trip at 42.01 Hz. In 5,285 drawn losses of one of two generators, 23 blacked out that wouldn't have with a recovery rate of 0. In none of them would that rate have kept the clinic on, and recovery saved the clinic in 1,186.
4. **The console's `delay 0.004` switches overload shedding off, and prints nothing.** In place of case 7's `delay 3`, it ends in a blackout at 120.00 s. The panel never shows the delay that's in force, so the instructor can't check it.

## 2027-01-07, at 02ecf75
**One bug found.**

### The bug
**A generator that's held exactly at a relay's limit trips, or sheds a neighborhood, depending on the order in which the generators are listed.** It takes no special load, only a reverse-power limit of 10% or an overload limit of 110%, which are where an engine's power stops.

*Input.* Through the C library, with typical engines and settings at 50 Hz. The generators are 200 kW and then 120 kW. The neighborhoods are an ordinary one of 132 kW and an essential one of 18 kW, with no refrigerators. Start both engines and step 6,000 ticks. Close both breakers, set both governors to 51 Hz, connect both neighborhoods, and step 1,000. At tick 7,000, change the 120 kW generator's governor, and go on stepping.

| Setup | Governor | What the program did | With the 120 kW generator listed first |
|-|-|-|-|
| `protection.reverse_power.percent = 10` | 48 Hz | Its meter settles at -12,001 W, and it trips on reverse power at tick 7,769. | It settles at -12,000 W, and nothing trips in an hour. |
| `protection.overload.percent = 110` | 54 Hz | Its meter settles at 132,001 W. The 132 kW neighborhood is shed for overload at tick 7,868, with 170 kW in reserve, and the other generator then trips on reverse power at 8,168. | It settles at 132,000 W, and nothing is shed or trips in an hour. |

*The right answer* is the last column's, in either order. NOTES.md says that 10% of its rating is the most that the grid can steadily drive into an engine, that a warm one gives up to 110%, and that a value exactly at a limit is within it. The same equations without rounding never have more than 92 bad ticks in a row, and these timers need 300 and 400. README.md allows a share to be a watt out, but here that watt stays on a steady grid and decides the drill.

*How often.* Both cases went the same way at each of 21 loads. Of 64 pairs of sizes from 60 to 500 kW, the order decided the outcome for 15 with the first setup, and for 16 with the second. It decided none with a reverse-power limit of 9% or 11%. The debug and release builds agree.

The typical limits show it too, if the load is exactly 105% of the ratings. Begin in the same way with generators of 200 and then 100 kW and a single neighborhood, and take it from 210 to 315 kW at tick 7,000. The meters settle at 210,001 and 104,999 W, and it's shed at tick 7,976. In the other order, they settle at 105,000 and 210,000 W, and it stays on.

### What else was tried
- 5,000 drawn drills, each run again with one thing changed that shouldn't matter. The readings and the account were the same with the neighborhoods reversed, ranks stretched to the ends of their range, spare generators and neighborhoods added, the station moved in memory, and refused or needless commands given after every step.
- The same drills with the generators reversed, each generator split in two, and every power multiplied by ten. Under 30 accounts differed each way. In all but two drills, the first difference was only of a tick or two, and those two had a reading that grazed a limit.
- Stations on four threads at once, which gave the same readings as on one, with no race under helgrind. The header as C99, C11 and C++.
- In the console: the longest `wait`, which is 11 days and uses no more memory than a short drill, tripping and resetting twice, a byte-order mark, a zero byte, wrong names, and a shed or a blackout during `sync`.

### For the owner to decide
1. **The console's `sync` closes onto a dead grid if the island goes dark while it's waiting.** In drills/evening.txt, add `start small` after `start big`, and in place of `wait 2.5` give `delay 0`, `speed small 48.85`, `wait 5` and `sync small`. The big generator trips at 120.00 s, and in that same tick the 120 kW one is closed onto 212 kW. The blackout lasts no time, and all but the clinic are shed by 120.66 s. NOTES.md lets any running generator close onto a dead grid, but the trainee asked to synchronize, and gets no chance to open the neighborhoods first.
2. **A refusal of `sync` is printed before the events that caused it.** In that drill, with `speed small 48.85`, `wait 3` and `sync small` in place of `wait 2.5`, "it's too slow for the grid" comes above the shed at 114.00 s that sped the grid up.
3. **The released header calls 17 of the station's claims "not proved",** such as that only `close_breaker` puts a generator on the grid, while README.md calls them proved. They're the `every method` claims. It seems to be the toolchain's label that's wrong, since `stet prove` failed in a scratch copy that broke one of them.
