# Reviews

## 2027-01-07, at 72a1c0a
**No bug found.**

### What was tried
All of it went through the built C library or the console.
- 20,000 drawn stations, for 120 million ticks of drawn commands, with many setup values at the ends of their ranges. A separate floating-point model checked every tick's speeds, synchroscope, tachometer, warmth, surge and fuel, and they agreed to within rounding. 500 of them also ran on the release build, with a leak checker.
- Pairs of governors at every corner of inertia, droop and response, at 1 kW, 200 kW and 10 MW, and at 50 and 60 Hz. All settled within 0.006 Hz of the droop's answer.
- Each of the 29 ranged setup fields, at and just beyond both ends. A whole drill inside `atoll_TRY`, with the setup overwritten once the station was made.
- The sheds and trips of the ticket's seven cases, the five drills, and README.md's C example and recovery example. Drawn delay changes, checked against the meters.
- 1,000 generators and 1,000 neighborhoods, which take 0.75 s for a simulated minute. Ties among those neighborhoods, a million entries in the account, and a simulated day in the console.
- Odd console lines: CR LF, no last newline, a trailing comment, and numbers that are tiny, huge, hexadecimal or written with a comma.

### For the owner to decide
These all follow NOTES.md or README.md, so they aren't counted as bugs.

1. **A delay that's in the ticket's range can be refused, and the drill then ends in a blackout.** This is the open question in NOTES.md. On the ticket's station, setting 200 at tick 7,300 is refused as `already_counted`, and the island goes dark at 8,000. Both of the ways round that README.md gives, 301, or 0 and then 200, also go dark at 8,000. What works is 301, one step, and then 200, which sheds at 7,301, 7,501, 7,701 and 7,901 and saves the generator. In the console, `delay 2` in place of case 7's `delay 3` is refused too.
2. **Shedding can come with no alarm at all.** Only a generator's relays and the reserve have alarms.
   - An overload-shedding delay under 1 s is shorter than the typical overload alarm's wait, and the new command makes that easy to set. In the console, run both generators at 51 Hz with everyone on, and give `delay 0.5` and `speed small 53.3`. The resort and the harbor are shed with 137 kW or more in reserve, and neither the overload alarm nor low reserve ever rings.
   - With the big generator feeding the clinic and the village, `speed big 45` sheds both in under a second, and no alarm rings.
3. **Recovery can still cost a blackout.** README.md's example happens as it says, with the trip at 42.01 Hz. In 5,285 drawn losses of one of two generators, 23 blacked out that wouldn't have with a recovery rate of 0. In none of them would that rate have kept the clinic on, and recovery saved the clinic in 1,186.
4. **The console's `delay 0.004` switches overload shedding off, and prints nothing.** In place of case 7's `delay 3`, it ends in a blackout at 120.00 s. The panel never shows the delay that's in force, so the instructor can't check it.
