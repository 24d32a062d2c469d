  60.43 s  ALARM small: reverse power
  61.00 s  50.72 Hz, 25.9 kW
  big      online     36.7 kW  1522 rpm  100% warm   13.9 L/h    0.09 L used
  small    online    -10.8 kW  1522 rpm  100% warm    0.1 L/h    0.05 L used
  clinic   on         25.9 kW
  village  off         0.0 kW  (would draw 105.0)
  harbor   off         0.0 kW  (would draw 120.0)
  resort   off         0.0 kW  (would draw 90.0)
  reserve            294.1 kW
  alarm    small: reverse power, from 60.43 s, RINGING
  timer    small: reverse power, 2.13 s left
  63.13 s  TRIP small: reverse power, at 50.65 Hz and -12.1 kW
  64.00 s  50.77 Hz, 22.5 kW
  big      online     22.5 kW  1523 rpm  100% warm   10.2 L/h    0.10 L used
  small    TRIPPED     0.0 kW  1487 rpm   99% warm    0.0 L/h    0.05 L used
  clinic   on         22.5 kW
  village  off         0.0 kW  (would draw 105.0)
  harbor   off         0.0 kW  (would draw 120.0)
  resort   off         0.0 kW  (would draw 90.0)
  reserve            177.5 kW
  64.01 s  ALARM station: low reserve
  64.30 s  45.23 Hz, 380.5 kW
  big      online    380.5 kW  1357 rpm  100% warm   42.0 L/h    0.10 L used
  small    TRIPPED     0.0 kW  1476 rpm   99% warm    0.0 L/h    0.05 L used
  clinic   on         22.2 kW
  village  on        358.4 kW
  harbor   off         0.0 kW  (would draw 120.0)
  resort   off         0.0 kW  (would draw 90.0)
  reserve           -180.5 kW
  alarm    station: low reserve, from 64.01 s, RINGING
  timer    shedding: low frequency, 0.05 s left
  timer    shedding: overload, 3.70 s left
  timer    big: overload, 9.70 s left
  64.35 s  SHED village: low frequency, at 44.53 Hz and 358.1 kW
  84.31 s  ALARM station: low reserve
  89.68 s  ALARM big: overspeed
  89.90 s  56.55 Hz, 0.0 kW
  big      online      0.0 kW  1696 rpm  100% warm    7.6 L/h    0.34 L used
  small    TRIPPED     0.0 kW   516 rpm   95% warm    0.0 L/h    0.05 L used
  clinic   off         0.0 kW  (would draw 18.0)
  village  off         0.0 kW  (would draw 190.1)
  harbor   off         0.0 kW  (would draw 120.0)
  resort   off         0.0 kW  (would draw 90.0)
  reserve            200.0 kW
  alarm    big: overspeed, from 89.68 s, RINGING
  timer    big: overspeed, 0.23 s left
  90.13 s  TRIP big: overspeed, at 56.54 Hz and 0.0 kW
  90.13 s  BLACKOUT, at 56.54 Hz and 0.0 kW
 109.91 s  ALARM station: low reserve
 109.91 s  TRIP small: stall, at 18.59 Hz and 30158.1 kW
 109.91 s  BLACKOUT, at 18.59 Hz and 30158.1 kW
 110.90 s  the grid is dead
  big      TRIPPED     0.0 kW   917 rpm   96% warm    0.0 L/h    0.34 L used
  small    TRIPPED     0.0 kW   520 rpm   99% warm    0.0 L/h    0.07 L used
  clinic   off         0.0 kW  (would draw 18.6)
  village  on          0.0 kW  (would draw 10018.2)
  harbor   on          0.0 kW  (would draw 10100.0)
  resort   on          0.0 kW  (would draw 10040.0)
  reserve              0.0 kW
  alarm    big: overspeed, from 89.68 s, RINGING
  alarm    station: low reserve, from 109.91 s, RINGING
