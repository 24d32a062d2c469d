 100.00 s  49.47 Hz, 153.0 kW
  big      online    153.0 kW  1484 rpm  100% warm   43.2 L/h    0.46 L used
  small    stopped     0.0 kW     0 rpm    0% warm    0.0 L/h    0.00 L used
  clinic   on         18.0 kW
  village  on         60.0 kW
  harbor   on         45.0 kW
  resort   on         30.0 kW
  reserve             47.0 kW
 100.01 s  ALARM station: low reserve
 111.00 s  ALARM big: overload
 112.50 s  48.88 Hz, 212.0 kW
  big      online    212.0 kW  1466 rpm  100% warm   58.0 L/h    0.64 L used
  small    stopped     0.0 kW     0 rpm    0% warm    0.0 L/h    0.00 L used
  clinic   on         18.0 kW
  village  on        119.0 kW
  harbor   on         45.0 kW
  resort   on         30.0 kW
  reserve            -12.0 kW
  alarm    station: low reserve, from 100.01 s, acknowledged
  alarm    big: overload, from 111.00 s, RINGING
  timer    shedding: overload, 0.50 s left
  timer    big: overload, 7.50 s left
  delay    shedding: overload, 3.00 s
 113.00 s  SHED resort: overload, at 48.88 Hz and 30.0 kW
 122.50 s  49.18 Hz, 182.0 kW
  big      online    182.0 kW  1475 rpm  100% warm   50.5 L/h    0.78 L used
  small    stopped     0.0 kW     0 rpm    0% warm    0.0 L/h    0.00 L used
  clinic   on         18.0 kW
  village  on        119.0 kW
  harbor   on         45.0 kW
  resort   SHED        0.0 kW  (would draw 30.9)
  reserve             18.0 kW
  alarm    station: low reserve, from 100.01 s, acknowledged
  alarm    big: overload, from 111.00 s, RINGING
  delay    shedding: overload, 3.00 s
 123.50 s  49.18 Hz, 182.0 kW
  big      online    182.0 kW  1475 rpm  100% warm   50.5 L/h    0.80 L used
  small    stopped     0.0 kW     0 rpm    0% warm    0.0 L/h    0.00 L used
  clinic   on         18.0 kW
  village  on        119.0 kW
  harbor   on         45.0 kW
  resort   SHED        0.0 kW  (would draw 31.1)
  reserve             18.0 kW
  alarm    station: low reserve, from 100.01 s, acknowledged
  delay    shedding: overload, 3.00 s
 124.50 s  ALARM big: overload
Can't delay 2: the overload has already lasted that long.
Can't delay 86400.01: the number is out of range.
 125.50 s  48.87 Hz, 212.0 kW
  big      online    212.0 kW  1466 rpm  100% warm   58.0 L/h    0.83 L used
  small    stopped     0.0 kW     0 rpm    0% warm    0.0 L/h    0.00 L used
  clinic   on         18.0 kW
  village  on        149.0 kW
  harbor   on         45.0 kW
  resort   SHED        0.0 kW  (would draw 31.2)
  reserve            -12.0 kW
  alarm    station: low reserve, from 100.01 s, acknowledged
  alarm    big: overload, from 124.50 s, RINGING
  timer    shedding: overload, 6.00 s left
  timer    big: overload, 8.00 s left
  delay    shedding: overload, 8.00 s
 125.50 s  48.87 Hz, 212.0 kW
  big      online    212.0 kW  1466 rpm  100% warm   58.0 L/h    0.83 L used
  small    stopped     0.0 kW     0 rpm    0% warm    0.0 L/h    0.00 L used
  clinic   on         18.0 kW
  village  on        149.0 kW
  harbor   on         45.0 kW
  resort   SHED        0.0 kW  (would draw 31.2)
  reserve            -12.0 kW
  alarm    station: low reserve, from 100.01 s, acknowledged
  alarm    big: overload, from 124.50 s, RINGING
  timer    big: overload, 8.00 s left
  delay    shedding: overload, off
 133.50 s  TRIP big: overload, at 48.88 Hz and 212.0 kW
 133.50 s  BLACKOUT, at 48.88 Hz and 212.0 kW
 135.50 s  the grid is dead
  big      TRIPPED     0.0 kW  1391 rpm   99% warm    0.0 L/h    0.95 L used
  small    stopped     0.0 kW     0 rpm    0% warm    0.0 L/h    0.00 L used
  clinic   on          0.0 kW  (would draw 18.1)
  village  on          0.0 kW  (would draw 149.3)
  harbor   on          0.0 kW  (would draw 45.5)
  resort   SHED        0.0 kW  (would draw 32.2)
  reserve              0.0 kW
  alarm    big: overload, from 124.50 s, RINGING
