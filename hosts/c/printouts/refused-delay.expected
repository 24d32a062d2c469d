 100.00 s  49.47 Hz, 153.0 kW
  big      online    153.0 kW  1484 rpm  100% warm   43.2 L/h    0.46 L used
  small    stopped     0.0 kW     0 rpm    0% warm    0.0 L/h    0.00 L used
  clinic   on         18.0 kW
  village  on         60.0 kW
  harbor   on         45.0 kW
  resort   on         30.0 kW
  reserve             47.0 kW
 100.01 s  ALARM station: low reserve
 111.00 s  ALARM big: overload
Can't delay 2: the overload has already lasted that long.
 113.01 s  SHED resort: overload, at 48.88 Hz and 30.0 kW
 113.01 s  48.88 Hz, 182.0 kW
  big      online    182.0 kW  1466 rpm  100% warm   58.0 L/h    0.65 L used
  small    stopped     0.0 kW     0 rpm    0% warm    0.0 L/h    0.00 L used
  clinic   on         18.0 kW
  village  on        119.0 kW
  harbor   on         45.0 kW
  resort   SHED        0.0 kW  (would draw 30.0)
  reserve             18.0 kW
  alarm    station: low reserve, from 100.01 s, acknowledged
  alarm    big: overload, from 111.00 s, RINGING
  timer    big: overload, 6.99 s left
  delay    shedding: overload, 2.00 s
