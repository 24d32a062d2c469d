 100.00 s  49.47 Hz, 153.0 kW
  big      online    153.0 kW  1484 rpm  100% warm   43.2 L/h    0.46 L used
  small    running     0.0 kW  1500 rpm  100% warm    3.0 L/h    0.08 L used  slip +0.53 Hz at -7 deg
  clinic   on         18.0 kW
  village  on         60.0 kW
  harbor   on         45.0 kW
  resort   on         30.0 kW
  reserve             47.0 kW
 100.01 s  ALARM station: low reserve
 111.00 s  ALARM big: overload
 114.00 s  SHED resort: overload, at 48.88 Hz and 30.0 kW
Can't sync small: it's too slow for the grid.
 114.10 s  49.06 Hz, 182.0 kW
  big      online    182.0 kW  1472 rpm  100% warm   57.3 L/h    0.67 L used
  small    running     0.0 kW  1465 rpm  100% warm    3.0 L/h    0.09 L used  slip -0.21 Hz at +161 deg
  clinic   on         18.0 kW
  village  on        119.0 kW
  harbor   on         45.0 kW
  resort   SHED        0.0 kW  (would draw 30.0)
  reserve             18.0 kW
  alarm    station: low reserve, from 100.01 s, acknowledged
  alarm    big: overload, from 111.00 s, RINGING
