Can't close small: it's too fast for the grid.
 145.00 s  49.62 Hz, 138.0 kW
  big      online    138.0 kW  1489 rpm  100% warm   39.5 L/h    1.00 L used
  small    running     0.0 kW  1491 rpm  100% warm    3.0 L/h    0.05 L used  slip +0.08 Hz at +179 deg
  clinic   on         18.0 kW
  village  on         60.0 kW
  harbor   off         0.0 kW  (would draw 120.0)
  resort   on         60.0 kW
  reserve             62.0 kW
Can't close small: it's out of phase with the grid.
 170.93 s  49.96 Hz, 183.0 kW
  big      online    114.4 kW  1499 rpm  100% warm   33.6 L/h    1.25 L used
  small    online     68.6 kW  1499 rpm  100% warm   20.2 L/h    0.17 L used
  clinic   on         18.0 kW
  village  on         60.0 kW
  harbor   on         45.0 kW
  resort   on         60.0 kW
  reserve            137.0 kW
 175.93 s  TRIP big: emergency stop, at 50.14 Hz and 95.6 kW
 175.94 s  ALARM station: low reserve
 176.49 s  SHED resort: low frequency, at 46.77 Hz and 30.0 kW
 176.69 s  SHED harbor: low frequency, at 46.81 Hz and 45.0 kW
 190.93 s  49.80 Hz, 78.0 kW
  big      TRIPPED     0.0 kW   942 rpm   97% warm    0.0 L/h    1.29 L used
  small    online     78.0 kW  1494 rpm  100% warm   22.5 L/h    0.29 L used
  clinic   on         18.0 kW
  village  on         60.0 kW
  harbor   SHED        0.0 kW  (would draw 48.6)
  resort   SHED        0.0 kW  (would draw 31.4)
  reserve             42.0 kW
  alarm    station: low reserve, from 175.94 s, RINGING
