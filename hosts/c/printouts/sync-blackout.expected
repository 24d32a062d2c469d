 100.00 s  49.47 Hz, 153.0 kW
  big      online    153.0 kW  1484 rpm  100% warm   43.2 L/h    0.46 L used
  small    running     0.0 kW  1500 rpm  100% warm    3.0 L/h    0.08 L used  slip +0.53 Hz at -7 deg
  clinic   on         18.0 kW
  village  on         60.0 kW
  harbor   on         45.0 kW
  resort   on         30.0 kW
  reserve             47.0 kW
 100.01 s  ALARM station: low reserve
 111.00 s  ALARM big: overload
 120.00 s  TRIP big: overload, at 48.88 Hz and 212.0 kW
 120.00 s  BLACKOUT, at 48.88 Hz and 212.0 kW
Can't sync small: the grid went dead.
 120.00 s  the grid is dead
  big      TRIPPED     0.0 kW  1466 rpm  100% warm    0.0 L/h    0.76 L used
  small    running     0.0 kW  1466 rpm  100% warm    3.0 L/h    0.10 L used
  clinic   on          0.0 kW  (would draw 18.0)
  village  on          0.0 kW  (would draw 119.0)
  harbor   on          0.0 kW  (would draw 45.0)
  resort   on          0.0 kW  (would draw 30.0)
  reserve              0.0 kW
  alarm    station: low reserve, from 100.01 s, acknowledged
  alarm    big: overload, from 111.00 s, RINGING
  delay    shedding: overload, off
 120.00 s  48.85 Hz, 212.0 kW
  big      TRIPPED     0.0 kW  1466 rpm  100% warm    0.0 L/h    0.76 L used
  small    online    212.0 kW  1466 rpm  100% warm    3.0 L/h    0.10 L used
  clinic   on         18.0 kW
  village  on        119.0 kW
  harbor   on         45.0 kW
  resort   on         30.0 kW
  reserve            -92.0 kW
  alarm    station: low reserve, from 100.01 s, acknowledged
  alarm    big: overload, from 111.00 s, RINGING
  delay    shedding: overload, off
