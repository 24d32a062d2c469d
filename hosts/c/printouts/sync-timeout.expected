Can't sync small: it's out of phase with the grid.
  90.01 s  50.00 Hz, 0.0 kW
  big      online      0.0 kW  1500 rpm  100% warm    5.0 L/h    0.12 L used
  small    running     0.0 kW  1500 rpm  100% warm    3.0 L/h    0.07 L used  slip +0.00 Hz at +180 deg
  clinic   off         0.0 kW  (would draw 27.0)
  village  off         0.0 kW  (would draw 105.0)
  harbor   off         0.0 kW  (would draw 120.0)
  resort   off         0.0 kW  (would draw 90.0)
  reserve            200.0 kW
