  10.01 s  ALARM station: low reserve
  10.27 s  SHED resort: low frequency, at 41.17 Hz and 89.0 kW
  10.42 s  ALARM small: low frequency
  10.47 s  SHED harbor: low frequency, at 37.18 Hz and 115.7 kW
  10.67 s  SHED village: low frequency, at 35.86 Hz and 101.3 kW
  10.87 s  SHED clinic: low frequency, at 36.75 Hz and 26.0 kW
  20.00 s  50.00 Hz, 0.0 kW
  big      stopped     0.0 kW     0 rpm    0% warm    0.0 L/h    0.00 L used
  small    online      0.0 kW  1500 rpm   33% warm    3.0 L/h    0.03 L used
  clinic   SHED        0.0 kW  (would draw 26.3)
  village  SHED        0.0 kW  (would draw 102.6)
  harbor   SHED        0.0 kW  (would draw 118.0)
  resort   SHED        0.0 kW  (would draw 90.0)
  reserve             84.0 kW
  alarm    station: low reserve, from 10.01 s, RINGING
  alarm    small: low frequency, from 10.42 s, RINGING
 101.00 s  ALARM small: overload
 104.00 s  SHED village: overload, at 49.87 Hz and 110.0 kW
 119.00 s  SHED village: overload, at 49.40 Hz and 110.0 kW
 123.00 s  SHED village: overload, at 49.87 Hz and 110.0 kW
 125.00 s  TRIP small: overload, at 49.87 Hz and 128.0 kW
 125.00 s  BLACKOUT, at 49.87 Hz and 128.0 kW
Can't start small: it has tripped, so reset it first.
