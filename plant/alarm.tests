// Takes an x for each step with the cause, a dot for each without, and an a to acknowledge.
fn after(events: Str) -> Alarm {
  var alarm = Alarm.quiet, tick = 0
  for event in events.chars {
    if event == 'a' {
      alarm.acknowledge()
    } else {
      tick += 1
      alarm.observe(event == 'x', tick)
    }
  }

  alarm
}

test after {
  "..a"     => :quiet
  "a.x"     => :ringing(2)
  ".xx..x." => :ringing(2)
  ".x.a"    => :acknowledged(2)
  ".xaxxa"  => :acknowledged(2)
  ".xax."   => :quiet
  ".xa.x"   => :ringing(4)
}
