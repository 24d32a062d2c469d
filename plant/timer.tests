// Takes an x for each bad tick, and returns the same with a ! for each that trips.
fn marked(limit: Int, ticks: Str) -> Text {
  var timer = Timer.new(limit), marks = ""
  for tick in ticks.chars {
    marks.push_char(if timer.observe(tick == 'x') { '!' } else { tick })
  }

  marks
}

test marked {
  1, ".x.xx"    => ".!.!!"
  3, "xxx"      => "xx!"
  3, "xx.xx.xx" => "xx.xx.xx"
  3, "xx.xxx."  => "xx.xx!."
  3, "xxxxxxx"  => "xx!xx!x"
}
