import ./examples { short_outage }

test "ticks fall on round times and round line numbers" {
  log = Logbook("03:00:07 a\n03:00:50 b\n03:01:47 c")
  ticks = Scale(log, :time).ticks(log)
  expect ticks.map(tick => "{tick.label} {(tick.x * 100.0).to_fixed(0)}")[..2]
    == ["03:00:15 8", "03:00:30 23"]
  expect ticks.last()?.label == "03:01:45"

  outage = Logbook(short_outage)
  expect Scale(outage, :line).ticks(outage).map(tick => tick.label) == ["5", "10", "15", "20"]
}

test "a point in a silence belongs to the nearer side, and one off the strip to that end" {
  scale = Scale(Logbook(short_outage), :time)
  expect [-1.0, 0.3, 0.7, 2.0].map(x => scale.entry_at(x)) == [0, 11, 12, 15]
}

test "a log in which no time passes goes by line" {
  expect Scale(Logbook(each("a\nb", "03:00:00 a", "03:00:01 a\n03:00:00 b")), :time).axis == :line
}

test "entries lie in order on the strip, however their times jump about" (times: List<Moment?>) {
  log = Logbook(times.map(time => if time is some(at) { "{at} up" } else { "up" }).join("\n"))
  scale = Scale(log, :time)
  expect scale.positions == scale.positions.sorted()
  for entry in 0..log.entries.size { expect 0.0 <= scale.x_of(entry) <= 1.0 }
  expect scale.ticks(log).size <= 9
}
