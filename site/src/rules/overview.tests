// Four minutes long, so that each second has a column.
fn four_minutes() -> Overview {
  log = Logbook("""
    03:00:00 INFO up
    03:00:00 ERROR down
    03:00:01 INFO up
    03:00:03 INFO up
    03:00:03 WARN slow
    03:03:59.999 INFO up
    """)
  Overview(log, Scale(log, :time))
}

test "each entry is counted in its second's column, by its level" {
  var expected = List.filled(240, Column {})
  expected[0] = Column { routine: 1, errors: 1 }
  expected[1] = Column { routine: 1 }
  expected[3] = Column { routine: 1, warnings: 1 }
  expected[239] = Column { routine: 1 }
  expect four_minutes().columns == expected
}

test "a lane joins neighboring columns, and leaves gaps between the others" {
  expect four_minutes().lanes.map(lane => lane.runs.map(run => "{run.start}-{run.end}").join(" "))
    == ["0-2 3-4 239-240", "0-1", "3-4"]
}

test "kinds that begin together share a mark, which has the worst of their levels" {
  expect four_minutes().marks.map(mark => "{mark.entry} {mark.count} {mark.level.name}")
    == ["0 2 error", "4 1 warning"]
}

test "a silence stretches from the entry before it to the one after" {
  expect four_minutes().silences.map(it => "{it.from_x} {it.to_x.to_fixed(3)} {it.ms}")
    == ["0.0125 1.000 236999"]
}
