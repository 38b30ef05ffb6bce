import ./examples { short_outage }

test "a report has each kind under one heading, whichever bookmark comes first" {
  log = Logbook(short_outage)
  (a, b) = each((2, 12), (12, 2))
  expect Report(log, a, b).as_text(log) == """
    From 03:00:02, line 3 to 03:02:16, line 17
    2 min 14 s, 15 lines

    Began:
    - INFO started (First at 03:02:16)

    Stopped:
    - INFO mailed receipt * (Last at 03:00:07, never seen again)

    Began and stopped:
    - WARN pool is *% full (From 03:00:05 to 03:00:11, never seen again)
    - ERROR order * failed | java.sql.SQLException: no connection (From 03:00:08 to 03:00:09, never seen again)

    """
}

test "a log with no times is reported by its lines" {
  log = Logbook("beat\n".repeat(10) + "stall\nwait\nwait\nbeat\n")
  report = Report(log, 5, 12)
  expect report.totals() == "2 kinds of message began, and 2 stopped."
  expect report.elapsed_ms is none
  expect report.findings.map(finding => finding.note)
    == ["Once, at line 11", "First at line 12", "Last at line 10, back at line 14"]
}

test "a kind that came back is listed as such, and under its other heading too" {
  log = Logbook("beat\n".repeat(10) + "stall\n  at f\nwait\nbeat\n")
  report = Report(log, 12, 0)
  expect report.totals() == "3 kinds of message began, and 2 stopped. 1 paused and came back."
  expect report.as_text(log) == """
    From line 1 to line 14
    14 lines

    Began:
    - beat (First at line 1)

    Paused and came back:
    - beat (Last at line 10, back at line 14, 4 lines)

    Began and stopped:
    - stall (Once, at line 11)
    - wait (Once, at line 13)

    """
}

test "the summary gives a level that a kind's pattern doesn't show" {
  log = Logbook("\{\"level\":30}\n\{\"level\":50}")
  expect Report(log, 0, 1).as_text(log).lines().filter(line => line.starts_with("-"))
    == [`- [error] {"level":*} (First at line 2)`, `- {"level":*} (Once, at line 1)`]
}

type Word = up | down | slow | gone

test "a kind is only listed again for a pause, and each finding points at one of its entries" (
  words: List<Word>,
  a: u8,
  b: u8,
) {
  log = Logbook("up\n".repeat(10) + words.map(word => word.name).join("\n"))
  report = Report(log, Int(a) % log.entries.size, Int(b) % log.entries.size)
  listings = report.findings.map(finding => (finding.kind, finding.heading is :came_back))
  expect Set.of(listings).size == listings.size
  for finding in report.findings {
    expect report.from <= finding.entry <= report.to
    expect log.census.kind_of[finding.entry] == finding.kind
  }
}
