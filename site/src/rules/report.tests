import ./examples { short_outage, timeouts }

test "a report has each kind under one heading, whichever bookmark comes first" {
  log = Logbook(short_outage)
  (a, b) = each((2, 12), (12, 2))
  expect Report(log, a, b).as_text(log) == """
    From 03:00:02, line 3 to 03:02:16, line 17
    2 min 14 s, 15 lines

    Began:
    - INFO started (First at 03:02:16)

    Stopped:
    - INFO mailed receipt * (Last at 03:00:07, never seen again)

    Began and stopped:
    - WARN pool is *% full (From 03:00:05 to 03:00:11, never seen again)
    - ERROR order * failed | java.sql.SQLException: no connection (From 03:00:08 to 03:00:09, never seen again)

    """
}

test "a log with no times is reported by its lines" {
  log = Logbook("beat\n".repeat(10) + "stall\nwait\nwait\nbeat\n")
  report = Report(log, 5, 12)
  expect report.totals() == "2 kinds of message began, and 2 stopped."
  expect report.elapsed_ms is none
  expect report.findings.map(finding => finding.note)
    == ["Once, at line 11", "First at line 12", "Last at line 10, back at line 14"]
}

test "a kind that came back is listed as such, and under its other heading too" {
  log = Logbook("beat\n".repeat(10) + "stall\n  at f\nwait\nbeat\n")
  report = Report(log, 12, 0)
  expect report.totals() == "3 kinds of message began, and 2 stopped. 1 paused and came back."
  expect report.as_text(log) == """
    From line 1 to line 14
    14 lines

    Began:
    - beat (First at line 1)

    Paused and came back:
    - beat (Last at line 10, back at line 14, 4 lines)

    Began and stopped:
    - stall (Once, at line 11)
    - wait (Once, at line 13)

    """
}

test "the summary gives a level that a kind's pattern doesn't show" {
  log = Logbook("\{\"level\":30}\n\{\"level\":50}")
  expect Report(log, 0, 1).as_text(log).lines().filter(line => line.starts_with("-"))
    == [`- [error] {"level":*} (First at line 2)`, `- {"level":*} (Once, at line 1)`]
}

type Word = up | down | slow | gone

test "a kind is only listed again for a pause, and each finding points at one of its entries" (
  words: List<Word>,
  a: u8,
  b: u8,
) {
  log = Logbook("up\n".repeat(10) + words.map(word => word.name).join("\n"))
  report = Report(log, Int(a) % log.entries.size, Int(b) % log.entries.size)
  listings = report.findings.map(finding => (finding.kind, finding.heading is :came_back))
  expect Set.of(listings).size == listings.size
  for finding in report.findings {
    expect report.from <= finding.entry <= report.to
    expect log.census.kind_of[finding.entry] == finding.kind
  }
}

// The line that "Surged" goes to, and its note, with bookmarks on two lines.
fn surged_between(plan: Str, a: Int, b: Int) -> Text {
  log = Logbook(timeouts(plan))
  Report(log, a - 1, b - 1)
    .under(:surged)
    .map(finding => "{log.line_number(finding.entry)}: {finding.note}")
    .join("; ")
}

const first_wave =
  "603: From 03:10:00 to 03:10:29, 30 entries, up to 30 a minute, usually at most 1"

const second_wave =
  "1233: From 03:20:00 to 03:20:39, 40 entries, up to 40 a minute, usually at most 1"

test surged_between {
  "0:1 10:30 20:40", 1, 1871   => second_wave
  "0:1 10:30 20:40", 640, 1233 => second_wave
  "0:1 10:30 20:40", 600, 603  => first_wave
  "0:1 10:30 20:40", 700, 661  => first_wave
  "0:1 10:30 20:40", 605, 605  => first_wave
  "0:1 10:30 20:40", 662, 1232 => ""
  "0:1 10:30 20:40", 604, 604  => ""

  // The earlier wins a tie, and a kind's entries outside its surges don't count.
  "0:1 10:30 20:30", 1, 1861   => first_wave
  "0:1 10:30 11:5", 662, 1800  => ""
}

test "Surged comes just after Began in the summary, and last in the totals" {
  log = Logbook("03:00:00 a\n".repeat(10) + "03:09:00 a\n".repeat(1200))
  report = Report(log, 0, 1209)
  expect report.totals()
    == "1 kind of message began, and 0 stopped. 1 paused and came back. 1 surged."
  expect report.as_text(log) == """
    From 03:00:00, line 1 to 03:09:00, line 1,210
    9 min, 1,210 lines

    Began:
    - a (First at 03:00:00)

    Surged:
    - a (From 03:09:00 to 03:09:00, 1,200 entries, up to 1,200 a minute, usually at most 10)

    Paused and came back:
    - a (Last at 03:00:00, back at 03:09:00, 9 min)

    """
}

test "kinds of one level are under Surged in the order of their surges" {
  log = Logbook("03:00:00 a\n03:00:00 b\n" + "03:09:00 b\n".repeat(20) + "03:09:00 a\n".repeat(30))
  expect Report(log, 0, 51).under(:surged).map(finding => finding.entry) == [2, 22]
}
