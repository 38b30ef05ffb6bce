// A claim says nothing of a call that panics, so jumbled logs go through all that the page works
// out.
import ./bands
import ./folding
import ./helpers { picked }
import ./logbook { Logbook }
import ./overview { Overview }
import ./report { Report }
import ./scale { Axis, Scale }
import ./zoom { Zoom }

const scraps: List<Text> = [
  "2027-01-08T03:00:00Z ",
  "0000-01-01 00:00:00+14:00 ",
  "9999-12-31T23:59:60-14:00 ",
  "Feb 29 12:00:00 ",
  "[07:00:00] ",
  "1:00:01 PM",
  "1799377200.250",
  `{"ts": `,
  "Thu ",
  "web-1  | ",
  "web app[7]: ",
  "stderr F ",
  "INFO ",
  "ERROR db: ",
  "Error: x",
  "  at f",
  "\t/a.go:1",
  `  File "a.py"`,
  "Caused by: ",
  "goroutine 1 [running]:",
  "panic: ",
  "^",
  "}",
  "[",
  " ",
  "\r",
  "é",
  "@",
  "user=",
  "\u{1b}[31m",
  "\u{1b}[",
  "01/07/2027 ",
  "Jan 7, 2027 ",
  "Jan 7 ",
  "9:00:00",
  " CET 2027",
  "+02",
  " GMT",
  `"time":"`,
  `"`,
  ",",
  "µ",
  "登",
  "::fe",
  "#011",
  "#0 \{main}",
  "  | ",
  "a.rb:1:in 'f'",
  "0|api |",
  "[pod/a/b]",
  "app[web.1]:",
  "web.1 |",
  "-- ",
  " --",
  ":",
  "\\",
  "FATAL",
  "[alert]",
  "E0108 ",
  `{"level":50`,
  `"GET /" `,
  "status=",
  "502",
  "event=",
  "s3_failed",
  "API | ",
  "2fa |",
  "-ERROR-",
  "-",
  "a.b.",
  "level=",
  "lvl: ",
  "ts=",
  "'",
  "(",
  "]",
  "\{",
]

test "any log can be folded, drawn and compared" (lines: List<List<u8>>, a: u8, b: u8) {
  texts = lines.map(picks => picks.map(pick => picked(scraps, pick)).join(""))
  log = Logbook("{texts.join("\n")}\n".repeat(3))
  total = log.entries.size
  expect log.lines.size == 3 * max(lines.size, 1)

  mutes = [Set<Size>(), Set.of([log.census.kind_of[Int(a) % total]])]
  for (level, muted) in Zoom.all.flat_map(level => mutes.map(muted => (level, muted))) {
    rows = level.rows(log, List.filled(total, false), muted)
    for line in 0..log.lines.size {
      row = rows[folding.row_of_line(rows, line)]
      expect row.lines.has(line) and log.entries[log.entry_of_line(line)].has(line)
    }

    for band in rows.filter(row => row.is_band) {
      kinds = log.census.kind_of[band.entries.start..band.entries.end]
      summary = bands.summarize(log, band.entries)
      expect summary.errors == kinds.count(kind => log.census.kinds[kind].level is :error)
    }
  }

  for axis in Axis.all {
    picture = Overview(log, Scale(log, axis))
    expect picture.columns.sum(column => column.routine + column.warnings + column.errors) == total
    expect picture.marks.all(mark => log.census.is_first(mark.entry))
  }

  expect Report(log, Int(a) % total, Int(b) % total).as_text(log).starts_with("From ")
}

// The times may jump either way, or be missing.
test "any log of floods can be drawn and compared" (bursts: List<(u8, u8)>, a: u16, b: u16) {
  var text = "03:00:00 INFO a\n03:00:00 ERROR b\n"
  for (minute, pick) in bursts {
    time = if minute % 8 == 7 { "" } else { "03:{(minute % 60).zero_pad(2)}:00 " }
    text.add(
      "{time}{if pick % 2 == 0 { "INFO a" } else { "ERROR b" }}\n".repeat(Int(pick) % 5 * 10)
    )
  }

  log = Logbook(text)
  all = log.surges.of_kind.flat_map(found => found)
  for axis in Axis.all {
    scale = Scale(log, axis)
    expect Overview(log, scale).lanes.sum(lane => lane.surges.size) == all.size
    expect overview.surge_marks(log, scale, 0.02).all(mark => log.surge_at(mark.entry) is not none)
  }

  // A surge's minutes are those of the strip by time.
  positions = Scale(log, :time).positions
  for surge in all {
    expect surge.from == positions[surge.first] / if log.duration_ms > 0 { 60_000 } else { 1000 }
  }

  report = Report(log, Int(a) % log.entries.size, Int(b) % log.entries.size)
  for finding in report.under(:surged) {
    expect log.surge_at(finding.entry).map(surge => log.surge_note(surge)) == finding.note
  }
}
