// Puts the comparison of two bookmarks into words.
import ./comparison { Stop }
import ./logbook { Logbook }
import ./wording { counted }

pub table Heading | title: Str {
  began           | "Began"
  stopped         | "Stopped"
  both            | "Began and stopped"
  unclear         | "Too near the log's end to tell"
}

// `entry` is the place to look at: where the kind began, or else where it stopped.
pub data Finding { key kind: Size, heading: Heading, entry: Size, note: Text }

// `lines` counts both of the bookmarked entries.
pub data Report { from: Size, to: Size, elapsed_ms: Int?, lines: Int, findings: List<Finding> }

// The bookmarks may be in either order.
pub fn Report.new(log: Logbook, a: Size, b: Size) -> Report {
  (from, to) = (min(a, b), max(a, b))
  stops = comparison.stopped(log, from, to)
  stop_of = Map.of(stops, stop => (stop.kind, stop))
  newcomers = comparison.began(log, from, to).map(kind => newcomer(log, kind, stop_of.get(kind)))
  veterans =
    stops.filter(stop => log.census.kinds[stop.kind].first < from).map(stop => veteran(log, stop))

  Report {
    from,
    to,
    elapsed_ms: log.elapsed_ms(from, to),
    lines: log.entries[to].end - log.entries[from].start,
    findings: newcomers + veterans,
  }
}

fn newcomer(log: Logbook, kind: Size, ending: Stop?) -> Finding {
  (entry, count) = (log.census.kinds[kind].first, log.census.kinds[kind].count)
  since = log.moment_of(entry)
  (heading, note) = match ending {
    some(_) if count == 1 => (Heading.both, "Once, at {since}")
    some(stop) if stop.fate != :unclear => (Heading.both, "From {since} to {stop_note(log, stop)}")
    else => (Heading.began, "First at {since}")
  }

  Finding { kind, heading, entry, note }
}

fn veteran(log: Logbook, stop: Stop) -> Finding {
  heading = if stop.fate is :unclear { Heading.unclear } else { Heading.stopped }
  Finding { kind: stop.kind, heading, entry: stop.last, note: "Last at {stop_note(log, stop)}" }
}

fn stop_note(log: Logbook, stop: Stop) -> Text {
  last = log.moment_of(stop.last)
  match stop.fate {
    :gone => "{last}, never seen again"
    :paused(back) => "{last}, back at {log.moment_of(back)}"
    :unclear => last
  }
}

pub fn Report.under(self, heading: Heading) -> List<Finding> {
  @findings.filter(finding => finding.heading == heading)
}

pub fn Report.totals(self) -> Text {
  began = @findings.count(finding => finding.heading is :began | :both)
  stopped = @findings.count(finding => finding.heading is :stopped | :both)
  "{counted(began, "kind")} of message began, and {stopped.with_commas()} stopped."
}

// The report as plain text, for an incident's notes.
pub fn Report.as_text(self, log: Logbook) -> Text {
  var text = "From {log.place_of(@from)} to {log.place_of(@to)}\n"
  if @elapsed_ms is some(ms) { text.add("{wording.duration(ms)}, ") }
  text.add("{counted(@lines, "line")}\n")

  for heading in Heading.all {
    findings = @under(heading)
    if not findings.is_empty() { text.add("\n{heading.title}:\n") }
    for finding in findings {
      text.add("- {log.census.kinds[finding.kind].pattern} ({finding.note})\n")
    }
  }

  text
}
