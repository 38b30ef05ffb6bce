// Puts the comparison of two bookmarks into words.
import ./comparison { Pause, Stop, has_each_kind_once, surges_in }
import ./logbook { Logbook, is_time_across }
import ./surges { Surge }
import ./wording { counted }

pub table Heading   | title: Str {
  began             | "Began"
  surged            | "Surged"
  stopped           | "Stopped"
  came_back         | "Paused and came back"
  began_and_stopped | "Began and stopped"
  unclear           | "Too near the log's end to tell"
}

// `entry` is the place to look at: where the kind or its surge began, or else where it stopped or
// paused.
pub data Finding { key kind: Size, heading: Heading, entry: Size, note: Text }

// `lines` counts both of the bookmarked entries.
pub data Report { from: Size, to: Size, elapsed_ms: Int?, lines: Int, findings: List<Finding> }

// The kind is under this heading, or under "Began and stopped".
spec fn lists(findings: [Finding], kind: Size, heading: Heading) -> Bool {
  any finding in findings {
    finding.kind == kind and (finding.heading == heading or finding.heading is :began_and_stopped)
  }
}

spec fn has_stopped(stops: [Stop], kind: Size) -> Bool {
  any stop in stops { stop.kind == kind and stop.fate is not :unclear }
}

// The bookmarks may be in either order.
pub fn Report.new(log: Logbook, a: Size, b: Size) -> Report {
  require a < log.entries.size and b < log.entries.size
  claim result.from == min(a, b) and result.to == max(a, b)
  claim is_time_across(log.times[min(a, b)..max(a, b) + 1], result.elapsed_ms)

  // A kind is said to have begun just if it first appears between the bookmarks.
  claim every id, kind in log.census.kinds {
    lists(result.findings, id, :began) == (min(a, b) <= kind.first <= max(a, b))
  }

  // It's said to have stopped just if it's gone or paused.
  claim every id in 0..log.census.kinds.size {
    lists(result.findings, id, :stopped)
      == has_stopped(comparison.stopped(log, min(a, b), max(a, b)), id)
  }

  // It's said to have paused and come back just if it has.
  claim every id in 0..log.census.kinds.size {
    (any finding in result.findings { finding.kind == id and finding.heading is :came_back })
      == any pause in comparison.came_back(log, min(a, b), max(a, b)) { pause.kind == id }
  }

  // It's said to have surged just if an entry of one of its surges is between the bookmarks.
  claim every id, own in log.surges.of_kind {
    (any finding in result.findings { finding.kind == id and finding.heading is :surged })
      == any surge in own { surges_in(log, surge, min(a, b), max(a, b)) }
  }

  (from, to) = (min(a, b), max(a, b))
  stops = comparison.stopped(log, from, to)
  Report {
    from,
    to,
    elapsed_ms: log.elapsed_ms(from, to),
    lines: log.entries[to].end - log.entries[from].start,
    findings: began_findings(log, comparison.began(log, from, to), stops)
      + surged_findings(log, from, to)
      + stopped_findings(log, from, stops)
      + comparison.came_back(log, from, to).map(pause => came_back_finding(log, pause)),
  }
}

// A kind that stops too is under "Began and stopped".
fn began_findings(log: Logbook, begun: [Size], stops: [Stop]) -> List<Finding> {
  proved require has_each_kind_once(stops)
  proved require every stop in stops {
    stop.fate is not :unclear or log.census.kind_of.count_of(stop.kind) != 1
  }

  claim result.size == begun.size
  claim every at, kind in begun {
    result[at].kind == kind
      and result[at].heading
        == if has_stopped(stops, kind) { Heading.began_and_stopped } else { Heading.began }
  }

  stop_of = Map.of(stops, stop => (stop.kind, stop))
  prove every stop in stops { stop_of.get(stop.kind) == stop }
  prove every kind, stop in stop_of {
    stop.kind == kind and any other in stops { other == stop }
  }

  begun.map(kind => began_finding(log, kind, stop_of.get(kind)))
}

fn began_finding(log: Logbook, kind: Size, ending: Stop?) -> Finding {
  claim result.kind == kind and result.heading is :began | :began_and_stopped
  claim (result.heading is :began_and_stopped)
    == (ending is some(stop) and (stop.fate is not :unclear or log.census.kinds[kind].count == 1))

  (entry, count) = (log.census.kinds[kind].first, log.census.kinds[kind].count)
  since = log.moment_of(entry)
  (heading, note) = match ending {
    some(_) if count == 1 => (Heading.began_and_stopped, "Once, at {since}")
    some(stop) if stop.fate != :unclear =>
      (Heading.began_and_stopped, "From {since} to {stop_note(log, stop)}")
    else => (Heading.began, "First at {since}")
  }

  Finding { kind, heading, entry, note }
}

fn surged_findings(log: Logbook, from: Size, to: Size) -> List<Finding> {
  proved require from <= to < log.entries.size
  claim every finding in result { finding.heading is :surged }
  claim every id, own in log.surges.of_kind {
    (any finding in result { finding.kind == id })
      == any surge in own { surges_in(log, surge, from, to) }
  }

  comparison.surged(log, from, to).map(surge => surged_finding(log, surge))
}

fn surged_finding(log: Logbook, surge: Surge) -> Finding {
  claim result.kind == log.census.kind_of[surge.first]
    and result.heading is :surged
    and result.entry == surge.first

  kind = log.census.kind_of[surge.first]
  Finding { kind, heading: :surged, entry: surge.first, note: log.surge_note(surge) }
}

// These are the kinds that were known before the stretch. Those too near the end to tell are here
// too.
fn stopped_findings(log: Logbook, from: Size, stops: [Stop]) -> List<Finding> {
  claim every finding in result {
    finding.heading is :unclear
      or (finding.heading is :stopped and has_stopped(stops, finding.kind))
  }

  claim every id, kind in log.census.kinds {
    if kind.first < from and has_stopped(stops, id) { lists(result, id, :stopped) }
  }

  stops
    .filter(stop => log.census.kinds[stop.kind].first < from)
    .map(stop => stopped_finding(log, stop))
}

fn stopped_finding(log: Logbook, stop: Stop) -> Finding {
  claim result.kind == stop.kind
  claim result.heading == if stop.fate is :unclear { Heading.unclear } else { Heading.stopped }

  heading = if stop.fate is :unclear { Heading.unclear } else { Heading.stopped }
  Finding { kind: stop.kind, heading, entry: stop.last, note: "Last at {stop_note(log, stop)}" }
}

fn came_back_finding(log: Logbook, pause: Pause) -> Finding {
  claim result.kind == pause.kind and result.heading is :came_back and result.entry == pause.last

  length = if log.does_time_pass() {
    wording.duration(pause.length)
  } else {
    counted(pause.length, "line")
  }

  note = "Last at {log.moment_of(pause.last)}, back at {log.moment_of(pause.back)}, {length}"
  Finding { kind: pause.kind, heading: :came_back, entry: pause.last, note }
}

fn stop_note(log: Logbook, stop: Stop) -> Text {
  last = log.moment_of(stop.last)
  match stop.fate {
    :gone => "{last}, never seen again"
    :paused(back) => "{last}, back at {log.moment_of(back)}"
    :unclear => last
  }
}

pub fn Report.under(self, heading: Heading) -> List<Finding> {
  @findings.filter(finding => finding.heading == heading)
}

pub fn Report.totals(self) -> Text {
  began = @findings.count(finding => finding.heading is :began | :began_and_stopped)
  stopped = @findings.count(finding => finding.heading is :stopped | :began_and_stopped)
  came_back = @findings.count(finding => finding.heading is :came_back)
  surged = @findings.count(finding => finding.heading is :surged)
  var text = "{counted(began, "kind")} of message began, and {stopped.with_commas()} stopped."
  if came_back > 0 { text.add(" {came_back.with_commas()} paused and came back.") }
  if surged > 0 { text.add(" {surged.with_commas()} surged.") }
  text
}

// The report as plain text, for an incident's notes.
pub fn Report.as_text(self, log: Logbook) -> Text {
  var text = "From {log.place_of(@from)} to {log.place_of(@to)}\n"
  if @elapsed_ms is some(ms) { text.add("{wording.duration(ms)}, ") }
  text.add("{counted(@lines, "line")}\n")

  for heading in Heading.all {
    findings = @under(heading)
    if not findings.is_empty() { text.add("\n{heading.title}:\n") }
    for finding in findings {
      text.add("- {log.census.kinds[finding.kind].as_text()} ({finding.note})\n")
    }
  }

  text
}
