// Turns a log into the rows that the page draws. Other code proposes what to fold, and this file
// decides, so the spec's rules hold at every zoom and after any unfolding.
import ./logbook { Logbook }
import ./spans { Span, tiles }

part folding_proofs

// A row is either one visible line of an entry, or a band that stands for several whole entries.
pub data Row { lines: Span, entries: Span }

pub fn Row.is_band(self) -> Bool { @entries.end > @entries.start + 1 }

pub fn visible_lines(rows: [Row]) -> Int { rows.count(row => not row.is_band()) }

pub fn folded_lines(rows: [Row]) -> Int {
  rows.sum(row => if row.is_band() { row.lines.size() } else { 0 })
}

// `proposed[i]` asks for entry i to be folded together with the one before it.
pub fn fold(log: Logbook, proposed: [Bool]) -> List<Row> {
  require proposed.size == log.entries.size

  // Visible lines plus folded counts equal the lines in the log.
  claim visible_lines(result) + folded_lines(result) == log.lines.size

  // Putting each row's lines in its place restores the original text and order.
  claim every row in result { row.lines.start < row.lines.end <= log.lines.size }
  claim result.flat_map(row => log.lines[row.lines.start..row.lines.end]) == log.lines

  // Asking for nothing to be folded shows every line.
  claim if not proposed.has(true) {
    every row in result { not row.is_band() }
  }

  claim every row in result {
    every at, entry in log.entries {
      if row.is_band() and entry.start < row.lines.end and row.lines.start < entry.end {
        // An entry is folded whole, with its stack trace.
        row.lines.start <= entry.start
          and entry.end <= row.lines.end
          // Its kind has appeared before.
          and log.census.kind_of[..at].has(log.census.kind_of[at])
          // No silence is hidden.
          and not log.follows_silence[at]
      }
    }
  }

  joins = List.filled_by(proposed.size, entry => {
    entry > 0 and proposed[entry] and may_fold(log, entry - 1) and may_fold(log, entry)
  })

  rows = rows_of(log, joins)
  proof counts_add_up(rows)
  proof unfolds_in_order(rows, log.lines)
  proof spans.tiles_are_in_order(log.entries, log.lines.size)
  rows
}

// The last words before a silence stay in sight too, as do the first words after it.
fn may_fold(log: Logbook, entry: Size) -> Bool {
  not log.census.is_first(entry)
    and not log.follows_silence[entry]
    and log.follows_silence.get(entry + 1) != true
}

fn rows_of(log: Logbook, joins: [Bool]) -> List<Row> {
  proved require joins.size == log.entries.size
  claim is_chain(result) and end_of(result) == log.lines.size
  claim every row in result {
    if row.is_band() { is_joined_run(row, log.entries, joins) }
  }

  var rows = List<Row>()
  runs = spans.runs(joins)
  for at, run in runs {
    invariant is_chain(rows)
    invariant end_of(rows) == if at == 0 { 0 } else { log.entries[runs[at - 1].end - 1].end }

    lines = Span { start: log.entries[run.start].start, end: log.entries[run.end - 1].end }
    if run.size() > 1 {
      rows.push(Row { lines, entries: run })
    } else {
      for line in lines.start..lines.end {
        invariant is_chain(rows) and end_of(rows) == line

        rows.push(Row { lines: Span { start: line, end: line + 1 }, entries: run })
      }
    }
  }

  rows
}

// The place of the row that shows or hides a line.
pub fn row_of_line(rows: [Row], line: Int) -> Int {
  rows.partition_point(row => row.lines.end <= line)
}
