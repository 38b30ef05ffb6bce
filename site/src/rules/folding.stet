// Turns a log into the rows that the page draws. Other code proposes what to fold, and this file
// decides, so the spec's rules hold at every zoom and after any unfolding.
import ./logbook { Logbook }
import ./spans { Span, tiles }

part folding_proofs

// A row is either one visible line of an entry, or a band that stands for whole entries.
pub data Row { lines: Span, entries: Span, is_band: Bool }

pub fn visible_lines(rows: [Row]) -> Int { rows.count(row => not row.is_band) }

pub fn folded_lines(rows: [Row]) -> Int {
  rows.sum(row => if row.is_band { row.lines.size() } else { 0 })
}

// Nothing of the log is lost, repeated or out of order.
pub spec fn accounts_for(rows: [Row], log: Logbook) -> Bool {
  (every row in rows { row.lines.start < row.lines.end <= log.lines.size })
    // Putting each row's lines in its place restores the original text and order.
    and rows.flat_map(row => log.lines[row.lines.start..row.lines.end]) == log.lines
    and every row in rows { has_its_entries(row, log.entries) }
}

// A band has all the lines of its entries, with their traces. Any other row has one of its entry's.
pub spec fn has_its_entries(row: Row, entries: [Span]) -> Bool {
  if not (row.entries.start < row.entries.end <= entries.size) { return false }
  (start, end) = (entries[row.entries.start].start, entries[row.entries.end - 1].end)
  if row.is_band { return row.lines.start == start and row.lines.end == end }
  row.entries.end == row.entries.start + 1
    and start <= row.lines.start < end
    and row.lines.end == row.lines.start + 1
}

// Its kind has appeared before, it doesn't begin a surge, and it's neither the last before a
// silence nor the first after one.
pub spec fn is_foldable(log: Logbook, entry: Int) -> Bool {
  0 <= entry < log.entries.size
    and log.census.kind_of[..entry].has(log.census.kind_of[entry])
    and not log.surges.begins_at[entry]
    and not log.follows_silence[entry]
    and (entry + 1 == log.entries.size or not log.follows_silence[entry + 1])
}

// A band hides one or more of these lines.
pub spec fn hides(rows: [Row], lines: Span) -> Bool {
  any row in rows {
    row.is_band and lines.start < row.lines.end and row.lines.start < lines.end
  }
}

// One band has this entry and the one before it.
pub spec fn shares_a_band(rows: [Row], entry: Int) -> Bool {
  any row in rows { row.is_band and row.entries.start < entry < row.entries.end }
}

// `proposed[i]` asks for entry i to be folded together with the one before it, and `unwanted[i]`
// for it to be folded even if it's alone in its band.
pub fn fold(log: Logbook, proposed: [Bool], unwanted: [Bool]) -> List<Row> {
  require proposed.size == log.entries.size and unwanted.size == log.entries.size

  // Visible lines plus folded counts equal the lines in the log.
  claim visible_lines(result) + folded_lines(result) == log.lines.size
  claim accounts_for(result, log)

  // Asking for nothing to be folded shows every line.
  claim if not proposed.has(true) and not unwanted.has(true) {
    every row in result { not row.is_band }
  }

  // An entry is folded whole, with its stack trace.
  claim every row in result {
    every entry in log.entries {
      if row.is_band and entry.start < row.lines.end and row.lines.start < entry.end {
        row.lines.start <= entry.start and entry.end <= row.lines.end
      }
    }
  }

  // No line is hidden unless its entry may be folded, and that was asked for.
  claim every at, entry in log.entries {
    if hides(result, entry) {
      is_foldable(log, at) and (proposed[at] or proposed.get(at + 1) == true or unwanted[at])
    }
  }

  // All the rest of what's asked for is folded.
  claim every at in 1..log.entries.size {
    shares_a_band(result, at)
      == (proposed[at] and is_foldable(log, at - 1) and is_foldable(log, at))
  }

  claim every at, entry in log.entries {
    hides(result, entry)
      == (shares_a_band(result, at)
        or shares_a_band(result, at + 1)
        or (unwanted[at] and is_foldable(log, at)))
  }

  joins = List.filled_by(proposed.size, entry => {
    entry > 0 and proposed[entry] and may_fold(log, entry - 1) and may_fold(log, entry)
  })

  rows = rows_of(log, joins, unwanted)
  proof counts_add_up(rows)
  proof unfolds_in_order(rows, log.lines)
  proof spans.tiles_are_in_order(log.entries, log.lines.size)
  rows
}

// The last words before a silence stay in sight too, as do the first words after it.
fn may_fold(log: Logbook, entry: Size) -> Bool {
  claim result == is_foldable(log, entry)

  not log.census.is_first(entry)
    and not log.surges.begins_at[entry]
    and not log.follows_silence[entry]
    and log.follows_silence.get(entry + 1) != true
}

fn rows_of(log: Logbook, joins: [Bool], unwanted: [Bool]) -> List<Row> {
  proved require joins.size == log.entries.size and unwanted.size == log.entries.size
  claim is_chain(result) and end_of(result) == log.lines.size
  claim every row in result {
    has_its_entries(row, log.entries) and is_joined_run(row, joins)
  }

  claim every row in result {
    first = row.entries.start
    row.is_band == (row.entries.size() > 1 or (unwanted[first] and is_foldable(log, first)))
  }

  claim every entry in 1..joins.size {
    if joins[entry] { shares_a_band(result, entry) }
  }

  claim folds_unwanted_before(result, log, unwanted, unwanted.size)

  var rows = List<Row>()
  runs = spans.runs(joins)
  for at, run in runs {
    invariant is_chain(rows)
    invariant end_of(rows) == if at == 0 { 0 } else { log.entries[runs[at - 1].end - 1].end }
    invariant has_bands_before(rows, joins, if at == 0 { 0 } else { runs[at - 1].end })
    invariant folds_unwanted_before(rows, log, unwanted, if at == 0 { 0 } else { runs[at - 1].end })

    lines = Span { start: log.entries[run.start].start, end: log.entries[run.end - 1].end }
    if run.size() > 1 or (unwanted[run.start] and may_fold(log, run.start)) {
      rows.push(Row { lines, entries: run, is_band: true })
    } else {
      for line in lines.start..lines.end {
        invariant is_chain(rows) and end_of(rows) == line

        rows.push(Row { lines: Span { start: line, end: line + 1 }, entries: run, is_band: false })
      }
    }
  }

  rows
}

// The place of the row that shows or hides a line.
pub fn row_of_line(rows: [Row], line: Int) -> Int {
  rows.partition_point(row => row.lines.end <= line)
}
