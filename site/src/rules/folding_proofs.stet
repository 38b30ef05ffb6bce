// The lemmas behind folding's claims. They all rest on the rows forming a chain.
part of folding

spec fn end_of(rows: [Row]) -> Int { rows.last()?.lines.end else 0 }

// Each row starts where the one before it ended, and one that isn't a band has a single line.
spec fn is_chain(rows: [Row]) -> Bool {
  every i, row in rows {
    row.lines.start == (if i == 0 { 0 } else { rows[i - 1].lines.end })
      and row.lines.start < row.lines.end
      and (row.is_band or row.lines.end == row.lines.start + 1)
  }
}

spec fn is_joined_run(row: Row, joins: [Bool]) -> Bool {
  row.entries.end <= joins.size and every i in row.entries.start + 1..row.entries.end { joins[i] }
}

spec fn has_bands_before(rows: [Row], joins: [Bool], end: Int) -> Bool {
  every entry in 1..joins.size {
    if entry < end and joins[entry] { shares_a_band(rows, entry) }
  }
}

spec fn folds_unwanted_before(rows: [Row], log: Logbook, unwanted: [Bool], end: Int) -> Bool {
  every entry in 0..unwanted.size {
    if entry < end and unwanted[entry] and is_foldable(log, entry) {
      any row in rows { row.is_band and row.entries.start <= entry < row.entries.end }
    }
  }
}

proof fn counts_add_up(rows: [Row]) {
  require is_chain(rows)
  claim rows.count(row => not row.is_band)
      + rows.sum(row => if row.is_band { row.lines.size() } else { 0 })
    == end_of(rows)

  if rows.size > 0 { counts_add_up(rows[..rows.size - 1]) }
}

proof fn unfolds_in_order(rows: [Row], lines: [Text]) {
  require is_chain(rows) and end_of(rows) <= lines.size
  claim every row in rows { row.lines.end <= end_of(rows) }
  claim rows.flat_map(row => lines[row.lines.start..row.lines.end]) == lines[..end_of(rows)]

  if rows.size > 0 { unfolds_in_order(rows[..rows.size - 1], lines) }
}
