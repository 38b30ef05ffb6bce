import ./examples { short_outage }

// Writes a visible line as its number, and a band as its count in brackets.
fn sketch(zoom: Zoom, kept_entries: [Int]) -> Text {
  rows = zoom.rows(Logbook(short_outage), List.filled_by(16, entry => kept_entries.has(entry)))
  rows.map(row => if row.is_band() { "[{row.lines.size()}]" } else { "{row.lines.end}" }).join(" ")
}

test sketch {
  :every_line, [] => "1 2 3 4 5 6 7 8 9 10 11 12 13 14 15 16 17 18 19 20"
  :repeats, []    => "1 2 [2] 5 6 7 8 9 10 11 12 13 14 15 16 17 [3]"
  :problems, []   => "1 2 [3] 6 [2] 9 10 11 12 13 14 15 16 17 [3]"
  :firsts, []     => "1 2 [3] 6 [2] 9 10 11 [4] 16 17 [3]"
  :firsts, [2, 9] => "1 2 3 [2] 6 [2] 9 10 11 12 13 14 15 16 17 [3]"
}

test "a common error is in sight among the problems, but isn't rare" {
  log = Logbook("INFO up\nERROR down\n".repeat(4))
  expect Zoom.problems.rows(log, List.filled(8, false)).size == 8
  expect Zoom.rare.rows(log, List.filled(8, false)).size == 3
}

table Message | text: Str {
  served      | "INFO served 1"
  mailed      | "INFO mailed 2"
  slow        | "WARN slow"
  crashed     | "ERROR crashed\nAError: x\n  at f"
}

test "zooming out only folds more, and never what's kept" (messages: List<Message>, kept_at: u8) {
  log = Logbook(messages.map(message => message.text).join("\n"))
  expect log.entries.size == messages.size
  kept = List.filled_by(messages.size, entry => entry == kept_at)

  var was_folded = List.filled(messages.size, false)
  for zoom in Zoom.all {
    rows = zoom.rows(log, kept)
    for entry, message in messages {
      is_folded = rows.any(row => row.is_band() and row.entries.has(entry))
      expect is_folded or not was_folded[entry]
      expect not is_folded or (messages[..entry].has(message) and not kept[entry])
      was_folded[entry] = is_folded
    }
  }
}
