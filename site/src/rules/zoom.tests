import ./examples { noisy_log, short_outage, timeouts }

// Writes a visible line as its number, and a band as its count in brackets.
fn outline(rows: [Row]) -> Text {
  rows.map(row => if row.is_band { "[{row.lines.size()}]" } else { "{row.lines.end}" }).join(" ")
}

fn sketch(zoom: Zoom, kept_entries: [Int]) -> Text {
  kept = List.filled_by(16, entry => kept_entries.has(entry))
  outline(zoom.rows(Logbook(short_outage), kept, Set()))
}

test sketch {
  :every_line, [] => "1 2 3 4 5 6 7 8 9 10 11 12 13 14 15 16 17 18 19 20"
  :repeats, []    => "1 2 [2] 5 6 7 8 9 10 11 12 13 14 15 16 17 [3]"
  :problems, []   => "1 2 [3] 6 [2] 9 10 11 12 13 14 15 16 17 [3]"
  :firsts, []     => "1 2 [3] 6 [2] 9 10 11 [4] 16 17 [3]"
  :firsts, [2, 9] => "1 2 3 [2] 6 [2] 9 10 11 12 13 14 15 16 17 [3]"
}

test "a common error is in sight among the problems, but isn't rare" {
  log = Logbook("INFO up\nERROR down\n".repeat(4))
  expect Zoom.problems.rows(log, List.filled(8, false), Set()).size == 8
  expect Zoom.rare.rows(log, List.filled(8, false), Set()).size == 3
}

table Message | text: Str {
  served      | "INFO served 1"
  mailed      | "INFO mailed 2"
  slow        | "WARN slow"
  crashed     | "ERROR crashed\nAError: x\n  at f"
}

test "zooming out only folds more, and never what's kept" (messages: List<Message>, kept_at: u8) {
  log = Logbook(messages.map(message => message.text).join("\n"))
  expect log.entries.size == messages.size
  kept = List.filled_by(messages.size, entry => entry == kept_at)

  var was_folded = List.filled(messages.size, false)
  for zoom in Zoom.all {
    rows = zoom.rows(log, kept, Set())
    for entry, message in messages {
      is_folded = rows.any(row => row.is_band and row.entries.has(entry))
      expect is_folded or not was_folded[entry]
      expect not is_folded or (messages[..entry].has(message) and not kept[entry])
      was_folded[entry] = is_folded
    }
  }
}

fn muted_sketch(text: Str, zoom: Zoom, muted_kinds: [Size]) -> Text {
  log = Logbook(text)
  outline(zoom.rows(log, List.filled(log.entries.size, false), Set.of(muted_kinds)))
}

test muted_sketch {
  noisy_log, :every_line, [1]    => "1 2 3 4 5 [1] 7 [2] 10 [1] 12 13 14"
  noisy_log, :repeats, [1]       => "1 2 3 [2] [1] 7 [2] 10 [1] 12 [2]"
  noisy_log, :problems, [1]      => "1 2 3 [6] 10 [1] 12 [2]"
  noisy_log, :rare, [1]          => "1 2 3 [11]"
  noisy_log, :firsts, [1]        => "1 2 3 [11]"
  noisy_log, :every_line, [1, 2] => "1 2 3 4 5 [1] 7 [5] 13 14"
}

test "muting every kind still leaves the first appearances, the surges and the silences" {
  zoom = each(Zoom.all)
  expect muted_sketch(short_outage, zoom, [0, 1, 2, 3, 4]) == "1 2 [3] 6 [2] 9 10 11 [4] 16 17 [3]"
  expect muted_sketch(timeouts("0:1 10:30 11:30"), zoom, [0, 1]) == "1 2 [600] 603 [1258]"
}

// The outline that the rules in README.md give, for a short log with no times.
fn model_outline(zoom: Zoom, messages: [Message], kept: [Bool], muted: [Message]) -> Text {
  var parts = List<Text>(), line = 0, band = 0
  for at, message in messages {
    size = message.text.lines().size
    joins_next = model_joins(zoom, messages, kept, muted, at + 1)
    if band > 0 or joins_next or (muted.has(message) and is_free(messages, kept, at)) {
      band += size
    } else {
      for own in 1..=size { parts.push("{line + own}") }
    }

    if band > 0 and not joins_next { parts.push("[{replace(edit band, 0)}]") }
    line += size
  }

  parts.join(" ")
}

fn is_free(messages: [Message], kept: [Bool], at: Int) -> Bool {
  at < messages.size and messages[..at].has(messages[at]) and not kept[at]
}

fn model_joins(zoom: Zoom, messages: [Message], kept: [Bool], muted: [Message], at: Int) -> Bool {
  if not (is_free(messages, kept, at - 1) and is_free(messages, kept, at)) { return false }
  pair = messages[at - 1..at + 1]
  if pair[0] == pair[1] and zoom is not :every_line { return true }
  pair.all(message => {
    is_common = messages.count(other => other == message) > 2
    muted.has(message)
      or zoom is :firsts
      or (zoom is :rare and is_common)
      or (zoom is :problems and is_common and message.text.starts_with("INFO"))
  })
}

test "any mutes fold what the model does" (
  messages: List<Message>,
  kept_at: u8,
  one: Message?,
  other: Message?,
) {
  log = Logbook(messages.map(message => message.text).join("\n"))
  kept = List.filled_by(messages.size, entry => entry == kept_at % 16)
  muted = [one, other].filter_map(message => message)
  kinds = Set.of(muted.filter_map(message => log.census.kind_of[try messages.find(message)]))
  for zoom in Zoom.all {
    expect outline(zoom.rows(log, kept, kinds)) == model_outline(zoom, messages, kept, muted)
  }
}
