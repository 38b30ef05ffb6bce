// Messages that differ only in their timestamps are of one kind.
import ./helpers { Prefix, When, spellings }
import ./logbook { Logbook }

table Layout | text: Str {
  leading    | "TIME served"
  bracketed  | "[TIME] [core:info] served"
  labeled    | "INFO TIME served"
  access     | "10.0.0.1 - ann [TIME] served"
  json       | `{"time":"TIME","msg":"served"}`
}

test "a message is of one kind whenever it's written, and another message isn't" (
  first: When,
  second: When,
  prefix: Prefix,
  layout: Layout,
) {
  template = "{prefix.text}{layout.text}"
  for form, spelling in spellings(first) {
    (line, later) =
      (template.replace("TIME", spelling), template.replace("TIME", spellings(second)[form]))
    log = Logbook("{line}\n{later}\n{line.replace("served", "denied")}")
    expect log.census.kind_at(0).pattern == log.census.kind_at(1).pattern
    expect log.census.is_first(2)
  }
}

// How many kinds a line makes, with Thu and then Fri in it.
fn kinds_over_midnight(line: Str) -> Int {
  Logbook("{line.replace("DAY", "Thu")}\n{line.replace("DAY", "Fri")}").census.kinds.size
}

test kinds_over_midnight {
  "[2027-01-07 23:59:58 DAY] served"                 => 1
  "\u{1b}[32mDAY Jan 07 23:59:58\u{1b}[0m served"    => 1
  "closed on DAY"                                    => 2
  "DAY backup ran at 23:59:58"                       => 2
  "23:59:58 DAY backup ran"                          => 2
  "backup-DAY 2027-01-07 23:59:58 ran"               => 2
  "[Thu Jan 07 23:59:58.100 2027] DAY backup ran"    => 2
  "[Thu Jan 07 23:59:58.100 2027] closed on DAY"     => 2
  "23:59:58 INFO next run is DAY Jan 07 09:00:00"    => 2
  "10.0.0.1 - DAY [07/Jan/2027:23:59:58 +0000] came" => 2
}
