// A log with a line for each letter.
fn letters(text: Str) -> Logbook {
  Logbook(text.bytes.map(letter => "{Char(letter)}\n").join(""))
}

fn began_in(text: Str, from: Size, to: Size) -> Text {
  log = letters(text)
  began(log, from, to).map(id => log.census.kinds[id].pattern).join("")
}

test began_in {
  "abacad", 1, 3 => "bc"
  "abacad", 2, 4 => "c"
  "abacad", 2, 2 => ""
  "abacad", 0, 5 => "abcd"
}

fn stopped_in(text: Str, from: Size, to: Size) -> Text {
  log = letters(text)
  stopped(log, from, to)
    .map(stop => {
      fate = match stop.fate {
        :gone => "gone"
        :paused(back) => "back at {back}"
        :unclear => "unclear"
      }

      "{log.census.kinds[stop.kind].pattern}{stop.last} {fate}"
    })
    .join(", ")
}

test stopped_in {
  "ababaaaaaa", 3, 5      => "b3 gone"
  "ababaaaaaa", 4, 8      => ""
  "ababaaaaaa", 0, 3      => ""
  "aaxaa", 1, 3           => "x2 gone"

  // Every kind has a last appearance, but that doesn't mean that it has stopped.
  "abcabcabc", 0, 8       => "a6 unclear, b7 unclear"

  // A pause has to be long, and to follow a steady rhythm.
  "bbbbbbbbbbaaab", 5, 11 => "b9 back at 13"
  "bbbbbbbbbbaaab", 5, 13 => "a12 unclear"
  "bbbbbbbbbbaaba", 5, 11 => ""
  "bbbaaaaaab", 1, 5      => ""
}

test "a kind that dies after an outage is missed, though the outage was longer" {
  expect stopped_in("b".repeat(50) + "a".repeat(100) + "b".repeat(50) + "a".repeat(50), 190, 210)
    == "b199 gone"
}
