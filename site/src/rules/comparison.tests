// A log with a line for each letter.
fn letters(text: Str) -> Logbook {
  Logbook(text.bytes.map(letter => "{Char(letter)}\n").join(""))
}

fn began_in(text: Str, from: Size, to: Size) -> Text {
  log = letters(text)
  began(log, from, to).map(id => log.census.kinds[id].pattern).join("")
}

test began_in {
  "abacad", 1, 3 => "bc"
  "abacad", 2, 4 => "c"
  "abacad", 2, 2 => ""
  "abacad", 0, 5 => "abcd"
}

fn stopped_in(text: Str, from: Size, to: Size) -> Text {
  log = letters(text)
  stopped(log, from, to)
    .map(stop => {
      fate = match stop.fate {
        :gone => "gone"
        :paused(back) => "back at {back}"
        :unclear => "unclear"
      }

      "{log.census.kinds[stop.kind].pattern}{stop.last} {fate}"
    })
    .join(", ")
}

test stopped_in {
  "ababaaaaaa", 3, 5      => "b3 gone"
  "ababaaaaaa", 4, 8      => ""
  "ababaaaaaa", 0, 3      => ""
  "aaxaa", 1, 3           => "x2 gone"

  // Every kind has a last appearance, but that doesn't mean that it has stopped.
  "abcabcabc", 0, 8       => "a6 unclear, b7 unclear"

  // A pause has to be long, and to follow a steady rhythm.
  "bbbbbbbbbbaaab", 5, 11 => "b9 back at 13"
  "bbbbbbbbbbaaab", 5, 13 => "a12 unclear"
  "bbbbbbbbbbaaba", 5, 11 => ""
  "bbbaaaaaab", 1, 5      => ""

  // Nine appearances are too few, and three times the longest gap is too short.
  "bbbbbbbbbaaab", 5, 10  => ""
  "bbbbbbbbbbaab", 5, 11  => ""

  // A kind is overdue at twice its longest gap.
  "babaaa", 0, 5          => "b2 unclear"
  "babaaaa", 0, 6         => "b2 gone"
}

test "a kind that dies after an outage is missed, though the outage was longer" {
  expect stopped_in("b".repeat(50) + "a".repeat(100) + "b".repeat(50) + "a".repeat(50), 190, 210)
    == "b199 gone"
}

test "a pause goes by the clock in a log that has times" {
  beats = List.filled_by(10, second => "03:00:0{second} beat\n").join("")
  (back, fates) = each(("12", List<Fate>()), ("13", [:paused(11)]))
  log = Logbook("{beats}03:00:10 stall\n03:00:{back} beat")
  expect stopped(log, 0, 10).map(stop => stop.fate) == fates
}

test "an error that's still coming in the log's last second hasn't stopped" {
  log = Logbook("03:00:00 up\n{"03:00:02 ERROR down\n".repeat(3)}03:00:02 up")
  expect stopped(log, 0, 4).map(stop => stop.fate) == [:unclear]
}

test "a kind that's back in the next second hasn't paused" {
  log = Logbook("{"03:00:00 beat\n".repeat(10)}03:00:00 up\n03:00:01 beat")
  expect stopped(log, 0, 10).is_empty()
}

test "a log with milliseconds can show a stop within a second" {
  log = Logbook("03:00:00.001 beat\n03:00:00.002 beat\n03:00:00.500 up")
  expect stopped(log, 0, 2).map(stop => stop.fate) == [:gone]
}

fn came_back_in(text: Str, from: Size, to: Size) -> Text {
  log = letters(text)
  came_back(log, from, to)
    .map(pause => "{log.census.kinds[pause.kind].pattern}{pause.last} to {pause.back}")
    .join(", ")
}

test came_back_in {
  // The entries on both sides have to be in the stretch, but the ten appearances needn't be.
  "bbbbbbbbbbaaab", 9, 13              => "b9 to 13"
  "bbbbbbbbbbaaab", 10, 13             => ""
  "bbbbbbbbbbaaab", 9, 12              => ""

  // Nine appearances are too few, and three times the longest gap is too short.
  "bbbbbbbbbaaab", 0, 12               => ""
  "bbbbbbbbbbaab", 0, 12               => ""

  // A second pause has to be over three times as long as the first.
  "bbbbbbbbbbaaabaaab", 0, 17          => "b9 to 13"
  "bbbbbbbbbbaaabaaab", 13, 17         => ""
  "bbbbbbbbbbaaabaaaaaaaaaaaab", 0, 26 => "b13 to 26"
  "bbbbbbbbbbaaabaaaaaaaaaaaab", 0, 25 => "b9 to 13"
}

test "the longest pause comes first, and then the earliest" {
  steady = "ab".repeat(10)
  expect came_back_in("{steady}axxxxxxab", 0, 28) == "b19 to 28, a20 to 27"
  expect came_back_in("{steady}axxxxxxbxa", 0, 29) == "a20 to 29, b19 to 27"
  expect came_back_in("{steady}axxxxxxba", 0, 28) == "b19 to 27, a20 to 28"
}

test "a kind has only been away if that's for over a step of the clock" {
  (back, lengths) = each(("01", List<Int>()), ("02", [2000]), ("00.002", [2]))
  log = Logbook("{"03:00:00 beat\n".repeat(10)}03:00:{back} beat")
  expect came_back(log, 0, 10).map(pause => pause.length) == lengths
}
