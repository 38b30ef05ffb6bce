import time

import ./examples { short_outage }
import ./helpers { When, spellings }

test "a short outage is read into entries, kinds and a silence" {
  log = Logbook(short_outage)
  expect (log.lines.size, log.entries.size) == (20, 16)
  expect log.census.kinds.map(kind => "{log.line_number(kind.first)}: {kind.count} {kind.pattern}")
    == [
      "1: 8 INFO served order * in *",
      "2: 3 INFO mailed receipt *",
      "6: 2 WARN pool is *% full",
      "9: 2 ERROR order * failed | java.sql.SQLException: no connection",
      "17: 1 INFO started",
    ]
  expect log.follows_silence == List.filled_by(16, entry => entry == 12)
  expect log.gaps[12] == 125_000
  expect log.elapsed_ms(1, 15) == 138_000
}

test "a new exception under a familiar message is a new kind" {
  log = Logbook("failed\nAError: x\n  at f\nfailed\nBError: x\n  at f\nfailed\nAError: x\n  at g")
  expect log.census.kind_of == [0, 1, 0]
}

test "a timestamp is no part of a kind, wherever it stands" {
  log = Logbook(
    each(
      "Jan 31 23:59:59 up\nFeb  1 00:00:00 up",
      "a [31/Jan/2027:23:59:59 +0000] up\r\na [01/Feb/2027:00:00:00 +0000] up",
    )
  )
  expect log.census.kind_of == [0, 0]
  expect log.elapsed_ms(0, 1) == 1000
}

test "any text can be read, and none of it is lost" (pieces: List<Text>) {
  text = pieces.join(each("\n", "\r\n", "\n07:00:00"))
  expect Logbook(text).lines.join("") == text
}

test "times have their dates in a log that lasts a day or more" {
  expect Logbook("2027-01-08 03:00:00 a\n2027-01-09 02:59:59 b").moment_of(1) == "02:59:59"
  expect Logbook("2027-01-08 03:00:00 a\n2027-01-09 03:00:00 b").moment_of(1) == "Jan 9 03:00:00"
}

test "colors are no part of a kind" {
  expect Logbook("\u{1b}[1;31mERROR\u{1b}[0m down").census.kinds[0].pattern == "ERROR down"
}

test "Node's gray frames are frames, and a red level is a level" {
  (text, sizes) = each(
    ("failed\nError: x\n  at f\n\u{1b}[90m  at g (node:a:1:2)\u{1b}[39m\nup\nup", [4, 1, 1]),
    ("up\nError: refused\n\u{1b}[31mERROR\u{1b}[0m b\nBoom: x\n  at f", [1, 1, 3]),
  )
  expect Logbook(text).entries.map(entry => entry.size()) == sizes
}

test "a message on an indented line is part of its kind, as .NET writes it" {
  log = Logbook("""
    03:00:00 info: Shop.Orders[0]
          order 5 placed
    03:00:01 info: Shop.Orders[0]
          order 6 placed
    03:00:02 info: Shop.Orders[0]
          the gateway is down
    """)
  expect log.census.kind_of == [0, 0, 1]
}

// The time from one line to the next, in a log that's read on 8 January 2027.
fn time_between(first: Str, second: Str) -> Text {
  log = Logbook("{first}\n{second}", now: Moment.from_ms(1_799_400_000_000))
  wording.duration(log.elapsed_ms(0, 1) else return "none")
}

test time_between {
  "Jan 7, 2027 6:00:00 PM up", "Jan 8, 2027 9:00:00 AM up"         => "15 h"
  "01/07/2027 18:00:00 up", "01/08/2027 09:00:00 up"               => "15 h"
  "[Wed Feb 28 12:00:00 2024] up", "[Fri Mar 01 12:00:00 2024] up" => "2 d"
}

test "a date in numbers may have its day or its month first" (start: u16) {
  form = each("M/D/Y", "D/M/Y", "D.M.Y", "M-D-Y")
  lines = [0, 1, 3].map(days => {
    date = time.Date.from_day_number(17_000 + Int(start) % 8000 + days)
    written = form.replace("M", "{date.month}").replace("D", date.day.zero_pad(2))
    "{written.replace("Y", "{date.year}")} 03:00:00 up\n"
  })

  expect Logbook(lines.join("")).gaps == [0, 24h.ms(), 48h.ms()]
}

test "a guessed year or date adds no time to a log" {
  expect time_between("Feb 28 23:59:59 up", "Feb 29 00:00:01 up") == "2 s"
  expect time_between("03:00:00 setting up the logger", "2026-06-01 03:00:02 up") == "2 s"
}

test "the time between two lines doesn't depend on the day that they're read" (today: u16) {
  now = Moment.from_ms((18_000 + Int(today) % 8000) * 24h.ms())
  for day in 19_722..20_089 {
    (eve, date) = (time.Date.from_day_number(day), time.Date.from_day_number(day + 1))
    syslog = [eve, date].map(it => "{time.month_names[it.month - 1][..3]} {it.day.zero_pad(2)}")
    for (first, second) in [(syslog[0], syslog[1]), ("", syslog[1]), (syslog[0], "{date}")] {
      expect Logbook("{first} 23:59:59 a\n{second} 00:00:01 b", now: now).elapsed_ms(0, 1) == 2000
    }
  }
}

test "the change to summer time takes no time when the zone is named" {
  expect time_between("2026-03-29 01:59:59 CET up", "2026-03-29 03:00:00 CEST up") == "1 s"
}

test "a notice between dashes changes no time, wherever it is and whatever it names" (when: When) {
  (place, prefix, ending) = (each(0..3), each("", "web-1  | "), each("\n", "\r\n"))
  for spelling in spellings(when) {
    var texts: List<Text> = ["Jan 08 03:00:00 up", "Jan 08 03:00:01 -- up --"]
    times = Logbook(texts.join("\n")).times
    texts.insert(place, "-- Journal begins at {spelling}. --")
    log = Logbook(texts.map(text => "{prefix}{text}{ending}").join(""))
    expect log.times.filter(found => found is not none) == times and log.duration_ms == 1000
  }
}

test "a line with dashes at only one end keeps its time" {
  expect time_between(each("-- at 03:00:00", "at 03:00:00 --", "--- 03:00:00 ---"), "03:00:07 up")
    == "7 s"
}
