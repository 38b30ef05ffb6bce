import time

import ./helpers { picked }
import ./log_clock { LogClock }

// The time of each line, for a log that's read on 8 January 2027.
fn times(lines: [Str]) -> List<Text> {
  var clock = LogClock { previous: 1_799_400_000_000 }
  lines.map(line => {
    stamp = find(line) else return "none"
    time.format_ms(Moment.from_ms(clock.time_of(stamp))).replace("Z", "")
  })
}

fn time_in(line: Str) -> Text { times([line])[0] }

test time_in {
  "2027-01-08T07:12:36.123456Z up"    => "2027-01-08T07:12:36.123"
  "[2026-11-30 23:59:59,5] up"        => "2026-11-30T23:59:59.500"
  "INFO 2026/02/03 04:05:06 up"       => "2026-02-03T04:05:06.000"
  `10.0.0.1 - - [09/Oct/2020:13:15:16 -0700] "GET /"` => "2020-10-09T13:15:16.000"
  "Jan  7 07:12:36 web sshd[1]: up"   => "2027-01-07T07:12:36.000"
  "Dec 28 07:12:36 web sshd[1]: up"   => "2026-12-28T07:12:36.000"
  "07:12:36: up"                      => "2027-01-08T07:12:36.000"
  "1700000000.25 up"                  => "2023-11-14T22:13:20.250"
  `{"msg":"up","time":1700000000123}` => "2023-11-14T22:13:20.123"
  "2027-01-08 12:00:01 AM up"         => "2027-01-08T00:00:01.000"
  "2027-01-08 12:59:59.5 PM up"       => "2027-01-08T12:59:59.500"
  "2027-01-05 1:00:01 PM up"          => "2027-01-05T13:00:01.000"
  "9:00:01 AM up"                     => "2027-01-08T09:00:01.000"
  "15:00:01 PM up"                    => "2027-01-08T15:00:01.000"
  "15:00:01 AM radio is up"           => "2027-01-08T15:00:01.000"
  "03:00:01 PM2 is up"                => "2027-01-08T03:00:01.000"
  "took 1:00:01"                      => "none"
  "link 00:11:22:33:44:55 is up"      => "none"
  "9999999999 bottles"                => "none"
  `{"ts": 1700000000}`                => "2023-11-14T22:13:20.000"
  "07:60:00 up"                       => "none"
  "25:00:00 up"                       => "none"
  ""                                  => "none"
}

test "a log with no dates runs on past midnight, even with a straggler" {
  expect times(["Jan  8 23:59:58", "00:00:01", "23:59:59", "00:00:02"])[1..]
    == ["2027-01-09T00:00:01.000", "2027-01-08T23:59:59.000", "2027-01-09T00:00:02.000"]
}

test "a log with no years runs on into the new year" {
  expect times(["Dec 31 23:59:59", "Jan  1 00:00:01"])
    == ["2026-12-31T23:59:59.000", "2027-01-01T00:00:01.000"]
}

test "a change of zone takes no time" {
  expect times([
    "2026-03-29T01:59:59+01:00", "2026-03-29T03:00:00+02:00", "2026-03-28T20:00:01-0500",
  ]) == ["2026-03-29T01:59:59.000", "2026-03-29T02:00:00.000", "2026-03-29T02:00:01.000"]
}

test "a stamp that's cut short at either end stays inside its line" {
  whole = each("2027-01-08T07:12:36.123+01:00", "08/Jan/2027:07:12:36 +0000", `{"ts":1700000000.5`)
  for from in 0..whole.size {
    for to in from..=whole.size {
      stamp = find(whole[from..to]) else continue
      expect 0 <= stamp.start < stamp.end <= to - from
    }
  }
}

// One moment, in each form that has a whole date.
fn spellings(ms: Int) -> List<Text> {
  (date, hour) = (Date.from_day_number(ms / 86_400_000), ms / 3_600_000 % 24)
  rest = "{(ms / 60_000 % 60).zero_pad(2)}:{(ms / 1000 % 60).zero_pad(2)}.{(ms % 1000).zero_pad(3)}"
  (clock, half) = ("{hour.zero_pad(2)}:{rest}", if hour < 12 { "AM" } else { "PM" })
  (year, month, day) = (date.year, time.month_names[date.month - 1], date.day)
  weekday = ["Mon", "Tue", "Wed", "Thu", "Fri", "Sat", "Sun"][date.weekday() - 1]
  [
    "{date}T{clock}Z up",
    "[GIN] {year}/{date.month.zero_pad(2)}/{day.zero_pad(2)} - {clock} up",
    "[{date}, {clock}] up",
    "{date} {weekday} {clock} up",
    "{date} {"{hour}".pad_start(2)}:{rest} up",
    "{month[..3]} {day}, {year} {(hour + 11) % 12 + 1}:{rest} {half} up",
    "{month} {day}, {year} @ {clock} up",
    "{weekday}, {day} {month[..3]} {year} {clock} GMT up",
    "{year}-{month[..3]}-{day.zero_pad(2)} {clock} up",
    "[{weekday} {month[..3]} {day.zero_pad(2)} {clock} {year}] up",
    "{weekday} {month[..3]} {day} {clock} UTC {year} up",
    "INFO [{date} {clock.replace(".", ",")}] up",
    "a - - [{date.day.zero_pad(2)}/{time.month_names[date.month - 1][..3]}/{date.year}:{clock} -0700]",
    "{date} {(hour + 11) % 12 + 1}:{rest} {half} up",
    "{date} {((hour + 11) % 12 + 1).zero_pad(2)}:{rest} {half} up",
    "{ms} up",
    "\{\"ts\":{ms / 1000}.{(ms % 1000).zero_pad(3)}}",
  ]
}

test "a moment that's written in any form reads back the same" (day: u16, minute: u16, ms: u16) {
  for hour in 0..24 {
    minutes = ((17_000 + Int(day) % 8000) * 24 + hour) * 60 + Int(minute) % 60
    moment = minutes * 60_000 + Int(ms) % 60_000
    for line in spellings(moment) { expect find(line)?.local_ms(0) == moment }
  }
}

const zone_spellings: List<(Text, Int)> = [
  (" UTC", 0), (" GMT", 0), (" BST", 1), (" CET", 1), (" CEST", 2), (" EET", 2), (" EEST", 3),
  (" EST", -5), (" EDT", -4), (" CST", -6), (" CDT", -5), (" MST", -7), (" MDT", -6), (" PST", -8),
  (" PDT", -7), (" AEST", 10), (" AEDT", 11), (" NZST", 12), (" NZDT", 13), ("+02", 2), ("-03", -3),
  ("+0400", 4), ("-05:00", -5), (" GMT+0200", 2), (" UTC-03:00", -3), (" +0800 CST", 8),
]

test "a moment is the same in every zone, however that's written" {
  (zone, hours) = each(zone_spellings)
  expect times(["2027-01-08T09:00:00Z", "2027-01-08 {(9 + hours).zero_pad(2)}:00:00{zone} up"])[1]
    == "2027-01-08T09:00:00.000"
}

test "a JSON line's time is its own, and not one that it mentions first" {
  expect time_in(`{"expires":"2030-01-01T00:00:00Z","msg":"up","time":"2027-01-08T03:00:00Z"}`)
    == "2027-01-08T03:00:00.000"
}

const other_fields: List<Text> = [
  `"expires":"2030-01-01T00:00:00Z"`,
  `"took":"00:00:05"`,
  `"time":12`,
  `"ts":"n/a"`,
  `"id":1700000000`,
  `"start_time":"2020-01-01 00:00:00"`,
  `"msg":"said \"time\":\"01:02:03\""`,
]

test "no other field changes a JSON line's time" (picks: List<u8>, place: u8) {
  name = each("ts", "time", "timestamp", "@timestamp", "asctime")
  for value in [
    `"2027-01-08T03:00:00Z"`,
    ` "Fri, 8 Jan 2027 03:00:00 GMT"`,
    "1799377200",
    `"1799377200000"`,
  ] {
    var fields = picks.map(pick => picked(other_fields, pick))
    fields.retain(field => not field.starts_with("\"{name}\""))
    fields.insert(Int(place) % (fields.size + 1), "\"{name}\":{value}")
    expect time_in("\{{fields.join(",")}}") == "2027-01-08T03:00:00.000"
  }
}
