// What several tests write their lines from, and read them back with.
import time { Date }

import ./levels { Level }
import ./logbook { Logbook }

// What a collector puts on every line.
pub table Prefix | text: Str {
  bare           | ""
  container      | "2027-01-08T03:00:00.000Z "
  bracketed      | "[03:00:00] "
  tabbed         | "2027-01-08T03:00:00.000Z\t"
  spaced         | "2027-01-08 03:00:00  "
  epoch          | "1799377200.250 "
  compose        | "web-1  | "
  compose_time   | "web-1  | 2027-01-08T03:00:00.000Z "
  kubernetes     | "2027-01-08T03:00:00.000Z stderr F "
  journal        | "Jan  8 03:00:00 web app[7]: "
  syslog         | "2027-01-08T03:00:00+00:00 web app: "
  heroku         | "2027-01-08T03:00:00.000000+00:00 app[web.1]: "
  pm2            | "0|web      | "
  pm2_time       | "0|web | 2027-01-08T03:00:00: "
  foreman        | "03:00:00 web.1  | "
  kubectl        | "[pod/web-7d9f8b-xk2lp/web] "
  kubectl_time   | "[pod/web/web] 2027-01-08T03:00:00.000000000Z "
}

// These are just enough to be learned as an identifier.
pub const twelve_names: List<Text> = [
  "ann", "bob", "cy", "di", "ed", "flo", "gus", "hal", "ida", "jo", "kim", "lou",
]

pub const level_words: List<(Text, Level)> = [
  ("info", :routine), ("INFO", :routine), ("WARN", :warning), ("WARNING", :warning),
  ("ERROR", :error), ("err", :error),
]

pub fn level_in(line: Str) -> Level { Logbook(line).census.kinds[0].level }

pub fn picked(choices: [Text], pick: u8) -> Text { choices[Int(pick) % choices.size] }

pub data When { day: u16, hour: u8, is_summer: Bool }

const day_names: List<Text> = [
  "Monday", "Tuesday", "Wednesday", "Thursday", "Friday", "Saturday", "Sunday",
]

// One moment, in each of the ways that it might be written.
pub fn spellings(when: When) -> List<Text> {
  date = Date.from_day_number(18_000 + Int(when.day) % 4000)
  (long_day, long_month) = (day_names[date.weekday() - 1], time.month_names[date.month - 1])
  (weekday, month, day, year) = (long_day[..3], long_month[..3], date.day.zero_pad(2), date.year)
  hour = Int(when.hour) % 24
  clock = "{hour.zero_pad(2)}:59:58"
  half_clock = "{((hour + 11) % 12 + 1).zero_pad(2)}:59:58 {if hour < 12 { "AM" } else { "PM" }}"
  zone = if when.is_summer { "CEST" } else { "CET" }
  [
    "{date}T{clock}.100Z",
    "{month} {day} {clock}",
    "{day}/{month}/{year}:{clock} +0000",
    "{day}-{month}-{year} {clock}.100",
    "{weekday} {month} {day} {clock}.100 {year}",
    "{weekday} {month} {"{date.day}".pad_start(2)} {clock} {zone} {year}",
    "{weekday} {month} {date.day} {clock} {year}",
    "{weekday} {month} {day} {year} {clock} GMT+0000",
    "{weekday}, {day} {month} {year} {clock} GMT",
    "{weekday} {date} {clock} {zone}",
    "{weekday} {date.month}/{day}/{year} {clock}",
    "{date} {weekday} {clock}",
    "{weekday.upper_ascii()} {clock}",
    "{long_day}, {long_month} {date.day}, {year} {half_clock}",
  ]
}
