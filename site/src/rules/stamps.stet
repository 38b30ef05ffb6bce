// Finds the timestamp in a line. Most formats have a time such as 07:12:36 in them, so this looks
// for that first, and then for a date before it and a zone after it.
import time { Date }

import ./characters { digits }
import ./date_words { opens_stamp }
import ./dates { Day }
import ./field_search
import ./field_values
import ./spelling {
  begins_with_time, is_clock_at, is_long_number_at, is_timed_level, is_timed_trace, may_have_time,
  number_in, time_end,
}

pub const day_ms = 86_400_000

// A time that's further into a line of plain text is taken to be part of its message.
const furthest_stamp = 72

const json_keys: List<Text> = [
  `"ts"`,
  `"time"`,
  `"timestamp"`,
  `"@timestamp"`,
  `"asctime"`,
  `"@t"`,
  `"$date"`,
]

const logfmt_keys: List<Text> = ["ts", "time", "timestamp"]

// `start` and `end` are its place in the line, in bytes. One that `is_logfmt` is in a field such as
// ts=, so it's surely the line's own.
pub data Stamp {
  start: Int,
  end: Int,
  day: Day,
  ms_of_day: Int,
  zone_minutes: Int? = none,
  is_logfmt: Bool = false,
}

pub fn Stamp.shifted(self, bytes: Int) -> Stamp {
  if bytes == 0 { return self }
  Stamp { ..self, start: @start + bytes, end: @end + bytes }
}

pub fn find(line: [u8]) -> Stamp? {
  claim if result is some(stamp) { opens_stamp(line, stamp.start) }
  claim result is none or may_have_time(line)
  claim if is_timed_trace(line) or is_timed_level(line) {
    result is some(stamp) and stamp.start == 0 and stamp.end == time_end(line)
  }

  // journalctl's notices are about the log, as in "-- Logs begin at 09:00:00. --".
  if line.starts_with("-- ") and line.ends_with(" --") { return none }

  if epoch_at(line, 0) is some(stamp) { return stamp }
  if field_search.is_logfmt(line) and logfmt_time(line) is some(stamp) { return stamp }
  is_json = line.starts_with("\{")
  if is_json and json_time(line) is some(stamp) { return stamp }
  first_clock(line, 1, if is_json { line.size } else { min(line.size, furthest_stamp) })
}

// The first timestamp whose hour ends in start..end.
fn first_clock(line: [u8], start: Int, end: Int) -> Stamp? {
  spec has_leading_time =
    start == 1 and end >= 19 and (is_timed_trace(line) or is_timed_level(line))
  claim if result is some(stamp) { opens_stamp(line, stamp.start) }
  claim result is none or may_have_time(line)
  claim if has_leading_time {
    result is some(stamp) and stamp.start == 0 and stamp.end == time_end(line)
  }

  var from = start
  while from < end and line[from..end].find(':') is some(offset) {
    invariant from == 1 or not has_leading_time

    colon = from + offset
    if stamp_around(line, colon) is some(stamp) { return stamp }
    from = colon + 1
  }

  none
}

// The time as it was written, in milliseconds since 1970. A missing year or date is taken to be the
// one that comes nearest to `previous`, which carries a log over midnight and the new year.
pub fn Stamp.local_ms(self, previous: Int, is_day_first: Bool = false) -> Int {
  if date_near(@day, previous, is_day_first) is some(date) {
    return date.day_number() * day_ms + @ms_of_day
  }

  (previous - @ms_of_day + day_ms / 2).floor_div(day_ms) * day_ms + @ms_of_day
}

fn date_near(written: Day, previous: Int, is_day_first: Bool) -> Date? {
  match written {
    :dated(date) => date
    :ambiguous(month_first, day_first) => if is_day_first { day_first } else { month_first }
    :unknown => none
    :yearless(month, day) => {
      near = time.date(try Moment.checked_from_ms(previous))
      choices = [-1, 0, 1].filter_map(step => Date.of(near.year + step, month, day))
      choices.min_by(date => time.days_between(near, date).abs())
    }
  }
}

fn stamp_around(line: [u8], colon: Int) -> Stamp? {
  claim if result is some(stamp) { opens_stamp(line, stamp.start) }
  claim result is none or line.get(colon) != ':' or is_clock_at(line, colon)
  claim if colon == 13 and (is_timed_trace(line) or is_timed_level(line)) {
    result is some(stamp) and stamp.start == 0 and stamp.end == time_end(line)
  }

  seconds = try seconds_after(line, colon)
  (ms, fraction_end) = fraction_at(line, colon + 6)
  half_day = date_words.half_day_at(line, fraction_end)
  (at, hour) = try hour_before(line, colon, half_day)
  (date_start, day) = date_before(line, at) else (at, Day.unknown)

  // By itself, 1:00:01 is likelier to be a length of time.
  if day is :unknown and half_day is none and at == colon - 1 { return none }

  // With no date, digits or colons on either side make it something else, such as a MAC address.
  is_embedded = line.get(at - 1) is some('0'..='9' | ':')
    or (line.get(colon + 6) == ':' and line.get(colon + 9) == ':')
  if day is :unknown and is_embedded { return none }

  (offset, zone_end) = zone_at(line, fraction_end)
  start = date_words.start_of(line, date_start, day is not :unknown)

  // In "Thu Jan 07 23:59:58 2027", the year comes last.
  end = date_words.end_of(line, zone_end, start < date_start and day is :yearless(_, _) | :unknown)
  zone_minutes = offset else date_words.zone_named_in(line[zone_end..end])
  ms_of_day = (hour * 3600 + seconds) * 1000 + ms
  Stamp { start, end, day: with_year(day, line[zone_end..end]), ms_of_day, zone_minutes }
}

fn with_year(written: Day, last_words: [u8]) -> Day {
  :yearless(month, day) = written else return written
  for word in last_words.words() {
    if dates.year_of(word) is some(year) and Date.of(year, month, day) is some(date) {
      return :dated(date)
    }
  }

  written
}

// Reads :12:36 as seconds past the hour.
fn seconds_after(line: [u8], colon: Int) -> Int? {
  if line.get(colon + 3) != ':' { return none }
  minute = try number_at(line, colon + 1, 2)
  second = try number_at(line, colon + 4, 2)
  if minute > 59 or second > 60 { none } else { minute * 60 + second }
}

// Returns where the hour starts, and what it is out of 24.
fn hour_before(line: [u8], colon: Int, half_day: Int?) -> (Int, Int)? {
  width = if line.get(colon - 2) is some('0'..='9') { 2 } else { 1 }
  hour = try number_at(line, colon - width, width)
  if hour > 23 { return none }
  (colon - width, if half_day is some(start) and hour <= 12 { start + hour % 12 } else { hour })
}

// Returns where the date starts, and what it says.
fn date_before(line: [u8], clock: Int) -> (Int, Day)? {
  claim if result is some((start, _)) { opens_stamp(line, start) }
  claim if clock == 11 and begins_with_time(line) { result is some((0, :dated(_))) }

  if iso_date_at(line, clock - 11) is some(date) { return (clock - 11, :dated(date)) }
  if apache_date_at(line, clock - 12) is some(date) { return (clock - 12, :dated(date)) }
  if dates.whole_date_before(line, clock) is some(found) { return found }

  // Syslog writes "Jan  8" or "Jan 18", and pasting may lose one of the spaces.
  start = if line.get(clock - 3) == ' ' and line.get(clock - 4) != ' ' {
    clock - 6
  } else {
    clock - 7
  }

  month = try month_at(line, start)
  day = number_at(line, clock - 3, 2) else try number_at(line, clock - 2, 1)
  (start, :yearless(month, day))
}

// Reads 2027-01-08 or 2027/01/08.
fn iso_date_at(line: [u8], at: Int) -> Date? {
  Date.of(
    try number_at(line, at, 4),
    try number_at(line, at + 5, 2),
    try number_at(line, at + 8, 2),
  )
}

// Reads 08/Jan/2027.
fn apache_date_at(line: [u8], at: Int) -> Date? {
  Date.of(try number_at(line, at + 7, 4), try month_at(line, at + 3), try number_at(line, at, 2))
}

fn month_at(line: [u8], at: Int) -> Int? {
  claim result is none or opens_stamp(line, at)

  if at < 0 { return none }
  1 + try time.month_names.find_where(name => line[at..].starts_with(name.first_bytes(3)))
}

// Returns the milliseconds in a fraction of a second, and where it ends.
fn fraction_at(line: [u8], at: Int) -> (Int, Int) {
  if line.get(at) is not some('.' | ',') { return (0, at) }
  end = line.skip(at + 1, digits)
  width = min(end - at - 1, 3)
  if width == 0 { return (0, at) }
  number = number_at(line, at + 1, width) else panic("these are digits")
  (number * [100, 10, 1][width - 1], end)
}

// Reads Z, +01, +01:00, " +0100" or " GMT+0100", and returns its minutes east of UTC and its end.
fn zone_at(line: [u8], at: Int) -> (Int?, Int) {
  if line.get(at) == 'Z' { return (0, at + 1) }
  is_named = line.slice(at, at + 4) is some(" GMT" | " UTC")
  sign = if is_named { at + 4 } else if line.get(at) == ' ' { at + 1 } else { at }
  if line.get(sign) is not some('+' | '-') { return (none, at) }

  minutes_at = if line.get(sign + 3) == ':' { sign + 4 } else { sign + 3 }
  hours = number_at(line, sign + 1, 2) else return (none, at)
  is_whole_hours = sign == at and line.get(sign + 3) is none | some(' ' | ']' | '"' | ',')
  minutes = if is_whole_hours { 0 } else { number_at(line, minutes_at, 2) else return (none, at) }
  if hours > 14 or minutes % 15 != 0 { return (none, at) }
  east = hours * 60 + minutes
  (
    if line[sign] == '-' { -east } else { east },
    if is_whole_hours { minutes_at } else { minutes_at + 2 },
  )
}

// The first field of a JSON line that's named as its time, and has one.
fn json_time(line: [u8]) -> Stamp? {
  claim if result is some(stamp) { opens_stamp(line, stamp.start) }
  claim result is none or may_have_time(line)

  field_search.first_at_any_depth(line, json_keys, value => {
    start = if line.get(value) == '"' { value + 1 } else { value }
    end = if start > value { start + line[start..].find_or_end('"') } else { start }
    epoch_at(line, start) else first_clock(line, start, end)
  })
}

// The same, for a line of name=value fields. With no quotes, a time may run on past a space.
fn logfmt_time(line: [u8]) -> Stamp? {
  claim if result is some(stamp) { opens_stamp(line, stamp.start) }
  claim result is none or may_have_time(line)

  field_search.first_own(line, logfmt_keys, field => {
    if line[field.start - 1] != '=' { return none }
    end = min(line.size, field.start + furthest_stamp)
    stamp = try first_clock(line, field.start, end)
    if stamp.start >= field_values.end_of(line[..end], field.start) { return none }
    Stamp { ..stamp, is_logfmt: true }
  })
}

// Reads the seconds or milliseconds since 1970. Only the years 2014 to 2039 count, so that few
// other long numbers are mistaken for a time.
fn epoch_at(line: [u8], start: Int) -> Stamp? {
  claim if result is some(stamp) { opens_stamp(line, stamp.start) }
  claim result is none or is_long_number_at(line, start)

  width = line.skip(start, digits) - start
  if width != 10 and width != 13 { return none }
  seconds = try number_at(line, start, 10)
  if not (1_400_000_000 <= seconds < 2_200_000_000) { return none }

  (ms, end) = match width {
    10 => fraction_at(line, start + 10)
    else => (try number_at(line, start + 10, 3), start + 13)
  }

  day = Day.dated(Date.from_day_number(seconds / 86_400))
  Stamp { start, end, day, ms_of_day: seconds % 86_400 * 1000 + ms, zone_minutes: 0 }
}

// The value of exactly `width` digits, whatever stands around them.
fn number_at(line: [u8], at: Int, width: Size) -> Int? {
  spec has_digits = 0 <= at <= line.size - width
    and every i in at..at + width { line[i].is_digit() }
  claim (result is not none) == has_digits
  claim if has_digits and result is some(number) { number == number_in(line, at, at + width) }

  if at < 0 or at + width > line.size { return none }
  var number = 0
  for i in at..at + width { number = number * 10 + try line[i].to_digit(10) }

  number
}
