// Puts a log's timestamps on one clock, which is that of the first zone that the log names.
import time { Date }

import ./stamps { Stamp, day_ms }

pub data LogClock { previous: Int, is_day_first: Bool = false, home_zone: Int? = none }

pub fn LogClock.time_of(edit self, stamp: Stamp) -> Int {
  @previous = stamp.local_ms(@previous, is_day_first: @is_day_first)
  zone = stamp.zone_minutes else return @previous
  home = @home_zone else zone
  @home_zone = home
  @previous + (home - zone) * 60_000
}

// The times of a log's stamps. Ambiguous dates are all read in one order, which is the one that
// makes the times jump least, or else that brings them nearest to `now`.
pub fn times_of(found: [Stamp?], now: Moment) -> List<Int?> {
  claim result.size == found.size

  month_first = read_all(found, now)
  if not found.any(stamp => stamp?.day is some(:ambiguous(_, _))) { return month_first }

  day_first = read_all(found, now, is_day_first: true)
  if oddness(day_first, now) < oddness(month_first, now) { day_first } else { month_first }
}

fn read_all(found: [Stamp?], now: Moment, is_day_first: Bool = false) -> List<Int?> {
  var clock = LogClock { previous: starting_point(found, now, is_day_first), is_day_first }
  found.map(written => written.map(stamp => clock.time_of(stamp)))
}

// A time near the log's start, for the first stamps to take a missing year or date from.
fn starting_point(found: [Stamp?], now: Moment, is_day_first: Bool) -> Int {
  var first_yearless: Stamp? = none, has_leap_day = false
  for written in found {
    stamp = written else continue
    match stamp.day {
      :dated(_) | :ambiguous(_, _) => return stamp.local_ms(0, is_day_first: is_day_first)
      :yearless(month, day) => {
        if first_yearless is none { first_yearless = stamp }
        if month == 2 and day == 29 { has_leap_day = true }
      }
      :unknown => {}
    }
  }

  // A log is from the past, so this puts it in the last eleven months or the next one.
  near = if has_leap_day { last_leap_day(now) } else { now.ms() - 150 * day_ms }
  first_yearless?.local_ms(near) else now.ms()
}

fn last_leap_day(now: Moment) -> Int {
  var year: Int = time.date(now).year
  loop {
    if Date.of(year, 2, 29) is some(date) { return date.day_number() * day_ms }
    year -= 1
  }
}

fn oddness(times: [Int?], now: Moment) -> (Int, Int) {
  var jumps = 0, latest: Int? = none
  for written in times {
    ms = written else continue
    jumps += (ms - (latest else ms)).abs()
    latest = ms
  }

  (jumps, ((latest else now.ms()) - now.ms()).abs())
}
