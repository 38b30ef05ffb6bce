// How times and counts are written on the page.
import time

// Gives a length of time to the second, or more finely if it's under a minute.
pub fn duration(ms: Int) -> Text {
  if ms < 0 { return "−{duration(-ms)}" }
  if ms < 1000 { return "{ms} ms" }
  if ms < 60_000 {
    return "{ms / 1000}.{(ms % 1000).zero_pad(3)} s".without_trailing_zeros()
  }

  seconds = ms / 1000
  parts = [
    (seconds / 86_400, "d"),
    (seconds / 3600 % 24, "h"),
    (seconds / 60 % 60, "min"),
    (seconds % 60, "s"),
  ]
  parts.filter(((amount, _)) => amount > 0).map(((amount, unit)) => "{amount} {unit}").join(" ")
}

test duration {
  0          => "0 ms"
  1000       => "1 s"
  59_950     => "59.95 s"
  60_000     => "1 min"
  3_725_400  => "1 h 2 min 5 s"
  90_000_000 => "1 d 1 h"
  -1500      => "−1.5 s"
}

pub fn counted(count: Int, noun: Str) -> Text {
  if count == 1 { "1 {noun}" } else { "{count.with_commas()} {noun}s" }
}

expect [counted(1, "line"), counted(1200, "line")] == ["1 line", "1,200 lines"]

pub fn clock(ms: Int) -> Text {
  at = time.TimeOfDay.from_ms_since_midnight(ms)
  "{at.hour.zero_pad(2)}:{at.minute.zero_pad(2)}:{at.second.zero_pad(2)}"
}

pub fn day(ms: Int) -> Text {
  date = time.date(Moment.from_ms(ms))
  "{time.month_names[date.month - 1][..3]} {date.day}"
}

// A time on an axis, with no more detail than it takes to tell it from its neighbors.
pub fn tick(ms: Int, step_ms: Int) -> Text {
  if step_ms < 1m.ms() { return clock(ms) }
  if step_ms < 3h.ms() { return clock(ms)[..5] }
  if step_ms < 24h.ms() { return "{day(ms)} {clock(ms)[..5]}" }
  "{time.date(Moment.from_ms(ms))}"
}

test tick {
  90_005_000, 5000       => "01:00:05"
  90_000_000, 60_000     => "01:00"
  97_200_000, 10_800_000 => "Jan 2 03:00"
  86_400_000, 86_400_000 => "1970-01-02"
}
