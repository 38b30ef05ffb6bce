// Where each entry lies along the strip. An `x` is a share of its width, from 0 to 1.
import ./logbook { Logbook }
import ./stamps { day_ms }
import ./wording

pub table Axis | label: Str {
  time         | "By time"
  line         | "By line"
}

// By time, a log that's mostly silence would have all its entries squeezed into a few slivers.
pub fn best_axis(log: Logbook) -> Axis {
  var silent_ms = 0
  for entry, gap in log.gaps {
    if log.follows_silence[entry] { silent_ms += gap }
  }

  if silent_ms * 2 > log.duration_ms { :line } else { :time }
}

// A position is in milliseconds or lines from the log's start, and `extent` is just past the last.
pub type Scale {
  pub readonly axis: Axis,
  pub readonly positions: List<Int>,
  pub readonly extent: Int,
}

// A log in which no time passes goes by line, whatever was asked for.
pub fn Scale.new(log: Logbook, wanted: Axis) -> Scale {
  claim result.positions.size == log.entries.size
  claim result.extent == (result.positions.last() else 0) + 1
  claim every position in result.positions { 0 <= position < result.extent }
  claim (result.axis is :time) == (wanted is :time and log.duration_ms > 0)
  claim every at, position in result.positions {
    position == if result.axis is :time { log.gaps[..at + 1].sum() } else { log.entries[at].start }
  }

  axis = if log.does_time_pass() { wanted } else { Axis.line }
  var positions = List<Int>(), elapsed = 0
  for at, entry in log.entries {
    elapsed += log.gaps[at]
    positions.push(if axis is :time { elapsed } else { entry.start })
  }

  Scale { axis, extent: (positions.last() else 0) + 1, positions }
}

pub fn Scale.x_of(self, entry: Size) -> F64 { F64(@positions[entry]) / F64(@extent) }

// The nearest entry, in a log that has any.
pub fn Scale.entry_at(self, x: F64) -> Size {
  position = x * F64(@extent)
  after = min(@positions.partition_point(other => F64(other) < position), @positions.size - 1)
  if after > 0 and x - @x_of(after - 1) < @x_of(after) - x { after - 1 } else { after }
}

pub data Tick { x: F64, label: Text }

const most_ticks = 9
const round_seconds = [1, 2, 5, 15, 30, 60, 120, 300, 900, 1800, 3600, 10_800, 21_600, 43_200]

// Round times or line numbers to write under the strip.
pub fn Scale.ticks(self, log: Logbook) -> List<Tick> {
  least = @extent.ceil_div(most_ticks)
  (origin, step) = match @axis {
    :line => (1, round_number(least))
    :time => (log.times.filter_map(time => time).first() else 0, round_duration(least))
  }

  var ticks = List<Tick>(), position = (-origin).floor_mod(step)
  while position < @extent {
    ticks.push(Tick { x: F64(position) / F64(@extent), label: @label_at(log, position, step) })
    position += step
  }

  ticks
}

// A time is counted back from the next entry, since the log's clock may have been set back.
fn Scale.label_at(self, log: Logbook, position: Int, step: Int) -> Text {
  if @axis is :line { return (position + 1).with_commas() }
  entry = @positions.partition_point(other => other < max(position, 1))
  time = log.times[entry] else panic("time passes only before an entry that has one")
  wording.tick(time - (@positions[entry] - position), step)
}

fn round_duration(least_ms: Int) -> Int {
  if round_seconds.first_where(seconds => seconds * 1000 >= least_ms) is some(seconds) {
    return seconds * 1000
  }

  round_number(least_ms.ceil_div(day_ms)) * day_ms
}

// The first of 1, 2, 5, 10, 20, 50 and so on that's at least this large.
fn round_number(least: Int) -> Int {
  [1, 2, 5].first_where(number => number >= least) else (10 * round_number(least.ceil_div(10)))
}
