// Where a kind of message that's already known comes in a flood. A "minute" is 1,000 lines in a log
// where no time passes.
import ./kinds { Census }
import ./spans { Span }

const minute_ms = 60_000
const minute_lines = 1000

const least_high_count = 20
const high_ratio = 3

// This many minutes that aren't high end a surge, and as many on either side of it aren't usual.
const margin = 5

// `first` and `last` are its entries at either end, and `from` and `to` are their minutes. `size`
// counts all its entries, and `peak` those in its busiest minute.
pub data Surge { first: Size, last: Size, from: Int, to: Int, size: Int, peak: Int, usual: Int }

// `of_kind` has each kind's surges in order. `begins_at` says which entries are a surge's first.
pub type Surges { pub readonly of_kind: List<List<Surge>>, pub readonly begins_at: List<Bool> }

// `minutes` has each entry's minute.
pub fn Surges.new(census: Census, minutes: [Int]) -> Surges {
  of_kind = entries_of_kinds(census)
    .map(entries => { surges_among(entries, entries.map(entry => minutes[entry])) })

  var begins_at = List.filled(minutes.size, false)
  for found in of_kind {
    for surge in found { begins_at[surge.first] = true }
  }

  Surges { of_kind, begins_at }
}

// The minute that each entry is in, from the milliseconds that pass before each.
pub fn minutes_of(entries: [Span], gaps: [Int]) -> List<Int> {
  if gaps.sum() == 0 { return entries.map(entry => entry.start / minute_lines) }

  var minutes = List<Int>(), elapsed = 0
  for gap in gaps {
    elapsed += gap
    minutes.push(elapsed / minute_ms)
  }

  minutes
}

fn entries_of_kinds(census: Census) -> List<List<Size>> {
  var entries = List.filled(census.kinds.size, List<Size>())
  for entry, kind in census.kind_of { entries[kind].push(entry) }
  entries
}

// `entries` are one kind's, and `seen` has their minutes. This goes from entry to entry, so the
// empty minutes of a log that spans years cost nothing.
fn surges_among(entries: [Size], seen: [Int]) -> List<Surge> {
  if seen.size < least_high_count { return [] }

  counts = counts_of(seen)
  opening = seen.partition_point(minute => minute <= seen[0] + 1)
  var usual = counts[..opening].max() else panic("a kind's first entry is in its opening")

  // The entries before `settled` have been counted in the usual, or left out of it for good.
  var found = List<Surge>(), at = opening, settled = opening
  while at < seen.size {
    while seen[settled] < seen[at] - margin {
      usual = max(usual, counts[settled])
      settled += 1
    }

    if not is_high(counts[at], usual) {
      at += 1
      continue
    }

    surge = surge_from(entries, seen, counts, at, usual)
    found.push(surge)
    at = seen.partition_point(minute => minute <= surge.to + margin)
    settled = at
  }

  found
}

// For each entry, how many are in its minute.
fn counts_of(seen: [Int]) -> List<Int> {
  var tally = Map<Int, Int>()
  for minute in seen { tally.get_or_insert(minute, 0) += 1 }
  seen.map(minute => tally[minute])
}

fn is_high(count: Int, usual: Int) -> Bool {
  count >= least_high_count and count > high_ratio * usual
}

fn surge_from(entries: [Size], seen: [Int], counts: [Int], start: Size, usual: Int) -> Surge {
  var last = start, peak = counts[start]
  for at in start + 1..seen.size {
    if seen[at] > seen[last] + margin { break }
    if is_high(counts[at], usual) { (last, peak) = (at, max(peak, counts[at])) }
  }

  Surge {
    first: entries[start],
    last: entries[last],
    from: seen[start],
    to: seen[last],
    size: last + 1 - start,
    peak,
    usual,
  }
}
