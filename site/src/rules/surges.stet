// Where a kind of message that's already known comes in a flood. A "minute" is 1,000 lines in a log
// where no time passes.
import ./kinds { Census }
import ./spans { Span, tiles }
import ./surge_rule {
  are_the_surges, has_a_say, has_its_ends, has_its_figures, is_accounted_for, is_high_count,
  is_near, is_opening, is_surge, is_usual, minutes_seen, runs_its_course,
}

part surges_proofs

const minute_ms = 60_000
const minute_lines = 1000

const least_high_count = 20
const high_ratio = 3

// This many minutes that aren't high end a surge, and as many on either side of it aren't usual.
const margin = 5

// `first` and `last` are its entries at either end, and `from` and `to` are their minutes. `size`
// counts all its entries, and `peak` those in its busiest minute.
pub data Surge { first: Size, last: Size, from: Int, to: Int, size: Int, peak: Int, usual: Int }

// `of_kind` has each kind's surges in order. `begins_at` says which entries are a surge's first.
pub type Surges { pub readonly of_kind: List<List<Surge>>, pub readonly begins_at: List<Bool> }
  claim every found in @of_kind {
    every surge in found { @begins_at.get(surge.first) == true }
  }
  claim every entry, begins in @begins_at {
    if begins {
      any found in @of_kind {
        any surge in found { surge.first == entry }
      }
    }
  }

pub spec fn is_in_order(minutes: [Int]) -> Bool {
  every later, minute in minutes {
    every earlier in 0..later { minutes[earlier] <= minute }
  }
}

// Every kind has exactly the surges that the rule gives.
pub spec fn follow_the_rule(of_kind: [List<Surge>], kind_of: [Size], minutes: [Int]) -> Bool {
  opaque
  kind_of.size == minutes.size and every kind, found in of_kind {
    are_the_surges(minutes_seen(kind_of, minutes, kind), found)
      and every surge in found { has_its_ends(kind_of, minutes, kind, surge) }
  }
}

// Each surge runs from one entry of its kind to another.
pub spec fn Surges.belong_to(self, census: Census) -> Bool {
  @begins_at.size == census.kind_of.size
    and @of_kind.size == census.kinds.size
    and every kind, found in @of_kind {
      every surge in found {
        surge.first <= surge.last
          and census.kind_of.get(surge.first) == kind
          and census.kind_of.get(surge.last) == kind
      }
    }
}

// `minutes` has each entry's minute.
pub fn Surges.new(census: Census, minutes: [Int]) -> Surges {
  proved require minutes.size == census.kind_of.size and is_in_order(minutes)
  claim result.belong_to(census)
  claim follow_the_rule(result.of_kind, census.kind_of, minutes)

  entries = entries_of_kinds(census)
  of_kind = List.filled_by(
    entries.size,
    kind => surges_of_kind(census.kind_of, minutes, kind, entries[kind]),
  )
  Surges { begins_at: first_entries(of_kind, minutes.size), of_kind }
}

// The minute that each entry is in, from the milliseconds that pass before each.
pub fn minutes_of(entries: [Span], gaps: [Int]) -> List<Int> {
  proved require tiles(entries, entries.last()?.end else 0)
  proved require gaps.size == entries.size and every gap in gaps { gap >= 0 }
  claim result.size == entries.size and is_in_order(result)
  claim every at, minute in result {
    minute == if gaps.sum() > 0 { gaps[..at + 1].sum() / 60_000 } else { entries[at].start / 1000 }
  }

  if gaps.sum() == 0 { return entries.map(entry => entry.start / minute_lines) }

  var minutes = List<Int>(), elapsed = 0
  for at, gap in gaps {
    invariant elapsed == gaps[..at].sum() and elapsed >= 0 and minutes.size == at
    invariant is_in_order(minutes) and every minute in minutes { minute <= elapsed / 60_000 }

    elapsed += gap
    minutes.push(elapsed / minute_ms)
  }

  minutes
}

fn first_entries(of_kind: [List<Surge>], total: Size) -> List<Bool> {
  claim result.size == total
  claim every found in of_kind {
    every surge in found { result.get(surge.first) == true }
  }

  claim every entry, begins in result {
    if begins {
      any found in of_kind {
        any surge in found { surge.first == entry }
      }
    }
  }

  var begins_at = List.filled(total, false)
  for found in of_kind {
    for surge in found { begins_at[surge.first] = true }
  }

  begins_at
}

fn entries_of_kinds(census: Census) -> List<List<Size>> {
  claim result.size == census.kinds.size
  claim every kind, own in result { own == entries_of(census.kind_of, kind) }

  var entries = List.filled(census.kinds.size, List<Size>())
  for entry, kind in census.kind_of { entries[kind].push(entry) }
  entries
}

fn surges_of_kind(kind_of: [Size], minutes: [Int], kind: Size, entries: [Size]) -> List<Surge> {
  proved require kind_of.size == minutes.size
    and is_in_order(minutes)
    and entries == entries_of(kind_of, kind)
  claim are_the_surges(minutes_seen(kind_of, minutes, kind), result)
  claim every surge in result {
    surge.first <= surge.last and has_its_ends(kind_of, minutes, kind, surge)
  }

  seen = entries.map(entry => minutes[entry])
  proof sees_its_entries(kind_of, minutes, kind)
  prove seen == minutes_seen(kind_of, minutes, kind)
  surges_among(entries, seen)
}

// `entries` are one kind's, and `seen` has their minutes. This goes from entry to entry, so the
// empty minutes of a log that spans years cost nothing.
fn surges_among(entries: [Size], seen: [Int]) -> List<Surge> {
  proved require entries.size == seen.size and is_in_order(seen)
  claim are_the_surges(seen, result)
  claim every surge in result { lies_among(entries, seen, surge) }

  if seen.size < least_high_count { return [] }

  counts = counts_of(seen)
  opening = first_after(seen, seen[0] + 1)
  var usual = counts[..opening].max() else panic("a kind's first entry is in its opening")

  // The entries before `settled` have been counted in the usual, or left out of it for good.
  var found = List<Surge>(), at = opening, settled = opening
  while at < seen.size {
    // So far, `found` has just what the rule gives.
    invariant has_found(seen, found, at)
    invariant opening <= settled <= at <= seen.size
    invariant if settled < seen.size {
      every surge in found { surge.to + 5 < seen[settled] }
    }

    invariant if at < seen.size { has_settled(seen, found, settled, seen[at], usual) }

    while seen[settled] < seen[at] - margin {
      usual = max(usual, counts[settled])
      settled += 1
    }

    proof gives_the_usual(seen, found, settled, seen[at], usual)
    if not is_high(counts[at], usual) {
      proof passes_a_low_one(seen, found, at, settled, usual)
      at += 1
      continue
    }

    surge = surge_from(entries, seen, counts, at, usual)
    after = first_after(seen, surge.to + margin)
    proof adds_a_surge(seen, found, at, surge, after)
    proof keeps_the_usual(seen, found, surge, after)
    found.push(surge)
    (at, settled) = (after, after)
  }

  found
}

// The place of the first entry that's in a later minute, or the number of entries if there's none.
fn first_after(seen: [Int], minute: Int) -> Size {
  proved require is_in_order(seen)
  claim result <= seen.size and every at, other in seen { (at < result) == (other <= minute) }

  seen.partition_point(other => other <= minute)
}

// For each entry, how many are in its minute.
fn counts_of(seen: [Int]) -> List<Int> {
  claim are_counts_of(result, seen)

  var tally = Map<Int, Int>()
  for at, minute in seen {
    invariant every other: Int { (tally.get(other) else 0) == seen[..at].count_of(other) }

    tally.get_or_insert(minute, 0) += 1
  }

  seen.map(minute => tally[minute])
}

fn is_high(count: Int, usual: Int) -> Bool {
  count >= least_high_count and count > high_ratio * usual
}

fn surge_from(entries: [Size], seen: [Int], counts: [Int], start: Size, usual: Int) -> Surge {
  proved require start < seen.size == entries.size
    and is_in_order(seen)
    and are_counts_of(counts, seen)
  proved require is_high_count(counts[start], usual)
    and (start == 0 or seen[start - 1] < seen[start])
  claim result.from == seen[start] and result.usual == usual
  claim runs_its_course(seen, result) and has_its_figures(seen, result)
  claim lies_among(entries, seen, result)

  var last = start, peak = counts[start]
  for at in start + 1..seen.size {
    invariant start <= last < at and is_high_count(counts[last], usual)
    invariant every other in last + 1..at { not is_high_count(counts[other], usual) }

    if seen[at] > seen[last] + margin { break }
    if is_high(counts[at], usual) { (last, peak) = (at, max(peak, counts[at])) }
  }

  proof counts_a_stretch(seen, start, last)
  Surge {
    first: entries[start],
    last: entries[last],
    from: seen[start],
    to: seen[last],
    size: last + 1 - start,
    peak,
    usual,
  }
}
