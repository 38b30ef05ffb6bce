// How time passes from one entry to the next, and where a log suddenly falls silent.

const shortest_silence_ms = 5000

// A gap is sudden if it's this many times as long as all but a few of the gaps before it.
const sudden_ratio = 5
const allowed_rivals = 2
const remembered_gaps = 500
const opening_gaps = 20

// After this many entries in a row from the past, the clock is taken to have been set back.
const most_stragglers = 50

// The time of the last entry before `end` that has one.
spec fn time_before(times: [Int?], end: Int) -> Int? {
  require 0 <= end <= times.size

  if end == 0 {
    none
  } else if times[end - 1] is none {
    time_before(times, end - 1)
  } else {
    times[end - 1]
  }
}

spec fn step_to(times: [Int?], entry: Int) -> Int {
  require 0 <= entry < times.size

  if times[entry] is some(time) and time_before(times, entry) is some(before) {
    time - before
  } else {
    0
  }
}

pub spec fn are_in_order(times: [Int?]) -> Bool {
  every entry in 0..times.size { step_to(times, entry) >= 0 }
}

pub spec fn are_gaps_of(gaps: [Int], times: [Int?]) -> Bool {
  gaps.size == times.size and every entry, gap in gaps { gap == step_to(times, entry) }
}

// The milliseconds that pass before each entry. Real logs are only roughly in order, so an entry
// that's late, or is alone in the future, takes no time.
pub fn gaps_before(times: [Int?]) -> List<Int> {
  claim result.size == times.size
  claim every gap in result { gap >= 0 }
  claim (result.first() else 0) == 0
  claim if are_in_order(times) { are_gaps_of(result, times) }

  var gaps = List.filled(times.size, 0), latest: Int? = none, stragglers = 0
  for entry, written in times {
    invariant (gaps.first() else 0) == 0 and (entry > 0 or latest is none)
    invariant if are_in_order(times) {
      latest == time_before(times, entry)
        and every done in 0..entry { gaps[done] == step_to(times, done) }
    }

    time = written else continue
    since = latest else time
    if time < since {
      stragglers += 1
      if stragglers <= most_stragglers { continue }
    } else if is_stray(since, time, times.get(entry + 1) else none) {
      continue
    }

    gaps[entry] = max(time - since, 0)
    (latest, stragglers) = (time, 0)
  }

  gaps
}

fn is_stray(before: Int, time: Int, after: Int?) -> Bool {
  next = after else return false
  time - before >= shortest_silence_ms and time - next > (next - before).abs()
}

// README.md's rule. A gap is judged against the 500 before it, and any after it that are between
// the log's first 20 entries. No gap comes before entry 0.
pub spec fn is_sudden(gaps: [Int], entry: Int) -> Bool {
  require 1 <= entry < gaps.size

  earlier = gaps[max(entry - 500, 1)..entry]
  later = gaps[entry + 1..max(entry + 1, min(20, gaps.size))]
  rivals =
    earlier.count(other => other * 5 > gaps[entry]) + later.count(other => other * 5 > gaps[entry])
  gaps[entry] >= 5000 and rivals <= 2 and 2 * rivals < earlier.size + later.size
}

// Whether the gap before this entry is a sudden silence. The first few gaps have no past to be
// compared with, so they're compared with each other.
pub fn is_silence(gaps: [Int], entry: Size) -> Bool {
  claim not result or gaps[entry] >= 5000
  claim entry == 0 or result == is_sudden(gaps, entry)

  gap = gaps[entry]
  if gap < shortest_silence_ms { return false }

  (start, end) = (max(entry - remembered_gaps, 1), max(entry, min(opening_gaps, gaps.size)))
  var rivals = 0, shorter = 0
  for other in reverse start..end {
    spec earlier = gaps[min(other, entry)..entry]
    spec later = gaps[max(other, entry + 1)..max(end, entry + 1)]

    invariant rivals + shorter == earlier.size + later.size and rivals <= 2
    invariant rivals
      == earlier.count(peer => peer * 5 > gaps[entry]) + later.count(peer => peer * 5 > gaps[entry])

    if other == entry { continue }
    if gaps[other] * sudden_ratio > gap { rivals += 1 } else { shorter += 1 }
    if rivals > allowed_rivals { return false }
  }

  shorter > rivals
}
