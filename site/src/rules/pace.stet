// How time passes from one entry to the next, and where a log suddenly falls silent.

const shortest_silence_ms = 5000

// A gap is sudden if it's this many times as long as all but a few of the gaps before it.
const sudden_ratio = 5
const allowed_rivals = 2
const remembered_gaps = 500
const opening_gaps = 20

// After this many entries in a row from the past, the clock is taken to have been set back.
const most_stragglers = 50

// The milliseconds that pass before each entry. Real logs are only roughly in order, so an entry
// that's late, or is alone in the future, takes no time.
pub fn gaps_before(times: [Int?]) -> List<Int> {
  claim result.size == times.size
  claim every gap in result { gap >= 0 }

  var gaps = List.filled(times.size, 0), latest: Int? = none, stragglers = 0
  for entry, written in times {
    time = written else continue
    since = latest else time
    if time < since {
      stragglers += 1
      if stragglers <= most_stragglers { continue }
    } else if is_stray(since, time, times.get(entry + 1) else none) {
      continue
    }

    gaps[entry] = max(time - since, 0)
    (latest, stragglers) = (time, 0)
  }

  gaps
}

fn is_stray(before: Int, time: Int, after: Int?) -> Bool {
  next = after else return false
  time - before >= shortest_silence_ms and time - next > (next - before).abs()
}

// Whether the gap before this entry is a sudden silence. The first few gaps have no past to be
// compared with, so they're compared with each other.
pub fn is_silence(gaps: [Int], entry: Size) -> Bool {
  gap = gaps[entry]
  if gap < shortest_silence_ms { return false }

  var rivals = 0, shorter = 0
  for other in reverse max(entry - remembered_gaps, 1)..max(entry, min(opening_gaps, gaps.size)) {
    if other == entry { continue }
    if gaps[other] * sudden_ratio > gap { rivals += 1 } else { shorter += 1 }
    if rivals > allowed_rivals { return false }
  }

  shorter > rivals
}
