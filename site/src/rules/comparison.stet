// What began, surged, stopped or paused between two entries, counting both of those. Each question
// has a file in comparison/. This one has what the two about a kind's absence share.
import ./logbook { Logbook }
import ./rhythm { Rhythm, is_overdue, is_pause }
import ./scale { Scale }
import ./surges { Surge }

part comparison/began, comparison/surged, comparison/stopped, comparison/came_back

// The positions of a kind's entries before `end`.
spec fn sightings(kind_of: [Size], positions: [Int], kind: Size, end: Int) -> [Int] {
  require 0 <= end <= kind_of.size == positions.size
  claim result.size == kind_of[..end].count_of(kind)
  claim result.size == 0 or any at in 0..end { positions[at] == result[result.size - 1] }

  if end == 0 { return [] }
  earlier = sightings(kind_of, positions, kind, end - 1)
  if kind_of[end - 1] == kind { earlier + [positions[end - 1]] } else { earlier }
}

// Entries whose positions differ by no more than this may have come at the same moment.
spec fn clock_step(log: Logbook) -> Int {
  is_in_seconds = log.duration_ms > 0 and every gap in log.gaps { gap % 1000 == 0 }
  if is_in_seconds { 1000 } else { 1 }
}

// The claims go by `clock_step`, so this stays apart from it.
fn step_of(log: Logbook) -> Int {
  if log.does_time_pass() and log.gaps.all(gap => gap % 1000 == 0) { 1000 } else { 1 }
}

// For each entry, the next one of its kind, or the number of entries if there's none.
fn next_of_kind(log: Logbook) -> List<Size> {
  claim result.size == log.entries.size
  claim every entry, next in result { is_next(log, log.census.kind_of[entry], entry + 1, next) }

  total = log.entries.size
  var next = List<Size>.filled(total, total)
  var upcoming = List<Size>.filled(log.census.kinds.size, total)
  for entry in reverse 0..total {
    invariant every kind, at in upcoming { is_next(log, kind, entry, at) }

    kind = log.census.kind_of[entry]
    next[entry] = upcoming[kind]
    upcoming[kind] = entry
  }

  next
}

spec fn is_next(log: Logbook, kind: Int, from: Int, next: Int) -> Bool {
  0 <= from <= next <= log.entries.size
    and (next == log.entries.size or log.census.kind_of[next] == kind)
    and every entry, other in log.census.kind_of { not (from <= entry < next) or other != kind }
}
