// What began, surged, stopped or paused between two entries, counting both of those.
import ./logbook { Logbook }
import ./rhythm { Rhythm, is_overdue, is_pause }
import ./scale { Scale }
import ./surges { Surge }

// The kinds that first appear in the stretch, in that order.
pub fn began(log: Logbook, from: Size, to: Size) -> List<Size> {
  require from <= to < log.entries.size
  claim every id in 0..log.census.kinds.size {
    result.has(id)
      == (log.census.kind_of[..to + 1].has(id) and not log.census.kind_of[..from].has(id))
  }

  claim every id in result { id < log.census.kinds.size }
  claim every at in 1..result.size { result[at - 1] < result[at] }

  var found = List<Size>()
  for id, kind in log.census.kinds {
    if from <= kind.first <= to { found.push(id) }
  }

  found
}

// One of the surge's own entries is in the stretch.
pub spec fn surges_in(log: Logbook, surge: Surge, from: Size, to: Size) -> Bool {
  any entry, kind in log.census.kind_of {
    from <= entry <= to
      and surge.first <= entry <= surge.last
      and log.census.kind_of.get(surge.first) == kind
  }
}

// It has more entries, or else as many and is no later.
spec fn is_as_large(surge: Surge, other: Surge) -> Bool {
  surge.size > other.size or (surge.size == other.size and surge.first <= other.first)
}

// The kinds that have an entry of a surge in the stretch, each with its largest such surge. The
// worst levels come first, and then the earliest.
pub fn surged(log: Logbook, from: Size, to: Size) -> List<Surge> {
  require from <= to < log.entries.size

  claim every surge in result {
    surge.first < log.entries.size
      and log.surges.of_kind[log.census.kind_of[surge.first]].has(surge)
      and surges_in(log, surge, from, to)
  }

  claim every kind, own in log.surges.of_kind {
    every other in own {
      if surges_in(log, other, from, to) {
        any surge in result {
          log.census.kind_of[surge.first] == kind and is_as_large(surge, other)
        }
      }
    }
  }

  claim every later, surge in result {
    every earlier in 0..later {
      log.census.kind_of[result[earlier].first] != log.census.kind_of[surge.first]
    }
  }

  // A stretch may lie within a surge and yet have none of its entries.
  var appears = List.filled(log.census.kinds.size, false)
  for entry in from..to + 1 {
    invariant every kind, is_seen in appears {
      is_seen == any done in from..entry { log.census.kind_of[done] == kind }
    }

    appears[log.census.kind_of[entry]] = true
  }

  var found = List<Surge>()
  for kind, own in log.surges.of_kind {
    invariant every surge in found {
      surge.first < log.entries.size and log.census.kind_of[surge.first] < kind
    }

    invariant every later, surge in found {
      every earlier in 0..later {
        log.census.kind_of[found[earlier].first] != log.census.kind_of[surge.first]
      }
    }

    if appears[kind] and largest_over(own, from, to) is some(surge) { found.push(surge) }
  }

  found.sorted_by(surge => (-Int(log.census.kind_at(surge.first).level), surge.first))
}

// On a tie, it's the earliest.
fn largest_over(own: [Surge], from: Size, to: Size) -> Surge? {
  claim if result is some(surge) { own.has(surge) and surge.first <= to and from <= surge.last }
  claim every other in own {
    if other.first <= to and from <= other.last {
      result is some(surge) and is_as_large(surge, other)
    }
  }

  own
    .filter(surge => surge.first <= to and from <= surge.last)
    .min_by(surge => (-surge.size, surge.first))
}

// - `gone`: it never appears again.
// - `paused`: it comes back after the stretch, at this entry.
// - `unclear`: it never appears again, but the log ends before it's overdue.
pub type Fate = gone | paused(back: Size) | unclear

// `last` is the kind's last entry in the stretch.
pub data Stop { key kind: Size, last: Size, fate: Fate }

pub spec fn has_each_kind_once(stops: [Stop]) -> Bool {
  every later, stop in stops {
    every earlier in 0..later { stops[earlier].kind != stop.kind }
  }
}

// The positions of a kind's entries before `end`.
spec fn sightings(kind_of: [Size], positions: [Int], kind: Size, end: Int) -> [Int] {
  require 0 <= end <= kind_of.size == positions.size
  claim result.size == kind_of[..end].count_of(kind)
  claim result.size == 0 or any at in 0..end { positions[at] == result[result.size - 1] }

  if end == 0 { return [] }
  earlier = sightings(kind_of, positions, kind, end - 1)
  if kind_of[end - 1] == kind { earlier + [positions[end - 1]] } else { earlier }
}

// Entries whose positions differ by no more than this may have come at the same moment.
spec fn clock_step(log: Logbook) -> Int {
  is_in_seconds = log.duration_ms > 0 and every gap in log.gaps { gap % 1000 == 0 }
  if is_in_seconds { 1000 } else { 1 }
}

// What README.md says of an entry's kind in a stretch that ends at `to`, if it stops at that entry.
spec fn fate_after(log: Logbook, positions: [Int], entry: Size, to: Size) -> Fate? {
  require entry < to < log.entries.size == positions.size

  kind = log.census.kind_of[entry]
  seen = sightings(log.census.kind_of, positions, kind, to + 1)
  soonest = positions[entry] + clock_step(log)
  away = log.census.kind_of[entry + 1..].find(kind) else {
    end = positions[positions.size - 1]
    is_gone = seen.size == 1 or (end > soonest and is_overdue(seen, end))
    return if is_gone { :gone } else { :unclear }
  }

  back = entry + 1 + away
  if back > to and positions[back] > soonest and is_pause(seen, positions[back]) {
    :paused(back)
  } else {
    none
  }
}

// The kinds that fall quiet in the stretch, in that order. The kind of its final entry is plainly
// still going at its end.
pub fn stopped(log: Logbook, from: Size, to: Size) -> List<Stop> {
  require from <= to < log.entries.size

  // No kind is said to have stopped if it comes again within the stretch.
  claim every stop in result {
    from <= stop.last < to
      and log.census.kind_of[stop.last] == stop.kind
      and every later in stop.last + 1..to + 1 { log.census.kind_of[later] != stop.kind }
  }

  // Every kind that's never seen again is listed, and no other is said to be gone.
  claim every last in from..to {
    if log.census.kinds[log.census.kind_of[last]].last == last {
      any stop in result { stop.last == last }
    }
  }

  claim every stop in result {
    stop.fate is :paused(_) or not log.census.kind_of[to..].has(stop.kind)
  }

  // There's no doubt about a kind that only ever appears once.
  claim every stop in result {
    stop.fate is not :unclear or log.census.kind_of.count_of(stop.kind) != 1
  }

  // The list has just the stops that the rule gives, each once and with its fate.
  spec positions = Scale(log, :time).positions
  claim every stop in result {
    stop.last < to and fate_after(log, positions, stop.last, to) == stop.fate
  }

  claim every last in from..to {
    fate_after(log, positions, last, to) is none or any stop in result { stop.last == last }
  }

  // No kind that has repeated is said to stop unless the log's clock could show that it was away.
  claim every stop in result {
    until = if stop.fate is :paused(back) { back } else { positions.size - 1 }
    stop.fate is :unclear
      or log.census.kind_of.count_of(stop.kind) == 1
      or positions[until] - positions[stop.last] > clock_step(log)
  }

  claim every at in 1..result.size { result[at - 1].last < result[at].last }
  claim has_each_kind_once(result)

  scale = Scale(log, :time)
  rhythms = rhythms_up_to(log, scale, to)
  next = next_of_kind(log)
  step = step_of(log)
  var stops = List<Stop>()
  for last in from..to {
    if next[last] <= to { continue }
    kind = log.census.kind_of[last]
    if fate_of(rhythms[kind], scale, next[last], scale.positions[last] + step) is some(fate) {
      stops.push(Stop { kind, last, fate })
    }
  }

  stops
}

// A kind was away from entry `last` to entry `back`. `length` is in milliseconds, or in lines if no
// time passes in the log.
pub data Pause { kind: Size, last: Size, back: Size, length: Int }

// README.md's pause, between an entry and the next one of its kind.
spec fn pauses_between(log: Logbook, positions: [Int], last: Int, back: Int) -> Bool {
  if not (0 <= last < back < log.entries.size == positions.size) { return false }

  kind = log.census.kind_of[last]
  is_next(log, kind, last + 1, back)
    and positions[back] - positions[last] > clock_step(log)
    and is_pause(sightings(log.census.kind_of, positions, kind, last + 1), positions[back])
}

// The pause is longer than this, or else as long and no later.
spec fn ranks_as_high(pause: Pause, length: Int, last: Int) -> Bool {
  pause.length > length or (pause.length == length and pause.last <= last)
}

// The kinds that pause and come back within the stretch, each with its longest such pause.
pub fn came_back(log: Logbook, from: Size, to: Size) -> List<Pause> {
  require from <= to < log.entries.size

  // Each is a pause by the rule, with the entries on both sides in the stretch.
  spec positions = Scale(log, :time).positions
  claim every pause in result {
    from <= pause.last < pause.back <= to
      and pauses_between(log, positions, pause.last, pause.back)
      and pause.kind == log.census.kind_of[pause.last]
      and pause.length == positions[pause.back] - positions[pause.last]
  }

  // Every kind that has one is listed, with its longest, or the earliest of those.
  claim every back in from..to + 1 {
    every last in from..back {
      if pauses_between(log, positions, last, back) {
        any pause in result {
          pause.kind == log.census.kind_of[last]
            and ranks_as_high(pause, positions[back] - positions[last], last)
        }
      }
    }
  }

  // No kind is said to have been away while it was still coming, or to be back where it isn't.
  claim every pause in result {
    log.census.kind_of.get(pause.back) == pause.kind
      and every entry in pause.last + 1..pause.back { log.census.kind_of[entry] != pause.kind }
  }

  // Each kind is there once. The longest come first, and then the earliest.
  claim every later, pause in result {
    every earlier in 0..later { result[earlier].kind != pause.kind }
  }

  claim every at in 1..result.size {
    ranks_as_high(result[at - 1], result[at].length, result[at].last)
  }

  longest_of_each_kind(pauses_in(log, Scale(log, :time).positions, from, to))
}

fn pauses_in(log: Logbook, positions: [Int], from: Size, to: Size) -> List<Pause> {
  proved require to < log.entries.size == positions.size
  claim every pause in result {
    from <= pause.last < pause.back <= to
      and pauses_between(log, positions, pause.last, pause.back)
      and pause.kind == log.census.kind_of[pause.last]
      and pause.length == positions[pause.back] - positions[pause.last]
  }

  claim every back in from..to + 1 {
    every last in from..back {
      if pauses_between(log, positions, last, back) {
        any pause in result { pause.last == last and pause.back == back }
      }
    }
  }

  next = next_of_kind(log)
  step = step_of(log)
  var rhythms = List.filled(log.census.kinds.size, Rhythm {}), pauses = List<Pause>()
  for last in 0..to {
    invariant every kind, found in rhythms {
      found.sums_up(sightings(log.census.kind_of, positions, kind, last))
    }

    invariant every done in from..last {
      if next[done] <= to and pauses_between(log, positions, done, next[done]) {
        any pause in pauses { pause.last == done and pause.back == next[done] }
      }
    }

    (kind, back) = (log.census.kind_of[last], next[last])
    rhythms[kind].add(positions[last])
    if last < from or back > to { continue }

    length = positions[back] - positions[last]
    if length > step and rhythms[kind].pauses_until(positions[back]) {
      pauses.push(Pause { kind, last, back, length })
    }
  }

  pauses
}

fn longest_of_each_kind(pauses: [Pause]) -> List<Pause> {
  claim every pause in result { pauses.has(pause) }
  claim every other in pauses {
    any pause in result {
      pause.kind == other.kind and ranks_as_high(pause, other.length, other.last)
    }
  }

  claim every later, pause in result {
    every earlier in 0..later {
      result[earlier].kind != pause.kind
        and ranks_as_high(result[earlier], pause.length, pause.last)
    }
  }

  var longest = List<Pause>(), kinds = Set<Size>()
  ranked = pauses.sorted_by(pause => (-pause.length, pause.last))
  for at, pause in ranked {
    invariant every listed in longest { kinds.has(listed.kind) and ranked[..at].has(listed) }
    invariant every kind in kinds {
      any listed in longest { listed.kind == kind }
    }

    invariant every other in ranked[..at] {
      any listed in longest {
        listed.kind == other.kind and ranks_as_high(listed, other.length, other.last)
      }
    }

    if kinds.has(pause.kind) { continue }
    kinds.add(pause.kind)
    longest.push(pause)
  }

  longest
}

fn step_of(log: Logbook) -> Int {
  if log.duration_ms > 0 and log.gaps.all(gap => gap % 1000 == 0) { 1000 } else { 1 }
}

// Up to `soonest`, the log's clock can't show that the kind has been away at all.
fn fate_of(rhythm: Rhythm, scale: Scale, next: Size, soonest: Int) -> Fate? {
  end = scale.extent - 1
  match scale.positions.get(next) {
    some(back) => if back > soonest and rhythm.pauses_until(back) { :paused(next) } else { none }
    none => if rhythm.count == 1 or (end > soonest and rhythm.is_missed_by(end)) {
      :gone
    } else {
      :unclear
    }
  }
}

fn rhythms_up_to(log: Logbook, scale: Scale, to: Size) -> List<Rhythm> {
  proved require to < log.entries.size == scale.positions.size
  claim result.size == log.census.kinds.size
  claim every kind, found in result {
    found.sums_up(sightings(log.census.kind_of, scale.positions, kind, to + 1))
  }

  var rhythms = List.filled(log.census.kinds.size, Rhythm {})
  for entry in 0..to + 1 {
    invariant every kind, found in rhythms {
      found.sums_up(sightings(log.census.kind_of, scale.positions, kind, entry))
    }

    rhythms[log.census.kind_of[entry]].add(scale.positions[entry])
  }

  rhythms
}

// For each entry, the next one of its kind, or the number of entries if there's none.
fn next_of_kind(log: Logbook) -> List<Size> {
  claim result.size == log.entries.size
  claim every entry, next in result { is_next(log, log.census.kind_of[entry], entry + 1, next) }

  total = log.entries.size
  var next = List<Size>.filled(total, total)
  var upcoming = List<Size>.filled(log.census.kinds.size, total)
  for entry in reverse 0..total {
    invariant every kind, at in upcoming { is_next(log, kind, entry, at) }

    kind = log.census.kind_of[entry]
    next[entry] = upcoming[kind]
    upcoming[kind] = entry
  }

  next
}

spec fn is_next(log: Logbook, kind: Int, from: Int, next: Int) -> Bool {
  0 <= from <= next <= log.entries.size
    and (next == log.entries.size or log.census.kind_of[next] == kind)
    and every entry, other in log.census.kind_of { not (from <= entry < next) or other != kind }
}
