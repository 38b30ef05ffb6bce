// Which kinds stopped between two entries, and which are too near the log's end to tell?
part of comparison

// - `gone`: it never appears again.
// - `paused`: it comes back after the stretch, at this entry.
// - `unclear`: it never appears again, but the log ends before it's overdue.
pub type Fate = gone | paused(back: Size) | unclear

// `last` is the kind's last entry in the stretch.
pub data Stop { key kind: Size, last: Size, fate: Fate }

pub spec fn has_each_kind_once(stops: [Stop]) -> Bool {
  every later, stop in stops {
    every earlier in 0..later { stops[earlier].kind != stop.kind }
  }
}

// What README.md says of an entry's kind in a stretch that ends at `to`, if it stops at that entry.
spec fn fate_after(log: Logbook, positions: [Int], entry: Size, to: Size) -> Fate? {
  require entry < to < log.entries.size == positions.size

  kind = log.census.kind_of[entry]
  seen = sightings(log.census.kind_of, positions, kind, to + 1)
  soonest = positions[entry] + clock_step(log)
  away = log.census.kind_of[entry + 1..].find(kind) else {
    end = positions[positions.size - 1]
    is_gone = seen.size == 1 or (end > soonest and is_overdue(seen, end))
    return if is_gone { :gone } else { :unclear }
  }

  back = entry + 1 + away
  if back > to and positions[back] > soonest and is_pause(seen, positions[back]) {
    :paused(back)
  } else {
    none
  }
}

// The kinds that fall quiet in the stretch, in that order. The kind of its final entry is plainly
// still going at its end.
pub fn stopped(log: Logbook, from: Size, to: Size) -> List<Stop> {
  require from <= to < log.entries.size

  // No kind is said to have stopped if it comes again within the stretch.
  claim every stop in result {
    from <= stop.last < to
      and log.census.kind_of[stop.last] == stop.kind
      and every later in stop.last + 1..to + 1 { log.census.kind_of[later] != stop.kind }
  }

  // Every kind that's never seen again is listed, and no other is said to be gone.
  claim every last in from..to {
    if log.census.kinds[log.census.kind_of[last]].last == last {
      any stop in result { stop.last == last }
    }
  }

  claim every stop in result {
    stop.fate is :paused(_) or not log.census.kind_of[to..].has(stop.kind)
  }

  // There's no doubt about a kind that only ever appears once.
  claim every stop in result {
    stop.fate is not :unclear or log.census.kind_of.count_of(stop.kind) != 1
  }

  // The list has just the stops that the rule gives, each once and with its fate.
  spec positions = Scale(log, :time).positions
  claim every stop in result {
    stop.last < to and fate_after(log, positions, stop.last, to) == stop.fate
  }

  claim every last in from..to {
    fate_after(log, positions, last, to) is none or any stop in result { stop.last == last }
  }

  // No kind that has repeated is said to stop unless the log's clock could show that it was away.
  claim every stop in result {
    until = if stop.fate is :paused(back) { back } else { positions.size - 1 }
    stop.fate is :unclear
      or log.census.kind_of.count_of(stop.kind) == 1
      or positions[until] - positions[stop.last] > clock_step(log)
  }

  claim every at in 1..result.size { result[at - 1].last < result[at].last }
  claim has_each_kind_once(result)

  scale = Scale(log, :time)
  rhythms = rhythms_up_to(log, scale, to)
  next = next_of_kind(log)
  step = step_of(log)
  var stops = List<Stop>()
  for last in from..to {
    if next[last] <= to { continue }
    kind = log.census.kind_of[last]
    if fate_of(rhythms[kind], scale, next[last], scale.positions[last] + step) is some(fate) {
      stops.push(Stop { kind, last, fate })
    }
  }

  stops
}

// Up to `soonest`, the log's clock can't show that the kind has been away at all.
fn fate_of(rhythm: Rhythm, scale: Scale, next: Size, soonest: Int) -> Fate? {
  end = scale.extent - 1
  match scale.positions.get(next) {
    some(back) => if back > soonest and rhythm.pauses_until(back) { :paused(next) } else { none }
    none => if rhythm.count == 1 or (end > soonest and rhythm.is_missed_by(end)) {
      :gone
    } else {
      :unclear
    }
  }
}

fn rhythms_up_to(log: Logbook, scale: Scale, to: Size) -> List<Rhythm> {
  proved require to < log.entries.size == scale.positions.size
  claim result.size == log.census.kinds.size
  claim every kind, found in result {
    found.sums_up(sightings(log.census.kind_of, scale.positions, kind, to + 1))
  }

  var rhythms = List.filled(log.census.kinds.size, Rhythm {})
  for entry in 0..to + 1 {
    invariant every kind, found in rhythms {
      found.sums_up(sightings(log.census.kind_of, scale.positions, kind, entry))
    }

    rhythms[log.census.kind_of[entry]].add(scale.positions[entry])
  }

  rhythms
}
