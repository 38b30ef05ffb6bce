// What began and what stopped between two entries, counting both of those.
import ./logbook { Logbook }
import ./rhythm { Rhythm }
import ./scale { Scale }

// The kinds that first appear in the stretch, in that order.
pub fn began(log: Logbook, from: Size, to: Size) -> List<Size> {
  require from <= to < log.entries.size
  claim every id in 0..log.census.kinds.size {
    result.has(id)
      == (log.census.kind_of[..to + 1].has(id) and not log.census.kind_of[..from].has(id))
  }

  var found = List<Size>()
  for id, kind in log.census.kinds {
    if from <= kind.first <= to { found.push(id) }
  }

  found
}

// - `gone`: it never appears again.
// - `paused`: it comes back after the stretch, at this entry.
// - `unclear`: it never appears again, but the log ends before it's overdue.
pub type Fate = gone | paused(back: Size) | unclear

// `last` is the kind's last entry in the stretch.
pub data Stop { key kind: Size, last: Size, fate: Fate }

// The kinds that fall quiet in the stretch, in that order. The kind of its final entry is plainly
// still going at its end.
pub fn stopped(log: Logbook, from: Size, to: Size) -> List<Stop> {
  require from <= to < log.entries.size

  // No kind is said to have stopped if it comes again within the stretch.
  claim every stop in result {
    from <= stop.last < to
      and log.census.kind_of[stop.last] == stop.kind
      and every later in stop.last + 1..to + 1 { log.census.kind_of[later] != stop.kind }
  }

  scale = Scale(log, :time)
  rhythms = rhythms_up_to(log, scale, to)
  next = next_of_kind(log)
  var stops = List<Stop>()
  for last in from..to {
    if next[last] <= to { continue }
    kind = log.census.kind_of[last]
    if fate_of(rhythms[kind], scale, next[last]) is some(fate) {
      stops.push(Stop { kind, last, fate })
    }
  }

  stops
}

fn fate_of(rhythm: Rhythm, scale: Scale, next: Size) -> Fate? {
  match scale.positions.get(next) {
    some(back) => if rhythm.pauses_until(back) { :paused(next) } else { none }
    none => if rhythm.is_missed_by(scale.extent - 1) { :gone } else { :unclear }
  }
}

fn rhythms_up_to(log: Logbook, scale: Scale, to: Size) -> List<Rhythm> {
  var rhythms = List.filled(log.census.kinds.size, Rhythm {})
  for entry in 0..=to {
    rhythms[log.census.kind_of[entry]].add(scale.positions[entry])
  }

  rhythms
}

// For each entry, the next one of its kind, or the number of entries if there's none.
fn next_of_kind(log: Logbook) -> List<Size> {
  claim result.size == log.entries.size
  claim every entry, next in result { is_absent(log, log.census.kind_of[entry], entry + 1, next) }

  total = log.entries.size
  var next = List<Size>.filled(total, total)
  var upcoming = List<Size>.filled(log.census.kinds.size, total)
  for entry in reverse 0..total {
    invariant every kind, at in upcoming { is_absent(log, kind, entry, at) }

    kind = log.census.kind_of[entry]
    next[entry] = upcoming[kind]
    upcoming[kind] = entry
  }

  next
}

spec fn is_absent(log: Logbook, kind: Int, from: Int, until: Int) -> Bool {
  every entry, other in log.census.kind_of { not (from <= entry < until) or other != kind }
}
