// Which kinds paused and came back between two entries?
part of comparison

// A kind was away from entry `last` to entry `back`. `length` is in milliseconds, or in lines if no
// time passes in the log.
pub data Pause { kind: Size, last: Size, back: Size, length: Int }

// README.md's pause, between an entry and the next one of its kind.
spec fn pauses_between(log: Logbook, positions: [Int], last: Int, back: Int) -> Bool {
  if not (0 <= last < back < log.entries.size == positions.size) { return false }

  kind = log.census.kind_of[last]
  is_next(log, kind, last + 1, back)
    and positions[back] - positions[last] > clock_step(log)
    and is_pause(sightings(log.census.kind_of, positions, kind, last + 1), positions[back])
}

// The pause is longer than this, or else as long and no later.
spec fn ranks_as_high(pause: Pause, length: Int, last: Int) -> Bool {
  pause.length > length or (pause.length == length and pause.last <= last)
}

// The kinds that pause and come back within the stretch, each with its longest such pause.
pub fn came_back(log: Logbook, from: Size, to: Size) -> List<Pause> {
  require from <= to < log.entries.size

  // Each is a pause by the rule, with the entries on both sides in the stretch.
  spec positions = Scale(log, :time).positions
  claim every pause in result {
    from <= pause.last < pause.back <= to
      and pauses_between(log, positions, pause.last, pause.back)
      and pause.kind == log.census.kind_of[pause.last]
      and pause.length == positions[pause.back] - positions[pause.last]
  }

  // Every kind that has one is listed, with its longest, or the earliest of those.
  claim every back in from..to + 1 {
    every last in from..back {
      if pauses_between(log, positions, last, back) {
        any pause in result {
          pause.kind == log.census.kind_of[last]
            and ranks_as_high(pause, positions[back] - positions[last], last)
        }
      }
    }
  }

  // No kind is said to have been away while it was still coming, or to be back where it isn't.
  claim every pause in result {
    log.census.kind_of.get(pause.back) == pause.kind
      and every entry in pause.last + 1..pause.back { log.census.kind_of[entry] != pause.kind }
  }

  // Each kind is there once. The longest come first, and then the earliest.
  claim every later, pause in result {
    every earlier in 0..later { result[earlier].kind != pause.kind }
  }

  claim every at in 1..result.size {
    ranks_as_high(result[at - 1], result[at].length, result[at].last)
  }

  longest_of_each_kind(pauses_in(log, Scale(log, :time).positions, from, to))
}

fn pauses_in(log: Logbook, positions: [Int], from: Size, to: Size) -> List<Pause> {
  proved require to < log.entries.size == positions.size
  claim every pause in result {
    from <= pause.last < pause.back <= to
      and pauses_between(log, positions, pause.last, pause.back)
      and pause.kind == log.census.kind_of[pause.last]
      and pause.length == positions[pause.back] - positions[pause.last]
  }

  claim every back in from..to + 1 {
    every last in from..back {
      if pauses_between(log, positions, last, back) {
        any pause in result { pause.last == last and pause.back == back }
      }
    }
  }

  next = next_of_kind(log)
  step = step_of(log)
  var rhythms = List.filled(log.census.kinds.size, Rhythm {}), pauses = List<Pause>()
  for last in 0..to {
    invariant every kind, found in rhythms {
      found.sums_up(sightings(log.census.kind_of, positions, kind, last))
    }

    invariant every done in from..last {
      if next[done] <= to and pauses_between(log, positions, done, next[done]) {
        any pause in pauses { pause.last == done and pause.back == next[done] }
      }
    }

    (kind, back) = (log.census.kind_of[last], next[last])
    rhythms[kind].add(positions[last])
    if last < from or back > to { continue }

    length = positions[back] - positions[last]
    if length > step and rhythms[kind].pauses_until(positions[back]) {
      pauses.push(Pause { kind, last, back, length })
    }
  }

  pauses
}

fn longest_of_each_kind(pauses: [Pause]) -> List<Pause> {
  claim every pause in result { pauses.has(pause) }
  claim every other in pauses {
    any pause in result {
      pause.kind == other.kind and ranks_as_high(pause, other.length, other.last)
    }
  }

  claim every later, pause in result {
    every earlier in 0..later {
      result[earlier].kind != pause.kind
        and ranks_as_high(result[earlier], pause.length, pause.last)
    }
  }

  var longest = List<Pause>(), kinds = Set<Size>()
  ranked = pauses.sorted_by(pause => (-pause.length, pause.last))
  for at, pause in ranked {
    invariant every listed in longest { kinds.has(listed.kind) and ranked[..at].has(listed) }
    invariant every kind in kinds {
      any listed in longest { listed.kind == kind }
    }

    invariant every other in ranked[..at] {
      any listed in longest {
        listed.kind == other.kind and ranks_as_high(listed, other.length, other.last)
      }
    }

    if kinds.has(pause.kind) { continue }
    kinds.add(pause.kind)
    longest.push(pause)
  }

  longest
}
