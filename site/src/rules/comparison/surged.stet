// Which kinds surged between two entries?
part of comparison

// One of the surge's own entries is in the stretch.
pub spec fn surges_in(log: Logbook, surge: Surge, from: Size, to: Size) -> Bool {
  any entry, kind in log.census.kind_of {
    from <= entry <= to
      and surge.first <= entry <= surge.last
      and log.census.kind_of.get(surge.first) == kind
  }
}

// It has more entries, or else as many and is no later.
spec fn is_as_large(surge: Surge, other: Surge) -> Bool {
  surge.size > other.size or (surge.size == other.size and surge.first <= other.first)
}

// The kinds that have an entry of a surge in the stretch, each with its largest such surge. The
// worst levels come first, and then the earliest.
pub fn surged(log: Logbook, from: Size, to: Size) -> List<Surge> {
  require from <= to < log.entries.size

  claim every surge in result {
    surge.first < log.entries.size
      and log.surges.of_kind[log.census.kind_of[surge.first]].has(surge)
      and surges_in(log, surge, from, to)
  }

  claim every kind, own in log.surges.of_kind {
    every other in own {
      if surges_in(log, other, from, to) {
        any surge in result {
          log.census.kind_of[surge.first] == kind and is_as_large(surge, other)
        }
      }
    }
  }

  claim every later, surge in result {
    every earlier in 0..later {
      log.census.kind_of[result[earlier].first] != log.census.kind_of[surge.first]
    }
  }

  // A stretch may lie within a surge and yet have none of its entries.
  var appears = List.filled(log.census.kinds.size, false)
  for entry in from..to + 1 {
    invariant every kind, is_seen in appears {
      is_seen == any done in from..entry { log.census.kind_of[done] == kind }
    }

    appears[log.census.kind_of[entry]] = true
  }

  var found = List<Surge>()
  for kind, own in log.surges.of_kind {
    invariant every surge in found {
      surge.first < log.entries.size and log.census.kind_of[surge.first] < kind
    }

    invariant every later, surge in found {
      every earlier in 0..later {
        log.census.kind_of[found[earlier].first] != log.census.kind_of[surge.first]
      }
    }

    if appears[kind] and largest_over(own, from, to) is some(surge) { found.push(surge) }
  }

  found.sorted_by(surge => (-Int(log.census.kind_at(surge.first).level), surge.first))
}

// On a tie, it's the earliest.
fn largest_over(own: [Surge], from: Size, to: Size) -> Surge? {
  claim if result is some(surge) { own.has(surge) and surge.first <= to and from <= surge.last }
  claim every other in own {
    if other.first <= to and from <= other.last {
      result is some(surge) and is_as_large(surge, other)
    }
  }

  own
    .filter(surge => surge.first <= to and from <= surge.last)
    .min_by(surge => (-surge.size, surge.first))
}
