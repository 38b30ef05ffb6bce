// README.md's rule for a surge, for the claims to go by. `seen` has the minute of each of one
// kind's entries, so `seen.count_of(minute)` is that minute's count.
import ./surges { Surge }

pub spec fn is_high_count(count: Int, usual: Int) -> Bool { count >= 20 and count > 3 * usual }

pub spec fn is_opening(seen: [Int], minute: Int) -> Bool { seen.size > 0 and minute <= seen[0] + 1 }

pub spec fn is_near(surges: [Surge], minute: Int) -> Bool {
  any surge in surges { surge.from - 5 <= minute <= surge.to + 5 }
}

// Whether the count in minute `other` has a say in the usual at `minute`. Only an earlier surge can
// be near a minute that's over five before.
pub spec fn has_a_say(seen: [Int], surges: [Surge], other: Int, minute: Int) -> Bool {
  is_opening(seen, other) or (other < minute - 5 and not is_near(surges, other))
}

pub spec fn is_usual(seen: [Int], surges: [Surge], minute: Int, usual: Int) -> Bool {
  (every other in seen {
    if has_a_say(seen, surges, other, minute) { seen.count_of(other) <= usual }
  })
    and any other in seen {
      has_a_say(seen, surges, other, minute) and seen.count_of(other) == usual
    }
}

// It begins and finishes with a high minute. Five in a row that aren't high follow it, and no
// sooner.
pub spec fn runs_its_course(seen: [Int], surge: Surge) -> Bool {
  surge.from <= surge.to
    and is_high_count(seen.count_of(surge.from), surge.usual)
    and is_high_count(seen.count_of(surge.to), surge.usual)
    and (every minute in surge.from..surge.to {
      any next in minute + 1..minute + 6 { is_high_count(seen.count_of(next), surge.usual) }
    })
    and every minute in seen {
      not (surge.to < minute <= surge.to + 5 and is_high_count(seen.count_of(minute), surge.usual))
    }
}

pub spec fn has_its_figures(seen: [Int], surge: Surge) -> Bool {
  surge.size == seen.count(minute => surge.from <= minute <= surge.to)
    and (every minute in seen {
      if surge.from <= minute <= surge.to { seen.count_of(minute) <= surge.peak }
    })
    and any minute in seen {
      surge.from <= minute <= surge.to and seen.count_of(minute) == surge.peak
    }
}

// The minute is in the opening or in a surge, or else it isn't high.
pub spec fn is_accounted_for(seen: [Int], surges: [Surge], minute: Int) -> Bool {
  is_opening(seen, minute)
    or (any surge in surges { surge.from <= minute <= surge.to })
    or any other in seen {
      has_a_say(seen, surges, other, minute)
        and not is_high_count(seen.count_of(minute), seen.count_of(other))
    }
}

pub spec fn is_surge(seen: [Int], surges: [Surge], surge: Surge) -> Bool {
  not is_opening(seen, surge.from)
    and is_usual(seen, surges, surge.from, surge.usual)
    and runs_its_course(seen, surge)
    and has_its_figures(seen, surge)
}

// Each of these is a surge, they're in order, and there's no other.
pub spec fn are_the_surges(seen: [Int], surges: [Surge]) -> Bool {
  (every surge in surges { is_surge(seen, surges, surge) })
    and (every at in 1..surges.size { surges[at - 1].to + 5 < surges[at].from })
    and every minute in seen { is_accounted_for(seen, surges, minute) }
}

// Past the opening, a minute of 20 or more that's over three times every earlier one is never
// missed.
pub proof fn misses_no_flood(seen: [Int], surges: [Surge], minute: Int) {
  require are_the_surges(seen, surges) and not is_opening(seen, minute)
  require seen.count_of(minute) >= 20
  require every other in seen {
    other >= minute or seen.count_of(minute) > 3 * seen.count_of(other)
  }

  claim any surge in surges { surge.from <= minute <= surge.to }
}

// A kind that stays within three times its first minute's count raises no alarm.
pub proof fn spares_a_steady_kind(seen: [Int], surges: [Surge]) {
  require are_the_surges(seen, surges)
  require every minute in seen { seen.count_of(minute) <= 3 * seen.count_of(seen[0]) }
  claim surges.is_empty()
}

// The minutes of a kind's entries.
pub spec fn minutes_seen(kind_of: [Size], minutes: [Int], kind: Int) -> [Int] {
  require kind_of.size == minutes.size

  last = kind_of.size - 1
  if last < 0 { return [] }
  earlier = minutes_seen(kind_of[..last], minutes[..last], kind)
  if kind_of[last] == kind { earlier + [minutes[last]] } else { earlier }
}

// Its first and last entries enclose just those of its kind that are in its minutes.
pub spec fn has_its_ends(kind_of: [Size], minutes: [Int], kind: Int, surge: Surge) -> Bool {
  kind_of.size == minutes.size
    and kind_of.get(surge.first) == kind
    and kind_of.get(surge.last) == kind
    and every entry, minute in minutes {
      if kind_of[entry] == kind {
        (surge.first <= entry <= surge.last) == (surge.from <= minute <= surge.to)
      }
    }
}
