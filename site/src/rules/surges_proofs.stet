// The invariants and lemmas behind the claim that the surges are just those that the rule gives.
part of surges

spec fn entries_of(kind_of: [Size], kind: Int) -> [Size] {
  claim every entry in result { kind_of.get(entry) == kind }
  claim every entry, other in kind_of {
    if other == kind { result.has(entry) }
  }

  claim every later, entry in result {
    every earlier in 0..later { result[earlier] < entry }
  }

  if kind_of.size == 0 { return [] }
  last: Size = kind_of.size - 1
  earlier = entries_of(kind_of[..last], kind)
  if kind_of[last] == kind { earlier + [last] } else { earlier }
}

proof fn sees_its_entries(kind_of: [Size], minutes: [Int], kind: Int) {
  require kind_of.size == minutes.size
  claim minutes_seen(kind_of, minutes, kind).size == entries_of(kind_of, kind).size
  claim every at, entry in entries_of(kind_of, kind) {
    minutes_seen(kind_of, minutes, kind)[at] == minutes[entry]
  }

  last = kind_of.size - 1
  if last >= 0 { sees_its_entries(kind_of[..last], minutes[..last], kind) }
}

spec fn are_counts_of(counts: [Int], seen: [Int]) -> Bool {
  counts.size == seen.size and every at, minute in seen { counts[at] == seen.count_of(minute) }
}

// Its ends are the first of these entries in its first minute, and the last in its last.
spec fn lies_among(entries: [Size], seen: [Int], surge: Surge) -> Bool {
  entries.size == seen.size and any last in 0..seen.size {
    any first in 0..last + 1 {
      surge.first == entries[first]
        and surge.last == entries[last]
        and every at, minute in seen { (first <= at <= last) == (surge.from <= minute <= surge.to) }
    }
  }
}

proof fn counts_a_stretch(seen: [Int], first: Int, last: Int) {
  require is_in_order(seen) and 0 <= first <= last < seen.size
  require first == 0 or seen[first - 1] < seen[first]
  require last + 1 == seen.size or seen[last] < seen[last + 1]
  claim every at, minute in seen {
    (first <= at <= last) == (seen[first] <= minute <= seen[last])
  }

  claim seen.count(minute => seen[first] <= minute <= seen[last]) == last + 1 - first

  counts_between(seen, seen[first], seen[last], first, last + 1)
}

proof fn counts_between(seen: [Int], from: Int, to: Int, start: Int, end: Int) {
  require 0 <= start <= end
  require every at, minute in seen { (start <= at < end) == (from <= minute <= to) }
  claim seen.count(minute => from <= minute <= to) == min(end, seen.size) - min(start, seen.size)

  if seen.size > 0 { counts_between(seen[..seen.size - 1], from, to, start, end) }
}

// These are just the surges that begin before entry `end`, and they're over by then.
spec fn has_found(seen: [Int], found: [Surge], end: Int) -> Bool {
  0 <= end <= seen.size
    and (every surge in found { is_surge(seen, found, surge) })
    and (every at in 1..found.size { found[at - 1].to + 5 < found[at].from })
    and (every at in 0..end { is_accounted_for(seen, found, seen[at]) })
    and (end == seen.size or every surge in found { surge.to + 5 < seen[end] })
}

// `usual` is the usual at `minute`, as far as the entries before `end` go. None of those will raise
// it later.
spec fn has_settled(seen: [Int], found: [Surge], end: Int, minute: Int, usual: Int) -> Bool {
  0 <= end <= seen.size
    and (every at in 0..end {
      if is_opening(seen, seen[at]) or not is_near(found, seen[at]) {
        seen.count_of(seen[at]) <= usual
      }
    })
    and any other in seen {
      has_a_say(seen, found, other, minute) and seen.count_of(other) == usual
    }
}

proof fn gives_the_usual(seen: [Int], found: [Surge], end: Int, minute: Int, usual: Int) {
  require is_in_order(seen) and has_settled(seen, found, end, minute, usual)
  require end < seen.size and seen[end] >= minute - 5 and not is_opening(seen, seen[end])
  claim is_usual(seen, found, minute, usual)
}

proof fn passes_a_low_one(seen: [Int], found: [Surge], at: Int, end: Int, usual: Int) {
  require is_in_order(seen) and has_found(seen, found, at) and at < seen.size
  require has_settled(seen, found, end, seen[at], usual)
  require not is_high_count(seen.count_of(seen[at]), usual)
  claim has_found(seen, found, at + 1)
  claim if at + 1 < seen.size { has_settled(seen, found, end, seen[at + 1], usual) }
}

// A surge changes nothing about the minutes up to its first.
proof fn leaves_the_past(seen: [Int], found: [Surge], surge: Surge, minute: Int, usual: Int) {
  require minute <= surge.from
  claim if is_usual(seen, found, minute, usual) { is_usual(seen, found + [surge], minute, usual) }
  claim if is_accounted_for(seen, found, minute) { is_accounted_for(seen, found + [surge], minute) }
}

// `after` is the first entry that's over five minutes after the surge.
spec fn is_after(seen: [Int], surge: Surge, after: Int) -> Bool {
  0 <= after <= seen.size and every at, minute in seen { (at < after) == (minute <= surge.to + 5) }
}

proof fn adds_a_surge(seen: [Int], found: [Surge], at: Int, surge: Surge, after: Int) {
  require is_in_order(seen) and has_found(seen, found, at) and at < seen.size
  require surge.from == seen[at] and is_surge(seen, found, surge) and is_after(seen, surge, after)
  claim has_found(seen, found + [surge], after)

  all = found + [surge]
  prove is_surge(seen, all, surge)

  prove every earlier in found { is_surge(seen, all, earlier) } by {
    leaves_the_past(seen, found, surge, earlier.from, earlier.usual)
  }

  prove every done in 0..after { is_accounted_for(seen, all, seen[done]) }
}

proof fn keeps_the_usual(seen: [Int], found: [Surge], surge: Surge, after: Int) {
  require is_surge(seen, found, surge) and is_after(seen, surge, after)
  claim if after < seen.size {
    has_settled(seen, found + [surge], after, seen[after], surge.usual)
  }
}
