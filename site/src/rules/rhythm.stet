// How often a kind of message has been coming, which says when it's overdue. Positions are those of
// a Scale, so they're times if the log has any, and otherwise lines.

// It takes this many appearances to tell a pause from chance.
const least_to_pause = 10

pub data Rhythm { count: Int = 0, first: Int = 0, latest: Int = 0, longest_gap: Int = 0 }

// `seen` has the position of each appearance so far.
pub spec fn Rhythm.sums_up(self, seen: [Int]) -> Bool {
  @count == seen.size
    and @first == (seen.first() else 0)
    and @latest == (seen.last() else 0)
    and @longest_gap == longest_gap_in(seen)
}

pub spec fn longest_gap_in(seen: [Int]) -> Int {
  if seen.size < 2 { return 0 }
  max(longest_gap_in(seen[..seen.size - 1]), seen[seen.size - 1] - seen[seen.size - 2])
}

// It has appeared ten times, and is then away for over three times its longest gap.
pub spec fn is_pause(seen: [Int], back: Int) -> Bool {
  seen.size >= 10 and back - seen[seen.size - 1] > 3 * longest_gap_in(seen)
}

// It has been away for twice its longest gap, or for over 20 times its mean gap.
pub spec fn is_overdue(seen: [Int], now: Int) -> Bool {
  (first, last) = (seen.first() else 0, seen.last() else 0)
  now - last >= 2 * longest_gap_in(seen) or (now - last) * (seen.size - 1) > 20 * (last - first)
}

pub fn Rhythm.add(edit self, position: Int) {
  if @count == 0 { @first = position } else { @longest_gap = max(@longest_gap, position - @latest) }
  @latest = position
  @count += 1
}

// Whether a kind that never comes again has been missed by the end of the log. The mean gap counts
// too, since one long outage would otherwise excuse any absence after it.
pub fn Rhythm.is_missed_by(self, end: Int) -> Bool {
  absence = end - @latest
  absence >= 2 * @longest_gap or absence * (@count - 1) > 20 * (@latest - @first)
}

// Whether a kind that comes back was away for much longer than it had ever been.
pub fn Rhythm.pauses_until(self, back: Int) -> Bool {
  @count >= least_to_pause and back - @latest > 3 * @longest_gap
}
