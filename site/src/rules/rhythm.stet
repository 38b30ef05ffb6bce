// How often a kind of message has been coming, which says when it's overdue. Positions are those of
// a Scale, so they're times if the log has any, and otherwise lines.

// It takes this many appearances to tell a pause from chance.
const least_to_pause = 10

pub data Rhythm { count: Int = 0, first: Int = 0, latest: Int = 0, longest_gap: Int = 0 }

pub fn Rhythm.add(edit self, position: Int) {
  if @count == 0 { @first = position } else { @longest_gap = max(@longest_gap, position - @latest) }
  @latest = position
  @count += 1
}

// Whether a kind that never comes again has been missed by the end of the log. The mean gap counts
// too, since one long outage would otherwise excuse any absence after it.
pub fn Rhythm.is_missed_by(self, end: Int) -> Bool {
  absence = end - @latest
  absence >= 2 * @longest_gap or absence * (@count - 1) > 20 * (@latest - @first)
}

// Whether a kind that comes back was away for much longer than it had ever been.
pub fn Rhythm.pauses_until(self, back: Int) -> Bool {
  @count >= least_to_pause and back - @latest > 3 * @longest_gap
}
