// The entries that someone has asked to see, which stay out of bands at every zoom.
import ./folding { hides }
import ./logbook { Logbook }
import ./zoom { Zoom }

// `unfolded` and `matches` have an item for each entry.
pub data Attention {
  unfolded: [Bool],
  matches: [Bool],
  bookmarked: List<Size>,
  selected: Size?,
  visited: Size?,
}

pub spec fn Attention.is_on(self, entry: Size) -> Bool {
  @unfolded.get(entry) == true
    or @matches.get(entry) == true
    or @bookmarked.has(entry)
    or @selected == entry
    or @visited == entry
}

pub fn Attention.kept(self) -> List<Bool> {
  claim result.size == @unfolded.size
  claim every entry, is_kept in result { is_kept == @is_on(entry) }

  var kept = List.filled_by(@unfolded.size, entry => @unfolded[entry] or @matches[entry])
  for at, place in @bookmarked {
    invariant every entry, is_kept in kept {
      is_kept == (@unfolded[entry] or @matches.get(entry) == true or @bookmarked[..at].has(entry))
    }

    kept[place] = true
  }

  if @selected is some(entry) { kept[entry] = true }
  if @visited is some(entry) { kept[entry] = true }
  kept
}

// No band hides a line of an unfolded, matching, bookmarked or selected entry, even a muted one.
pub proof fn stays_in_sight(asked: Attention, log: Logbook, level: Zoom, muted: Set<Size>) {
  require asked.unfolded.size == log.entries.size
  claim if level.rows(log, asked.kept(), muted) returns rows {
    every at, entry in log.entries { not (asked.is_on(at) and hides(rows, entry)) }
  }
}
