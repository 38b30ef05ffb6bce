// Moving from one entry of interest to the next.
import ./logbook { Logbook }

pub type Direction = back | forward

// Says for each entry whether it's a first appearance, the start of a surge or the end of a
// silence.
pub fn landmarks(log: Logbook) -> List<Bool> {
  claim result.size == log.entries.size
  claim every entry, kind in log.census.kind_of {
    result[entry]
      == (not log.census.kind_of[..entry].has(kind)
        or log.surges.begins_at[entry]
        or log.follows_silence[entry])
  }

  claim every found in log.surges.of_kind {
    every surge in found { result[surge.first] }
  }

  List.filled_by(
    log.entries.size,
    entry => log.census.is_first(entry)
      or log.surges.begins_at[entry]
      or log.follows_silence[entry],
  )
}

spec fn is_past(entry: Size, from: Size?, direction: Direction) -> Bool {
  start = from else return true
  if direction is :forward { entry > start } else { entry < start }
}

// The nearest wanted entry on one side of `from`, or from that end of the log if `from` is none.
pub fn next(wanted: [Bool], from: Size?, direction: Direction) -> Size? {
  claim if result is some(found) {
    wanted.get(found) == true and is_past(found, from, direction)
  }

  // It skips none.
  claim every entry, is_wanted in wanted {
    if is_wanted and is_past(entry, from, direction) {
      result is some(found) and not is_past(found, entry, direction)
    }
  }

  match direction {
    :back => wanted[..(from else wanted.size)].find_last_where(is_wanted => is_wanted)
    :forward => {
      start = from.map(entry => entry + 1) else 0
      start + try wanted[start..].find(true)
    }
  }
}

test next {
  [true, false, true], none, :forward => 0
  [true, false, true], 0, :forward    => 2
  [true, false, true], 2, :forward    => none
  [true, false, true], none, :back    => 2
  [true, false, true], 2, :back       => 0
  [true, false, true], 0, :back       => none
}
