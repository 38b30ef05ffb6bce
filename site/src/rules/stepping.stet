// Moving from one entry of interest to the next.
import ./logbook { Logbook }

pub type Direction = back | forward

// Says for each entry whether it's a first appearance or the end of a silence.
pub fn landmarks(log: Logbook) -> List<Bool> {
  List.filled_by(
    log.entries.size,
    entry => log.census.is_first(entry) or log.follows_silence[entry],
  )
}

// The nearest wanted entry on one side of `from`, or from that end of the log if `from` is none.
pub fn next(wanted: [Bool], from: Size?, direction: Direction) -> Size? {
  match direction {
    :back => wanted[..(from else wanted.size)].find_last_where(is_wanted => is_wanted)
    :forward => {
      start = from.map(entry => entry + 1) else 0
      start + try wanted[start..].find(true)
    }
  }
}

test next {
  [true, false, true], none, :forward => 0
  [true, false, true], 0, :forward    => 2
  [true, false, true], 2, :forward    => none
  [true, false, true], none, :back    => 2
  [true, false, true], 2, :back       => 0
  [true, false, true], 0, :back       => none
}
