// What each level of zoom would like to fold. folding.stet has the last word.
import ./folding { Row }
import ./kinds { Kind }
import ./logbook { Logbook }

pub table Zoom | label: Str   | meaning: Str {
  every_line   | "Every line" | "Nothing is folded."
  repeats      | "No repeats" | "Runs of one kind of message are folded."
  problems     | "Problems"   | "Routine messages are folded, leaving warnings, errors and rare ones."
  rare         | "Rare"       | "All common messages are folded, even errors."
  firsts       | "Only new"   | "All is folded but first appearances and silences."
}

// A positive step zooms out. It stops at either end.
pub fn Zoom.stepped(self, step: Int) -> Zoom { Zoom.all.get(Int(self) + step) else self }

// `kept` says which entries have to stay in sight, whatever the zoom.
pub fn Zoom.rows(self, log: Logbook, kept: [Bool]) -> List<Row> {
  kind_of = log.census.kind_of
  blends = log.census.kinds.map(kind => @blends(kind, kind_of.size))
  proposed = List.filled_by(kind_of.size, entry => {
    if self is :every_line or entry == 0 or kept[entry - 1] or kept[entry] { return false }
    (before, kind) = (kind_of[entry - 1], kind_of[entry])
    before == kind or (blends[before] and blends[kind])
  })

  folding.fold(log, proposed)
}

// Whether a kind may share a band with other kinds.
fn Zoom.blends(self, kind: Kind, entries: Int) -> Bool {
  is_common = kind.count > (entries / 1000).clamp(2, 20)
  match self {
    :every_line | :repeats => false
    :problems => is_common and kind.level is :routine
    :rare => is_common
    :firsts => true
  }
}
