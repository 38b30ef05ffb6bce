// What each level of zoom would like to fold. folding.stet has the last word.
import ./folding {
  Row, accounts_for, folded_lines, hides, is_foldable, shares_a_band, visible_lines,
}
import ./kinds { Kind }
import ./logbook { Logbook }

pub table Zoom | label: Str   | meaning: Str {
  every_line   | "Every line" | "Nothing is folded."
  repeats      | "No repeats" | "Runs of one kind of message are folded."
  problems     | "Problems"   | "Routine messages are folded, leaving warnings, errors and rare ones."
  rare         | "Rare"       | "All common messages are folded, even errors."
  firsts       | "Only new"   | "All is folded but first appearances, surges and silences."
}

pub fn Zoom.description(self, has_mutes: Bool) -> Text {
  if not has_mutes { return @meaning }
  if self is :every_line {
    "Only muted kinds are folded."
  } else {
    "{@meaning} Muted kinds are folded too."
  }
}

// A positive step zooms out. It stops at either end.
pub fn Zoom.stepped(self, step: Int) -> Zoom { Zoom.all.get(Int(self) + step) else self }

// It has at most a thousandth of the entries. Two always count as rare, and 21 never do.
spec fn is_rare(log: Logbook, kind: Size) -> Bool {
  count = log.census.kind_of.count_of(kind)
  count <= 2 or (count < 21 and count * 1000 <= log.entries.size)
}

// Whether a zoom's `meaning` puts neighbors of these two kinds in one band.
spec fn means_to_fold(zoom: Zoom, log: Logbook, one: Size, other: Size) -> Bool {
  require one < log.census.kinds.size and other < log.census.kinds.size

  are_common = not is_rare(log, one) and not is_rare(log, other)
  are_routine =
    log.census.kinds[one].level is :routine and log.census.kinds[other].level is :routine
  match zoom {
    :every_line => false
    :repeats => one == other
    :problems => one == other or (are_common and are_routine)
    :rare => one == other or are_common
    :firsts => true
  }
}

// Whether a muted entry shares its band with a neighbor of this kind.
spec fn goes_with_muted(zoom: Zoom, log: Logbook, muted: Set<Size>, kind: Size) -> Bool {
  require kind < log.census.kinds.size

  muted.has(kind) or match zoom {
    :every_line | :repeats => false
    :problems => not is_rare(log, kind) and log.census.kinds[kind].level is :routine
    :rare => not is_rare(log, kind)
    :firsts => true
  }
}

// `kept` says which entries have to stay in sight, whatever the zoom, and `muted` which kinds are
// folded at every zoom.
pub fn Zoom.rows(self, log: Logbook, kept: [Bool], muted: Set<Size>) -> List<Row> {
  require kept.size == log.entries.size
  claim visible_lines(result) + folded_lines(result) == log.lines.size
  claim accounts_for(result, log)

  // No line of a kept entry is hidden, nor one of a first appearance, a surge's first entry or one
  // beside a silence.
  claim every at, entry in log.entries {
    if hides(result, entry) { is_foldable(log, at) and not kept[at] }
  }

  claim every found in log.surges.of_kind {
    every surge in found { not hides(result, log.entries[surge.first]) }
  }

  // Of the rest, each zoom folds just what it says, and what muting adds.
  claim every at in 1..log.entries.size {
    are_free = is_foldable(log, at - 1) and is_foldable(log, at) and not (kept[at - 1] or kept[at])
    (one, other) = (log.census.kind_of[at - 1], log.census.kind_of[at])
    is_meant = means_to_fold(self, log, one, other)
      or (muted.has(one) and goes_with_muted(self, log, muted, other))
      or (muted.has(other) and goes_with_muted(self, log, muted, one))
    shares_a_band(result, at) == (are_free and is_meant)
  }

  // A muted entry is folded even by itself, and no other is.
  claim every at, entry in log.entries {
    is_muted_away = muted.has(log.census.kind_of[at]) and is_foldable(log, at) and not kept[at]
    hides(result, entry)
      == (is_muted_away or shares_a_band(result, at) or shares_a_band(result, at + 1))
  }

  // Every line hides nothing that isn't muted.
  claim every at, entry in log.entries {
    if self is :every_line and hides(result, entry) { muted.has(log.census.kind_of[at]) }
  }

  (kinds, kind_of) = (log.census.kinds[..], log.census.kind_of[..])
  is_muted = List.filled_by(kinds.size, id => muted.has(id))
  blends = List.filled_by(kinds.size, id => is_muted[id] or @blends(kinds[id], kind_of.size))
  proposed = List.filled_by(kind_of.size, entry => {
    if entry == 0 or kept[entry - 1] or kept[entry] { return false }
    (before, kind) = (kind_of[entry - 1], kind_of[entry])
    (before == kind and self is not :every_line) or (blends[before] and blends[kind])
  })

  unwanted = List.filled_by(kind_of.size, entry => is_muted[kind_of[entry]] and not kept[entry])
  folding.fold(log, proposed, unwanted)
}

// In Problems, whether a warning or an error is folded doesn't depend on which other kinds are
// muted.
pub proof fn muting_spares_other_problems(
  log: Logbook,
  kept: [Bool],
  before: Set<Size>,
  after: Set<Size>,
  at: Size,
) {
  require kept.size == log.entries.size and at < log.entries.size
  require log.census.kinds[log.census.kind_of[at]].level is not :routine
  require not before.has(log.census.kind_of[at]) and not after.has(log.census.kind_of[at])
  claim if Zoom.problems.rows(log, kept, before) returns earlier {
    if Zoom.problems.rows(log, kept, after) returns later {
      hides(later, log.entries[at]) == hides(earlier, log.entries[at])
    }
  }
}

// With nothing muted, the bands are just those that the zoom means, and none has a single entry.
pub proof fn no_mutes_leave_the_zoom(zoom: Zoom, log: Logbook, kept: [Bool], muted: Set<Size>) {
  require kept.size == log.entries.size and muted.is_empty()
  claim if zoom.rows(log, kept, muted) returns rows {
    every at in 1..log.entries.size {
      are_free =
        is_foldable(log, at - 1) and is_foldable(log, at) and not (kept[at - 1] or kept[at])
      is_meant = means_to_fold(zoom, log, log.census.kind_of[at - 1], log.census.kind_of[at])
      shares_a_band(rows, at) == (are_free and is_meant)
    }
  }

  claim if zoom.rows(log, kept, muted) returns rows {
    every at, entry in log.entries {
      hides(rows, entry) == (shares_a_band(rows, at) or shares_a_band(rows, at + 1))
    }
  }
}

// Whether a kind may share a band with other kinds.
fn Zoom.blends(self, kind: Kind, entries: Int) -> Bool {
  is_common = kind.count > (entries / 1000).clamp(2, 20)
  match self {
    :every_line | :repeats => false
    :problems => is_common and kind.level is :routine
    :rare => is_common
    :firsts => true
  }
}
