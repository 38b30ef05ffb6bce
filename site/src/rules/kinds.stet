// Sorts entries into kinds of message, by their patterns and levels.
import ./level_clues
import ./levels { Level }

// `first` and `last` are the entries where it first and last appears.
pub data Kind { pattern: Text, level: Level, first: Size, last: Size, count: Int }

// A pattern may not show its kind's level, and plain text has no color to show it with.
pub fn Kind.as_text(self) -> Text {
  is_shown = levels.level_of(@pattern) == @level or level_clues.field_level(@pattern) == @level
  if is_shown { @pattern } else { "[{@level.name}] {@pattern}" }
}

// `kind_of` has each entry's place in `kinds`, which is in order of first appearance.
pub type Census { pub readonly kinds: List<Kind>, pub readonly kind_of: List<Size> }
  claim every entry, id in @kind_of {
    id < @kinds.size and @kinds[id].first <= entry <= @kinds[id].last
  }
  claim every id, kind in @kinds {
    @kind_of.get(kind.first) == id and @kind_of.get(kind.last) == id
  }
  claim every id, kind in @kinds { kind.count == @kind_of.count_of(id) }
  claim every id in 1..@kinds.size { @kinds[id - 1].first < @kinds[id].first }

pub fn Census.new(patterns: [Text], entry_levels: [Level]) -> Census {
  require entry_levels.size == patterns.size
  claim result.kind_of.size == patterns.size
  claim every a in 0..patterns.size {
    every b in 0..patterns.size {
      (result.kind_of[a] == result.kind_of[b])
        == (patterns[a] == patterns[b] and entry_levels[a] == entry_levels[b])
    }
  }

  // Every entry has its kind's level, so no warning or error is of one kind with a routine message.
  claim every entry, level in entry_levels { result.kinds[result.kind_of[entry]].level == level }

  var kinds = List<Kind>(), kind_of = List<Size>(), ids = Map<(Text, Level), Size>()
  for entry, pattern in patterns {
    invariant every done, id in kind_of {
      id < kinds.size
        and kinds[id].pattern == patterns[done]
        and kinds[id].level == entry_levels[done]
    }

    invariant every id, kind in kinds { ids.get((kind.pattern, kind.level)) == id }
    invariant every known, id in ids {
      id < kinds.size and (kinds[id].pattern, kinds[id].level) == known
    }

    level = entry_levels[entry]
    if ids.get((pattern, level)) is some(id) {
      kinds[id].last = entry
      kinds[id].count += 1
      kind_of.push(id)
    } else {
      ids[(pattern, level)] = kinds.size
      kind_of.push(kinds.size)
      kinds.push(Kind { pattern, level, first: entry, last: entry, count: 1 })
    }
  }

  Census { kinds, kind_of }
}

pub fn Census.kind_at(self, entry: Size) -> read Kind { @kinds[@kind_of[entry]] }

pub fn Census.is_first(self, entry: Size) -> Bool {
  claim result == not @kind_of[..entry].has(@kind_of[entry])

  @kind_at(entry).first == entry
}

test "each kind knows its count, and its first and last entries" {
  census = Census(["up", "WARN slow", "up", "up"], [:routine, :warning, :routine, :routine])
  expect census.kind_of == [0, 1, 0, 0]
  expect census.kinds == [
    Kind { pattern: "up", level: :routine, first: 0, last: 3, count: 3 },
    Kind { pattern: "WARN slow", level: :warning, first: 1, last: 1, count: 1 },
  ]
}
