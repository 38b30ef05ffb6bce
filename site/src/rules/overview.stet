// All that the strip shows of a log, boiled down to a fixed number of columns.
import ./levels { Level }
import ./logbook { Logbook }
import ./scale { Scale, Tick }
import ./spans { Span }

pub const column_count = 240

// First appearances that are closer than this share a mark.
const mark_width = 0.012

// How many entries of each level a column has.
pub data Column { routine: Int = 0, warnings: Int = 0, errors: Int = 0 }

// The runs of columns in which one kind appears, and those that its surges stretch over.
pub data Lane { level: Level, runs: List<Span> = [], surges: List<Span> = [] }

// Where `count` kinds or surges begin. `entry` and `pattern` are the first one's, and `level` is
// the worst.
pub data Mark { key entry: Size, x: F64, pattern: Text, level: Level, count: Int }

// `entry` is the one that ends it.
pub data Silence { key entry: Size, from_x: F64, to_x: F64, ms: Int }

pub data Overview {
  columns: List<Column>,
  lanes: List<Lane>,
  marks: List<Mark>,
  silences: List<Silence>,
  ticks: List<Tick>,
}

pub fn Overview.new(log: Logbook, scale: Scale) -> Overview {
  claim every entry in 1..log.entries.size {
    log.follows_silence[entry] == any silence in result.silences { silence.entry == entry }
  }

  Overview {
    columns: columns_of(log, scale),
    lanes: lanes_of(log, scale),
    marks: marks_of(log, scale),
    silences: silences_of(log, scale),
    ticks: scale.ticks(log),
  }
}

fn column_of(scale: Scale, entry: Size) -> Size {
  scale.positions[entry] * column_count / scale.extent
}

fn columns_of(log: Logbook, scale: Scale) -> List<Column> {
  var columns = List.filled(column_count, Column {})
  for entry in 0..log.entries.size {
    edit column = columns[column_of(scale, entry)]
    match log.census.kind_at(entry).level {
      :routine => column.routine += 1
      :warning => column.warnings += 1
      :error => column.errors += 1
    }
  }

  columns
}

fn lanes_of(log: Logbook, scale: Scale) -> List<Lane> {
  var lanes = log.census.kinds.map(kind => Lane { level: kind.level })
  for entry, kind in log.census.kind_of {
    add_column(edit lanes[kind].runs, column_of(scale, entry))
  }

  for kind, found in log.surges.of_kind {
    lanes[kind].surges = found.map(surge => {
      Span { start: column_of(scale, surge.first), end: column_of(scale, surge.last) + 1 }
    })
  }

  lanes
}

// The runs of columns that have any of the wanted entries.
pub fn runs_of(scale: Scale, wanted: [Bool]) -> List<Span> {
  var runs = List<Span>()
  for entry, is_wanted in wanted {
    if is_wanted { add_column(edit runs, column_of(scale, entry)) }
  }

  runs
}

fn add_column(edit runs: List<Span>, column: Size) {
  if runs.last() is some(last) and column <= last.end {
    runs[runs.size - 1].end = column + 1
  } else {
    runs.push(Span { start: column, end: column + 1 })
  }
}

fn marks_of(log: Logbook, scale: Scale) -> List<Mark> {
  claim result.sum(mark => mark.count) == log.census.kinds.size

  marks_at(log, scale, log.census.kinds.map(kind => kind.first), mark_width)
}

// Surges that begin closer than `width` share a mark.
pub fn surge_marks(log: Logbook, scale: Scale, width: F64) -> List<Mark> {
  claim result.sum(mark => mark.count) == log.surges.of_kind.sum(found => found.size)

  firsts = log.surges.of_kind.flat_map(found => found.map(surge => surge.first))
  marks_at(log, scale, firsts.sorted(), width)
}

fn marks_at(log: Logbook, scale: Scale, entries: [Size], width: F64) -> List<Mark> {
  claim result.sum(mark => mark.count) == entries.size

  var marks = List<Mark>()
  for entry in entries {
    x = scale.x_of(entry)
    kind = log.census.kind_at(entry)
    if marks.last() is some(last) and x - last.x < width {
      edit mark = marks[marks.size - 1]
      mark.count += 1
      if Int(kind.level) > Int(mark.level) { mark.level = kind.level }
    } else {
      marks.push(Mark { entry, x, pattern: kind.pattern, level: kind.level, count: 1 })
    }
  }

  marks
}

fn silences_of(log: Logbook, scale: Scale) -> List<Silence> {
  claim every entry in 1..log.entries.size {
    log.follows_silence[entry] == any silence in result { silence.entry == entry }
  }

  var silences = List<Silence>()
  for entry in 1..log.entries.size {
    if not log.follows_silence[entry] { continue }
    (from_x, to_x) = (scale.x_of(entry - 1), scale.x_of(entry))
    silences.push(Silence { entry, from_x, to_x, ms: log.gaps[entry] })
  }

  silences
}
