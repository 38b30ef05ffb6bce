// The SVG paths of the strip. A column is one unit wide.
import ../rules/levels { Level }
import ../rules/overview { Column, Lane }
import ../rules/spans { Span }

pub const volume_height = 100

// Beyond this, kinds that began one after another share a lane.
const most_lanes = 40

// Bars for the entries of this level and worse. The worse levels are painted over the others. A
// bar has a least height, so that one error among thousands of entries still shows.
pub fn volume(columns: [Column], level: Level) -> Text {
  tallest = columns.map(column => count_from(column, :routine)).max() else 0
  var path = ""
  for x, column in columns {
    count = count_from(column, level)
    if count == 0 { continue }
    height = max(count * volume_height / tallest, 2)
    path.add("M{x} {volume_height}v-{height}h1v{height}z")
  }

  path
}

fn count_from(column: Column, level: Level) -> Int {
  match level {
    :routine => column.routine + column.warnings + column.errors
    :warning => column.warnings + column.errors
    :error => column.errors
  }
}

pub fn lane_count(kinds: Int) -> Int { min(kinds, most_lanes) }

// The columns that `runs_of` picks, on each lane of this level.
pub fn lanes(all: [Lane], level: Level, runs_of: fn(Lane) -> List<Span>) -> Text {
  var path = ""
  for kind, lane in all {
    if lane.level == level {
      path.add(dashes(runs_of(lane), kind * lane_count(all.size) / all.size))
    }
  }

  path
}

pub fn dashes(runs: [Span], lane: Int) -> Text {
  runs.map(run => "M{run.start} {lane}.5h{run.size()}").join("")
}
