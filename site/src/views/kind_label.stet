import ../rules/overview { column_count }
import ../state/minimap
import ../state/viewer
import ./paths

// No more of a pattern than this fits in a label.
const longest_pattern = 300

pub fn short_pattern(id: Size) -> Text {
  viewer.log.census.kinds[id].pattern.first_chars(longest_pattern)
}

// A kind's pattern, over a copy of its lane from the strip.
pub view KindLabel(id: Size) {
  kind = viewer.log.census.kinds[id]

  <span class="kind level-{kind.level.name}">
    <span class="pattern">
      if kind.pattern.is_empty() { "(blank)" } else { {short_pattern(id)} }
    </span>
    <svg viewBox="0 0 {column_count} 1" preserveAspectRatio="none" aria-hidden="true">
      <path d={paths.dashes(minimap.picture.lanes[id].runs, 0)}/>
    </svg>
  </span>
}
