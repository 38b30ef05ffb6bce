// The picture in the strip. From the top, it has a mark for each first appearance, the number of
// entries, and a lane for each kind of message.
import ../rules/levels { Level }
import ../rules/overview { Mark, Overview, column_count }
import ../rules/wording
import ./paths

pub fn percent(x: F64) -> F64 { (x * 100_000.0).round() / 1000.0 }

// `children` are laid over the picture.
pub view Plot(picture: Overview, children: view(), ...div) {
  <div class="plot" ...>
    <svg
      class="volume"
      viewBox="0 0 {column_count} {paths.volume_height}"
      preserveAspectRatio="none"
      role="img"
      aria-label="How many entries each part of the log has"
    >
      for level in Level.all {
        <path class="level-{level.name}" d={paths.volume(picture.columns, level)}/>
      }
    </svg>
    <svg
      class="lanes"
      viewBox="0 0 {column_count} {paths.lane_count(picture.lanes.size)}"
      preserveAspectRatio="none"
      role="img"
      aria-label="Where each kind of message appears"
    >
      for level in Level.all {
        surges = paths.lanes(picture.lanes, level, lane => lane.surges)
        if not surges.is_empty() { <path class="surging level-{level.name}" d={surges}/> }
      }
      for level in Level.all {
        <path class="level-{level.name}" d={paths.lanes(picture.lanes, level, lane => lane.runs)}/>
      }
    </svg>
    for silence in picture.silences {
      <div
        class="gap"
        style.left="{percent(silence.from_x)}%"
        style.width="{percent(silence.to_x - silence.from_x)}%"
        data-tip="Silent for {wording.duration(silence.ms)}"
      ></div>
    }
    for mark in picture.marks {
      <div class="mark level-{mark.level.name}" style.left="{percent(mark.x)}%">
        <span class="pin" data-tip={tip_of(mark, "New", "new kind")}>
          <MarkCount count={mark.count}/>
        </span>
      </div>
    }
    for i, tick in picture.ticks key i {
      <span class="tick" style.left="{percent(tick.x)}%">{tick.label}</span>
    }
    children()
  </div>
}

pub view MarkCount(count: Int) {
  if count > 1 {
    if count > 99 { "99+" } else { "{count}" }
  }
}

// A mark that stands for one thing has the `label`, and one for several counts them by the `noun`.
pub fn tip_of(mark: Mark, label: Str, noun: Str) -> Text {
  pattern = mark.pattern.first_chars(120)
  if mark.count == 1 {
    "{label}: {pattern}"
  } else {
    "{wording.counted(mark.count, noun)}, from {pattern}"
  }
}
