// The marks for surges. They have a row of their own above the plot, so that they and the dots
// never hide each other.
import browser

import ../state/minimap
import ./plot { MarkCount, percent, tip_of }

pub view SurgeRow() {
  <div
    class="surge-row"
    on.mount={ResizeObserver(sizes => minimap.set_width(sizes[0].content_rect.width))
      .observe(element)}
  >
    for mark in minimap.surge_marks {
      <span
        class="surge-mark level-{mark.level.name}"
        class.counted={mark.count > 1}
        style.left="{percent(mark.x)}%"
        data-tip={tip_of(mark, "Surge", "surge")}
      >
        <MarkCount count={mark.count}/>
      </span>
    }
  </div>
}
