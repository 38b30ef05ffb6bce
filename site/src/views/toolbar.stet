// The controls above the listing, and the tally under it.
import ../rules/folding
import ../rules/wording { counted }
import ../rules/zoom { Zoom }
import ../state/viewer

pub view Toolbar() {
  <div class="toolbar">
    <div class="segmented" role="group" aria-label="Zoom">
      for level in Zoom.all {
        <button
          class="small"
          aria-pressed={viewer.zoom_level == level}
          data-tip={level.meaning}
          on.click={viewer.set_zoom(level)}
        >
          {level.label}
        </button>
      }
    </div>
  </div>
}

pub view Tally() {
  live visible = folding.visible_lines(viewer.rows)
  live folded = folding.folded_lines(viewer.rows)

  <footer class="tally-bar">
    <span class="sum" role="status">
      "{@visible.with_commas()} visible + {@folded.with_commas()} folded = {counted(viewer.log.lines.size, "line")}"
    </span>
    <span class="meaning muted wide-only">{viewer.zoom_level.meaning}</span>
  </footer>
}
