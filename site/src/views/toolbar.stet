// The controls above the listing, and the tally under it.
import icons { Icon }

import ../rules/folding
import ../rules/stepping { Direction }
import ../rules/wording { counted }
import ../rules/zoom { Zoom }
import ../state/viewer
import ./search_box { SearchBox }

live has_mutes = not viewer.muted.is_empty()

pub view Toolbar() {
  <div class="toolbar">
    <div class="segmented" role="group" aria-label="Zoom">
      for level in Zoom.all {
        <button
          class="small"
          aria-pressed={viewer.zoom_level == level}
          data-tip={level.description(@has_mutes)}
          on.click={viewer.set_zoom(level)}
        >
          {level.label}
        </button>
      }
    </div>
    <div class="steps">
      <button
        class="small icon"
        aria-label="Previous new"
        data-tip="Previous first appearance, surge or silence"
        data-tip-keys="P"
        disabled={is_at_end(:back)}
        on.click={viewer.step_to_landmark(:back)}
      >
        <Icon name={icons.chevron_left}/>
      </button>
      <button
        class="small"
        data-tip="Next first appearance, surge or silence"
        data-tip-keys="N"
        disabled={is_at_end(:forward)}
        on.click={viewer.step_to_landmark(:forward)}
      >
        "Next new"<Icon name={icons.chevron_right}/>
      </button>
    </div>
    <SearchBox/>
  </div>
}

fn is_at_end(direction: Direction) -> Bool {
  stepping.next(viewer.landmarks, viewer.selected, direction) is none
}

pub view Tally() {
  live visible = folding.visible_lines(viewer.rows)
  live folded = folding.folded_lines(viewer.rows)

  <footer class="tally-bar">
    <span class="sum" role="status">
      "{@visible.with_commas()} visible + {@folded.with_commas()} folded = {counted(viewer.log.lines.size, "line")}"
    </span>
    if @has_mutes {
      <span class="mutes">
        <span role="status">"{counted(viewer.muted.size, "kind")} muted"</span>
        <button class="link" on.click={viewer.unmute_all()}>"Unmute all"</button>
      </span>
    }
    <span class="meaning muted wide-only">{viewer.zoom_level.description(@has_mutes)}</span>
  </footer>
}
