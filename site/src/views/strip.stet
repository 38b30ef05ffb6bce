// The minimap of the whole log.
import ../rules/scale { Axis }
import ../rules/wording { counted }
import ../state/minimap
import ../state/viewer
import ./plot { Plot }

pub view Strip() {
  <section class="strip dark" aria-label="Overview">
    <Legend/>
    <Plot picture={minimap.picture}></Plot>
  </section>
}

view Legend() {
  live duration_ms = viewer.log.duration_ms()

  <div class="legend">
    <span class="key new-key">"{counted(viewer.log.census.kinds.size, "first appearance")}"</span>
    <span class="key silence-key">{counted(minimap.picture.silences.size, "silence")}</span>
    if @duration_ms > 0 {
      <div class="segmented" role="group" aria-label="Axis">
        for axis in Axis.all {
          <button
            class="small"
            aria-pressed={minimap.ruler.axis == axis}
            on.click={minimap.set_axis(axis)}
          >
            {axis.label}
          </button>
        }
      </div>
    }
  </div>
}
