// The minimap of the whole log, and what the pointer does on it.
import page

import ../rules/overview { column_count }
import ../rules/scale { Axis }
import ../rules/wording { counted }
import ../state/bookmarks { Bookmark }
import ../state/minimap
import ../state/viewer
import ./kind_label { short_pattern }
import ./paths
import ./plot { Plot, percent }
import ./surge_row { SurgeRow }

// These are in pixels.
const mark_reach = 7.0
const least_drag = 5.0

// The entry under the pointer, and the kind whose lane it's on.
data Pointed { entry: Size, kind: Size? }

// A press on the strip. It becomes a drag, which has a `to`, once the pointer has moved far enough.
data Press { pointer: Int, start_x: F64, from: Size, to: Size? = none }

pub view Strip() {
  var pointed: Pointed? = none
  var held: Press? = none

  task cancel_on_escape {
    run while @held is not none

    await Window.wait_for_key("Escape")
    @held = none
  }

  fn begin(event: PointerEvent) {
    if event.button == 0 {
      @held = Press { pointer: event.id, start_x: event.x, from: entry_under(event) }
    }
  }

  fn move(event: PointerEvent) {
    entry = entry_under(event)
    @pointed = Pointed { entry, kind: kind_under(event) }
    if edit @held is some(press) and press.pointer == event.id {
      if press.to is not none or (event.x - press.start_x).abs() > least_drag { press.to = entry }
    }
  }

  fn finish(event: PointerEvent) {
    press = @held else return
    if press.pointer != event.id { return }
    if press.to is some(to) { bookmarks.set_both(press.from, to) }
    viewer.go_to(min(press.from, press.to else press.from))
    @held = none
  }

  <section class="strip dark" aria-label="Overview">
    <Legend pointed={@pointed}/>
    <Plot
      picture={minimap.picture}
      class="pointable"
      class.has-surges={not minimap.surge_marks.is_empty()}
      on.pointerdown={begin(event)}
      on.pointermove={move(event)}
      on.pointerup={finish(event)}
      on.pointercancel={@held = none}
      on.pointerleave={@pointed = none}
    >
      <Viewport/>
      if not minimap.surge_marks.is_empty() { <SurgeRow/> }
      <svg
        class="found"
        viewBox="0 0 {column_count} 1"
        preserveAspectRatio="none"
        aria-hidden="true"
      >
        <path d={paths.dashes(minimap.found, 0)}/>
      </svg>
      if @pointed is some(pointed) { <Needle class="pointed" entry={pointed.entry}/> }
      if viewer.selected is some(entry) { <Needle class="selection" entry={entry}/> }
      if @held is some(Press { from, to: some(to), .. }) {
        <Stretch class="bookmarked" from={from} to={to}/>
      } else {
        <Bookmarks/>
      }
    </Plot>
  </section>
}

view Bookmarks() {
  if bookmarks.pair is some((a, b)) { <Stretch class="bookmarked" from={a} to={b}/> }
  for bookmark in Bookmark.all {
    entry = bookmarks.places.get(bookmark) else continue
    <Needle class="bookmark bookmark-{bookmark.name}" entry={entry}>
      <b>{bookmark.letter}</b>
    </Needle>
  }
}

// The surges' row is above the plot, and there its marks come before the dots.
fn entry_under(event: PointerEvent) -> Size {
  x = event.x / event.width
  surge = minimap.mark_near(minimap.surge_marks, x, minimap.surge_mark_width / 2.0 / event.width)
  if event.y < 0.0 and surge is some(entry) { return entry }
  minimap.entry_near(x, mark_reach / event.width)
}

// This is none off the lanes, and when there are so many kinds that they share lanes.
fn kind_under(event: PointerEvent) -> Size? {
  lanes = try page.rect(".lanes")
  kinds = viewer.log.census.kinds.size
  lane = try ((event.client_y - lanes.y) / lanes.height * F64(kinds)).floor().to_int()
  if paths.lane_count(kinds) == kinds and 0 <= lane < kinds { lane } else { none }
}

// The part of the log that the listing has on the screen.
view Viewport() {
  lines = viewer.on_screen

  if lines.size() > 0 {
    <Stretch
      class="viewport"
      from={viewer.log.entry_of_line(lines.start)}
      to={viewer.log.entry_of_line(lines.end - 1)}
    />
  }
}

view Stretch(from: Size, to: Size, ...div) {
  (left, right) = (minimap.ruler.x_of(min(from, to)), minimap.ruler.x_of(max(from, to)))

  <div
    class="overlay"
    style.left="{percent(left)}%"
    style.width="{percent(right - left)}%"
    ...
  ></div>
}

view Needle(entry: Size, children: view(), ...div) {
  <div class="overlay" style.left="{percent(minimap.ruler.x_of(entry))}%" ...>children()</div>
}

view Legend(pointed: Pointed?) {
  live surges = minimap.surge_marks.sum(mark => mark.count)

  <div class="legend">
    <span class="key new-key">{counted(viewer.log.census.kinds.size, "first appearance")}</span>
    <span class="key silence-key">{counted(minimap.picture.silences.size, "silence")}</span>
    if @surges > 0 {
      <span class="key surge-key">{counted(@surges, "surge")}</span>
    }
    <span class="readout wide-only">
      if pointed is some(Pointed { entry, kind }) {
        {viewer.log.place_of(entry)}
        if kind is some(id) {
          " · Lane: " <span class="pattern">{short_pattern(id)}</span>
        }
      } else {
        <span class="muted">
          "Click the strip to go there, or drag across it to set two bookmarks."
        </span>
      }
    </span>
    if viewer.log.does_time_pass() {
      <div class="segmented" role="group" aria-label="Axis">
        for axis in Axis.all {
          <button
            class="small"
            aria-pressed={minimap.ruler.axis == axis}
            on.click={minimap.set_axis(axis)}
          >
            {axis.label}
          </button>
        }
      </div>
    }
  </div>
}
