// The log itself. Only the rows near the screen are drawn.
import browser
import icons { Icon }
import page
import text_search

import ../rules/folding { Row }
import ../rules/spans { Span }
import ../rules/stamps
import ../rules/wording
import ../state/bookmarks { Bookmark }
import ../state/finder
import ../state/viewer
import ./band { Band }

// A line may be megabytes long, and marking every match in that would freeze the page.
const most_marks = 200

pub view Listing() {
  task follow_folding {
    restart on viewer.rows

    measure()
  }

  <div
    id="listing"
    class="listing"
    role="region"
    aria-label="Log"
    tabindex="0"
    on.scroll={measure()}
    on.mount={ResizeObserver(_ => measure()).observe(element)}
  >
    for row in viewer.rows key row.lines.start row_height 22 {
      <div class="log-row" data-line={row.lines.start}>
        if row.is_band { <Band row={row}/> } else { <Line row={row}/> }
      </div>
    }
  </div>
}

// Works out which lines are on the screen. Rows differ in height, so this asks the browser.
action measure() {
  skip if running

  _ = await Window.next_frame()
  await next_draw()
  frame = page.rect("#listing") else return
  starts = Window.find(".log-row", "data-line").filter_map(((line, _)) => {
    box = try page.rect(".log-row[data-line='{line}']")
    if box.overlaps(frame) { line.to_int() } else { none }
  })

  first = starts.first() else return
  last = viewer.rows.get(folding.row_of_line(viewer.rows, starts[starts.size - 1])) else return
  viewer.note_on_screen(Span { start: first, end: last.lines.end })
}

view Line(row: Row) {
  entry = row.entries.start
  is_head = viewer.log.entries[entry].start == row.lines.start
  is_first = viewer.log.census.is_first(entry)
  level = viewer.log.census.kind_at(entry).level
  begins_surge = is_head and viewer.log.surges.begins_at[entry]

  if is_head and viewer.log.follows_silence[entry] {
    <p class="silence">
      <span>
        <Icon name={icons.volume_x}/>"Silent for {wording.duration(viewer.log.gaps[entry])}"
      </span>
    </p>
  }
  if begins_surge and viewer.log.surge_at(entry) is some(surge) {
    <p class="surge-note level-{level.name}">
      <Icon name={icons.trending_up}/>{viewer.log.surge_note(surge)}
    </p>
  }
  <div
    class="line level-{level.name}"
    role="presentation"
    class.continued={not is_head}
    class.selected={viewer.selected == entry}
    on.click={viewer.select(entry)}
  >
    if viewer.unfolded[entry] {
      <button
        class="plain rail"
        aria-label="Fold again around line {row.lines.end.with_commas()}"
        tabindex={if viewer.selected == entry { 0 } else { -1 }}
        data-tip="Fold again"
        on.click={
          event.stop_propagation()
          viewer.fold_again(entry)
        }
      ></button>
    }
    <span class="letters">
      if is_head { <BookmarkButtons entry={entry}/> }
    </span>
    <span class="line-number">{row.lines.end.with_commas()}</span>
    <span class="flag">
      if is_first and is_head { <span class="new">"new"</span> }
      if begins_surge { <span class="surge">"surge"</span> }
    </span>
    <LineText text={viewer.log.lines[row.lines.start].trim_end()}/>
  </div>
}

// Only the selected entry's buttons are in the Tab order, or Tab would never get past the listing.
view BookmarkButtons(entry: Size) {
  for bookmark in Bookmark.all {
    <button
      class="plain"
      aria-label="Bookmark {bookmark.letter} at line {viewer.log.line_number(entry).with_commas()}"
      aria-pressed={bookmarks.places.get(bookmark) == entry}
      tabindex={if viewer.selected == entry { 0 } else { -1 }}
      on.click={bookmarks.toggle(bookmark, entry)}
    >
      {bookmark.letter}
    </button>
  }
}

// Marks what a search has found in a line, or else dims its timestamp.
view LineText(text: Str) {
  matches = text_search.find_all(text, finder.words)
  found = matches[..min(matches.size, most_marks)]

  <span class="text">
    if found.last() is some(last) {
      for i, span in found key i {
        {text[(found.get(i - 1)?.end else 0)..span.start]}
        <mark>{text[span.start..span.end]}</mark>
      }
      {text[last.end..]}
    } else if stamps.find(text) is some(stamp) {
      {text[..stamp.start]}
      <span class="stamp">{text[stamp.start..stamp.end]}</span>
      {text[stamp.end..]}
    } else {
      {text}
    }
  </span>
}
