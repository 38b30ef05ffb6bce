// The log that's open, and which of it is in sight.
import ../rules/attention { Attention }
import ../rules/folding
import ../rules/logbook { Logbook }
import ../rules/scale
import ../rules/spans { Span }
import ../rules/stepping { Direction }
import ../rules/zoom { Zoom }
import ./bookmarks
import ./finder
import ./minimap

// A log with more lines than this opens zoomed out.
const longest_to_read = 200

// How many pixels of the listing are left above an entry that it goes to.
const headroom = 96.0

pub var log = Logbook("")
pub var name = ""

// Counts the logs that have been opened, so that the views can start over for each.
pub var edition = 0

pub var zoom_level = Zoom.every_line

// The kinds that are folded at every zoom.
pub var muted = Set<Size>()

// Which entries have been unfolded by hand.
pub var unfolded = List<Bool>()

pub var selected: Size? = none

// The entry that was last gone to. It stays out of its band when another line is clicked, or the
// rows would move under the pointer.
var visited: Size? = none

// The lines that the rows on the screen show or stand for.
pub var on_screen = Span { start: 0, end: 0 }

pub live landmarks = stepping.landmarks(@log)
pub live rows = @zoom_level.rows(@log, kept_entries(), @muted)

// In Every line, only a muted entry needs keeping out of a band. These don't change when any other
// is selected, so the rows aren't rebuilt.
live kept_selected = if_it_could_fold(@selected)
live kept_visited = if_it_could_fold(@visited)

// The proofs cover any Attention. These check that it's made from the right vars.
tested claim if @selected is some(entry) { is_in_sight(entry) }
tested claim every _, entry in bookmarks.places { is_in_sight(entry) }
tested claim every entry, is_match in finder.matches { not is_match or is_in_sight(entry) }

fn is_in_sight(entry: Size) -> Bool {
  not @rows[folding.row_of_line(@rows, @log.entries[entry].start)].is_band
}

fn kept_entries() -> List<Bool> {
  // Reading nothing else here saves rebuilding the longest list of rows at every click.
  if @zoom_level is :every_line and @muted.is_empty() { return @unfolded }

  asked = Attention {
    unfolded: @unfolded[..],
    matches: finder.matches[..],
    bookmarked: bookmarks.places.values(),
    selected: @kept_selected,
    visited: @kept_visited,
  }

  asked.kept()
}

fn if_it_could_fold(place: Size?) -> Size? {
  entry = try place
  if @zoom_level is :every_line and not @muted.has(@log.census.kind_of[entry]) { return none }
  entry
}

pub fn show(take opened: Logbook, title: Str) {
  @log = opened
  @name = title
  @edition += 1
  bookmarks.clear()
  minimap.set_axis(scale.best_axis(@log))
  @muted.clear()
  @selected = none
  @on_screen = Span { start: 0, end: 0 }
  set_zoom(if @log.lines.size > longest_to_read { :firsts } else { :every_line })
  finder.search("")
}

pub fn set_zoom(level: Zoom) {
  @zoom_level = level
  @unfolded = List.filled(@log.entries.size, false)
  @visited = none
  keep_place()
}

// This doesn't call keep_place, which would let the visited entry fold, whatever its kind.
pub fn toggle_mute(kind: Size) {
  if @muted.swap_remove(kind) {
    forget_needless_unfolding()
  } else {
    @muted.add(kind)
    if @visited is some(entry) and @log.census.kind_of[entry] == kind { @visited = none }
  }

  scroll_to_place()
}

pub fn unmute_all() {
  @muted.clear()
  forget_needless_unfolding()
  scroll_to_place()
}

// An entry that only a mute had folded would otherwise be left with a rail that folds nothing.
fn forget_needless_unfolding() {
  if not @unfolded.has(true) { return }
  for row in @zoom_level.rows(@log, List.filled(@unfolded.size, false), @muted) {
    if not row.is_band { @unfolded[row.entries.start] = false }
  }
}

pub fn keep_place() {
  if selected_on_screen() is some(entry) { @visited = entry }
  scroll_to_place()
}

// The listing holds on to the selected entry if that's on the screen, and otherwise to its top row.
fn scroll_to_place() {
  match selected_on_screen() {
    some(entry) => scroll_to_line(@log.entries[entry].start, headroom)
    none => scroll_to_line(@on_screen.start, 0.0)
  }
}

fn selected_on_screen() -> Size? {
  entry = try @selected
  if @on_screen.has(@log.entries[entry].start) { entry } else { none }
}

pub fn unfold(entries: Span) { @unfolded[entries.start..entries.end].fill(true) }

// Folds up the whole unfolded stretch that an entry is in.
pub fn fold_again(entry: Size) {
  start = (@unfolded[..entry].find_last_where(is_open => not is_open) else -1) + 1
  end = entry + (@unfolded[entry..].find(false) else @unfolded.size - entry)
  @unfolded[start..end].fill(false)
  if @selected is some(at) and start <= at < end { @selected = none }
  if @visited is some(at) and start <= at < end { @visited = none }

  first_line = @log.entries[start].start
  if first_line < @on_screen.start { scroll_to_line(first_line, headroom) }
}

pub fn select(entry: Size) { @selected = entry }

pub fn go_to(entry: Size) {
  @selected = entry
  @visited = entry
  scroll_to_line(@log.entries[entry].start, headroom)
}

pub fn step_to_landmark(direction: Direction) {
  if stepping.next(@landmarks, @selected, direction) is some(entry) { go_to(entry) }
}

// With nothing selected, this starts from the top of the screen.
pub fn step_to_neighbor(step: Int) {
  entry = @selected.map(at => at + step) else @log.entry_of_line(@on_screen.start)
  if 0 <= entry < @log.entries.size { go_to(entry) }
}

pub fn note_on_screen(lines: Span) { @on_screen = lines }

fn scroll_to_line(line: Int, space_above: F64) {
  row = @rows.get(folding.row_of_line(@rows, line)) else return
  Window.scroll_to_row("listing", "{row.lines.start}", -space_above)
}
