// The log that's open, and which of it is in sight.
import ../rules/folding
import ../rules/logbook { Logbook }
import ../rules/spans { Span }
import ../rules/zoom { Zoom }

// A log with more lines than this opens zoomed out.
const longest_to_read = 200

pub var log = Logbook("")
pub var name = ""

// Counts the logs that have been opened, so that the views can start over for each.
pub var edition = 0

pub var zoom_level = Zoom.every_line

// Which entries have been unfolded by hand.
pub var unfolded = List<Bool>()

// The first line of the row at the top of the listing.
var top_line = 0

pub live rows = @zoom_level.rows(@log, @unfolded)

pub fn show(take opened: Logbook, title: Str) {
  @log = opened
  @name = title
  @edition += 1
  @top_line = 0
  set_zoom(if @log.lines.size > longest_to_read { :firsts } else { :every_line })
}

pub fn set_zoom(level: Zoom) {
  @zoom_level = level
  @unfolded = List.filled(@log.entries.size, false)
  scroll_to_line(@top_line)
}

pub fn unfold(entries: Span) { @unfolded[entries.start..entries.end].fill(true) }

// Folds up the whole unfolded stretch that an entry is in.
pub fn fold_again(entry: Size) {
  start = (@unfolded[..entry].find_last_where(is_open => not is_open) else -1) + 1
  end = entry + (@unfolded[entry..].find(false) else @unfolded.size - entry)
  @unfolded[start..end].fill(false)
  if @log.entries[start].start < @top_line { scroll_to_line(@log.entries[start].start) }
}

pub fn note_scroll(line: Int) { @top_line = line }

fn scroll_to_line(line: Int) {
  row = @rows.get(folding.row_of_line(@rows, line)) else return
  Window.scroll_to_row("listing", "{row.lines.start}", 0.0)
}
