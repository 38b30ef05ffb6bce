// The log that's open, and which of it is in sight.
import ../rules/logbook { Logbook }
import ../rules/zoom { Zoom }

pub var log = Logbook("")
pub var name = ""

// Counts the logs that have been opened, so that the views can start over for each.
pub var edition = 0

pub live rows = Zoom.every_line.rows(@log, List.filled(@log.entries.size, false))

pub fn show(take opened: Logbook, title: Str) {
  @log = opened
  @name = title
  @edition += 1
}
