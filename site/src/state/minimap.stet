// What the strip draws.
import ../rules/overview { Mark, Overview }
import ../rules/scale { Axis, Scale }
import ./finder
import ./viewer

// In pixels, the widest mark for surges is a little less than this.
pub const surge_mark_width = 26.0

var wanted_axis = Axis.time

// How wide the strip is, in pixels. The narrower it is, the more surges share a mark.
var width = 1200.0

pub live ruler = Scale(viewer.log, @wanted_axis)
pub live picture = Overview(viewer.log, @ruler)
pub live surge_marks = overview.surge_marks(viewer.log, @ruler, surge_mark_width / @width)
pub live found = overview.runs_of(@ruler, finder.matches)

pub fn set_axis(axis: Axis) { @wanted_axis = axis }

pub fn set_width(pixels: F64) { @width = pixels }

// The entry at a point of the strip. A mark that's within `reach` draws the point to itself, since
// one pixel may cover hundreds of entries.
pub fn entry_near(x: F64, reach: F64) -> Size {
  mark_near(@picture.marks, x, reach) else mark_near(@surge_marks, x, reach) else @ruler.entry_at(x)
}

// The entry of the nearest of these marks, if that's within `reach`.
pub fn mark_near(marks: [Mark], x: F64, reach: F64) -> Size? {
  nearest = try marks.min_by(mark => (mark.x - x).abs())
  if (nearest.x - x).abs() <= reach { nearest.entry } else { none }
}
