// What the strip draws.
import ../rules/overview { Overview }
import ../rules/scale { Axis, Scale }
import ./finder
import ./viewer

var wanted_axis = Axis.time

pub live ruler = Scale(viewer.log, @wanted_axis)
pub live picture = Overview(viewer.log, @ruler)
pub live found = overview.runs_of(@ruler, finder.matches)

pub fn set_axis(axis: Axis) { @wanted_axis = axis }

// The entry at a point of the strip. A mark that's within `reach` draws the point to itself, since
// one pixel may cover hundreds of entries.
pub fn entry_near(x: F64, reach: F64) -> Size {
  match @picture.marks.min_by(mark => (mark.x - x).abs()) {
    some(mark) if (mark.x - x).abs() <= reach => mark.entry
    else => @ruler.entry_at(x)
  }
}
