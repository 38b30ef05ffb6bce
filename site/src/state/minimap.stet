// What the strip draws.
import ../rules/overview { Overview }
import ../rules/scale { Axis, Scale }
import ./viewer

var wanted_axis = Axis.time

pub live ruler = Scale(viewer.log, @wanted_axis)
pub live picture = Overview(viewer.log, @ruler)

pub fn set_axis(axis: Axis) { @wanted_axis = axis }
