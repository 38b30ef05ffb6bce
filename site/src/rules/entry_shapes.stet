// Which of an entry's text goes into its shape. shapes.stet then blanks the numbers and
// identifiers.
import ./levels
import ./lines { Line }
import ./shapes
import ./spans { Span }

// A new exception under a familiar message is news, so an entry's shape has all that comes above
// its trace, and the exceptions in that. It leaves out frames, since one failure has many callers.
pub fn entry_shape(texts: [Text], facts: [Line], entry: Span) -> Text {
  var shape = line_shape(facts[entry.start], texts[entry.start])
  var is_above_trace = not facts[entry.start].role.marks_trace
  for at in entry.start + 1..entry.end {
    role = facts[at].role
    if role.marks_trace { is_above_trace = false }
    if role.tells_kind or (is_above_trace and role is :indented) {
      shape.add(" | {line_shape(facts[at], texts[at])}")
    }
  }

  shape
}

// The line's shape, leaving out its timestamps and any sure prefix.
fn line_shape(line: Line, text: [u8]) -> Text {
  start = shape_start(line, text)
  within = if line.leading_times == 0 { line.stamp } else { line.inner_stamp }
  stamp = within else return shape_of_words(line, text, text[start..])
  shape_of_words(line, text, concat([
    text[start..stamp.start],
    shapes.blank_mark,
    text[stamp.end..],
  ]))
}

// klog's letter outranks a level between hyphens.
fn shape_of_words(line: Line, text: [u8], words: [u8]) -> Text {
  if levels.klog_level(text[line.prefix.end..]) is not none { return shapes.shape_of(words) }
  levels.spaced_shape(words, likely_prefix(line, text).size) else shapes.shape_of(words)
}

// A shape starts after the line's sure prefix, and after a time that the line begins with.
pub fn shape_start(line: Line, text: [u8]) -> Int {
  from = line.prefix.sure?.end else 0
  stamp = line.stamp else return from
  if line.leading_times == 0 { return from }
  max(from, if text.get(stamp.end) == ']' { stamp.end + 1 } else { stamp.end })
}

// The prefix from Compose or syslog that its shape starts with.
pub fn likely_prefix(line: Line, text: [u8]) -> [u8] {
  text[min(shape_start(line, text), line.prefix.likely_end)..line.prefix.likely_end]
}

// The sender tells kinds apart, so a sure prefix goes back in front once the level has been read.
pub fn with_sure_prefix(line: Line, text: [u8], shape: Str) -> Text {
  place = line.prefix.sure else return shape
  "{shapes.shape_of(text[place.start..place.end])} {shape}"
}
