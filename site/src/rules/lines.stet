// What one line says about itself: when it was written, and whether it looks like part of a trace.
import fnv

import ./roles { Role, role_of }
import ./shapes
import ./stamps { Stamp }

// The host and program that syslog names. `role_as_words` is what their line looks like if they're
// really just its first words.
pub data Source { hash: u32, role_as_words: Role }

// After a collector's time, the program may have written one too, which is the `inner_stamp`.
// `leading_times` counts those that come before the line's words.
pub data Line {
  stamp: Stamp?,
  role: Role,
  inner_stamp: Stamp? = none,
  leading_times: Int = 0,
  source: Source? = none,
}

pub spec fn joined(lines: [Text]) -> [u8] { lines.flat_map(line => line.bytes) }

// Each line keeps its ending, so that nothing of the original is lost.
pub fn split_lines(text: Str) -> List<Text> {
  claim joined(result) == text.bytes

  var lines = List<Text>(), rest: Str = text
  while not rest.is_empty() {
    end = (rest.find('\n') else rest.size - 1) + 1
    lines.push(rest[..end])
    rest = rest[end..]
  }

  lines
}

// The lines on either side help to tell a collector's prefix from the start of a message.
pub fn examine_all(texts: [Text]) -> List<Line> {
  List.filled_by(texts.size, at => {
    examine(texts[at], texts.get(at - 1) else "", texts.get(at + 1) else "")
  })
}

fn examine(line: [u8], above: [u8], below: [u8]) -> Line {
  text = without_container(line.trim_end())
  stamp = stamps.find(text)
  rest = after_leading(text, stamp) else {
    role = role_of(text)
    return Line { stamp: unless_quoted(stamp, role), role }
  }

  (source, message) = split_source(rest, above, below)
  inner_stamp = stamps.find(message)
  if after_leading(message, inner_stamp) is some(words) {
    return Line { stamp, role: role_of(words), inner_stamp, leading_times: 2, source }
  }

  role = role_of(message)
  Line { stamp, role, inner_stamp: unless_quoted(inner_stamp, role), leading_times: 1, source }
}

// A time in the middle of a trace's line is only something that the exception mentions.
fn unless_quoted(stamp: Stamp?, role: Role) -> Stamp? {
  if role.is_prose { stamp } else { none }
}

// Its role as seen from a line of a trace. Whatever prefix that line has, the rest of the trace has
// too, so a line with a further time or another source is a message.
pub fn Line.role_beside(self, mark: Line) -> Role {
  if @leading_times > mark.leading_times { return :message }
  if @source == mark.source { return @role }
  if mark.source is none and @source is some(source) { source.role_as_words } else { :message }
}

pub fn Line.mentions_time(self) -> Bool {
  match @leading_times {
    0 => @stamp is not none
    1 => @inner_stamp is not none
    else => false
  }
}

// The line's shape, leaving out its timestamp.
pub fn Line.shape(self, text: [u8]) -> Text {
  stamp = @stamp else return shapes.shape_of(text)
  (before, after) = (text[..stamp.start], text[stamp.end..])
  if before.trim() is "" | "[" { return shapes.shape_of(after.strip_prefix("]") else after) }
  shapes.shape_of(concat([before, shapes.blank_mark, after]))
}

// Docker Compose begins every line with its container's name, as in "web-1  | ".
fn without_container(line: [u8]) -> [u8] {
  (name, some(rest)) = line.cut('|') else return line
  is_container = name.ends_with(" ") and not name.trim().has(' ') and not name.has(':')
  if is_container and line[0] is 'a'..='z' { rest.strip_prefix(" ") else rest } else { line }
}

// The text after its timestamp, if it begins with that.
fn after_leading(text: [u8], found: Stamp?) -> [u8]? {
  stamp = try found
  if text[..stamp.start].trim() is not "" | "[" { return none }
  rest = text[stamp.end..].strip_prefix("]") else text[stamp.end..]
  rest.strip_prefix(" ") else rest
}

// Some collectors put a prefix on every line, even within a trace. After the time, that's
// "host program[pid]: " from syslog, and "stderr F " from Kubernetes.
fn split_source(text: [u8], above: [u8], below: [u8]) -> (Source?, [u8]) {
  (host, some(rest)) = text.cut(' ') else return (none, text)
  (program, after) = rest.cut(' ')
  message = after else []
  if host is "stdout" | "stderr" and program is "F" | "P" { return (none, message) }
  if not program.ends_with(":") { return (none, text) }
  role_as_words = role_of(text)
  if role_as_words is not :plain | :message { return (none, text) }

  // With no pid, it could be a message's first words, as "job failed:" is. But a trace's line is
  // indented, or else is next to another from its source.
  source = text[..host.size + 1 + program.size]
  has_pid = program.ends_with("]:") and not program.starts_with("[")
  is_source = has_pid
    or message.first() is some(' ' | '\t')
    or above.contains(source)
    or below.contains(source)
  if not is_source or stamps.find(source) is not none { return (none, text) }
  (Source { hash: fnv.hash_32(source), role_as_words }, message)
}
