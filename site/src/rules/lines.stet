// What one line says about itself: when it was written, and whether it looks like part of a trace.
import ./shapes
import ./stamps { Stamp }

// - A `frame` is "at Pool.take(Pool.java:12)", and Python and Go each have their own form.
// - A `link` opens a trace or joins two of them, as "Caused by:" does.
// - A `headline` names an exception, as in "java.io.IOException: closed".
pub type Role = blank | frame | python_frame | go_frame | indented | link | headline | plain

pub data Line { stamp: Stamp?, role: Role }

const links: List<Text> = [
  "Caused by:",
  "Traceback (most recent call last)",
  "During handling of the above exception",
  "The above exception was the direct cause",
  "stack backtrace:",
]

pub spec fn joined(lines: [Text]) -> [u8] { lines.flat_map(line => line.bytes) }

// Each line keeps its ending, so that nothing of the original is lost.
pub fn split_lines(text: Str) -> List<Text> {
  claim joined(result) == text.bytes

  var lines = List<Text>(), rest: Str = text
  while not rest.is_empty() {
    end = (rest.find('\n') else rest.size - 1) + 1
    lines.push(rest[..end])
    rest = rest[end..]
  }

  lines
}

pub fn examine(line: [u8]) -> Line {
  text = without_container(line)
  stamp = stamps.find(text) else return Line { stamp: none, role: role_of(text) }
  if text[..stamp.start].trim() is "" | "[" {
    return Line { stamp, role: role_of(without_source(text[stamp.end..])) }
  }

  // A time in the middle of a trace's line is only something that the exception mentions.
  role = role_of(text)
  Line { stamp: if role is :plain { stamp } else { none }, role }
}

// The line's shape, leaving out its timestamp.
pub fn Line.shape(self, text: [u8]) -> Text {
  stamp = @stamp else return shapes.shape_of(text)
  (before, after) = (text[..stamp.start], text[stamp.end..])
  if before.trim() is "" | "[" { return shapes.shape_of(after.strip_prefix("]") else after) }
  shapes.shape_of(concat([before, shapes.blank_mark, after]))
}

// Docker Compose begins every line with its container's name, as in "web-1  | ".
fn without_container(line: [u8]) -> [u8] {
  (name, some(rest)) = line.cut('|') else return line
  is_container = name.ends_with(" ") and not name.trim().has(' ') and not name.has(':')
  if is_container and line[0] is 'a'..='z' { rest.strip_prefix(" ") else rest } else { line }
}

// Some collectors put a prefix on every line, even within a trace. After the time, that's
// "host program[pid]: " from syslog, and "stderr F " from Kubernetes.
fn without_source(after_stamp: [u8]) -> [u8] {
  text = after_stamp.strip_prefix("] ") else after_stamp.strip_prefix(" ") else after_stamp
  (first, some(rest)) = text.cut(' ') else return text
  (second, some(message)) = rest.cut(' ') else return text
  is_syslog = second.ends_with(":") and first is not "Caused"
  if is_syslog or first is "stdout" | "stderr" { message } else { text }
}

fn role_of(text: [u8]) -> Role {
  words = text.trim()
  if words.is_empty() { return :blank }
  if text[0].is_space() { return indented_role(words) }
  if links.any(link => words.starts_with(link)) { return :link }
  if words.starts_with("goroutine ") and words.ends_with("]:") { return :link }
  if words.starts_with("at ") and words.ends_with(")") { return :frame }

  name = words.cut(':').0
  if shapes.is_error_name(name) and not name.has(' ') { :headline } else { :plain }
}

fn indented_role(words: [u8]) -> Role {
  // Some loggers pad the shorter levels on the left, to line them up with ERROR.
  if words.starts_with("INFO ") or words.starts_with("WARN ") { return :plain }

  if words.starts_with("at ") or words.starts_with("... ") { return :frame }
  if words.starts_with(`File "`) { return :python_frame }
  if words.starts_with("^") or words.starts_with("~") { return :python_frame }
  if words.starts_with("/") and words.contains(".go:") { :go_frame } else { :indented }
}
