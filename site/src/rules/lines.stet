// What one line says about itself: when it was written, and whether it looks like part of a trace.
import ./shapes
import ./stamps { Stamp }

// - A `frame` is "at Pool.take(Pool.java:12)", and Python and Go each have their own form.
// - A `link` opens a trace or joins two of them, as "Caused by:" does.
// - A `headline` names an exception, as in "java.io.IOException: closed".
pub type Role = blank | frame | python_frame | go_frame | indented | link | headline | plain

pub data Line { stamp: Stamp?, role: Role }

const links: List<Text> = [
  "Caused by:",
  "Traceback (most recent call last)",
  "During handling of the above exception",
  "The above exception was the direct cause",
  "stack backtrace:",
]

pub spec fn joined(lines: [Text]) -> [u8] { lines.flat_map(line => line.bytes) }

// Each line keeps its ending, so that nothing of the original is lost.
pub fn split_lines(text: Str) -> List<Text> {
  claim joined(result) == text.bytes

  var lines = List<Text>(), rest: Str = text
  while not rest.is_empty() {
    end = (rest.find('\n') else rest.size - 1) + 1
    lines.push(rest[..end])
    rest = rest[end..]
  }

  lines
}

// The line above helps to tell a collector's prefix from the start of a message.
pub fn examine_all(texts: [Text]) -> List<Line> {
  List.filled_by(texts.size, at => examine(texts[at], texts.get(at - 1) else ""))
}

fn examine(line: [u8], above: [u8]) -> Line {
  text = without_container(line.trim_end())
  stamp = stamps.find(text) else return Line { stamp: none, role: role_of(text) }
  if text[..stamp.start].trim() is "" | "[" {
    return Line { stamp, role: role_of(without_source(after_stamp(text, stamp), above)) }
  }

  // A time in the middle of a trace's line is only something that the exception mentions.
  role = role_of(text)
  Line { stamp: if role is :plain { stamp } else { none }, role }
}

// The line's shape, leaving out its timestamp.
pub fn Line.shape(self, text: [u8]) -> Text {
  stamp = @stamp else return shapes.shape_of(text)
  (before, after) = (text[..stamp.start], text[stamp.end..])
  if before.trim() is "" | "[" { return shapes.shape_of(after.strip_prefix("]") else after) }
  shapes.shape_of(concat([before, shapes.blank_mark, after]))
}

// Docker Compose begins every line with its container's name, as in "web-1  | ".
fn without_container(line: [u8]) -> [u8] {
  (name, some(rest)) = line.cut('|') else return line
  is_container = name.ends_with(" ") and not name.trim().has(' ') and not name.has(':')
  if is_container and line[0] is 'a'..='z' { rest.strip_prefix(" ") else rest } else { line }
}

fn after_stamp(text: [u8], stamp: Stamp) -> [u8] {
  rest = text[stamp.end..].strip_prefix("]") else text[stamp.end..]
  rest.strip_prefix(" ") else rest
}

// Some collectors put a prefix on every line, even within a trace. After the time, that's
// "host program[pid]: " from syslog, and "stderr F " from Kubernetes.
fn without_source(text: [u8], above: [u8]) -> [u8] {
  (host, some(rest)) = text.cut(' ') else return text
  (program, after) = rest.cut(' ')
  message = after else []
  if host is "stdout" | "stderr" and program is "F" | "P" { return message }
  if not program.ends_with(":") or role_of(text) is not :plain { return text }

  // With no pid, it could be a message's first words, as "job failed:" is. But a trace's line is
  // indented, or else comes below another from its source.
  source = text[..host.size + 1 + program.size]
  is_indented = message.first() is some(' ' | '\t')
  if program.ends_with("]:") or is_indented or above.contains(source) { message } else { text }
}

fn role_of(text: [u8]) -> Role {
  words = text.trim()
  if words.is_empty() { return :blank }
  if text[0].is_space() { return indented_role(words) }
  if links.any(link => words.starts_with(link)) { return :link }
  if words.starts_with("goroutine ") and words.ends_with("]:") { return :link }
  if words.starts_with("at ") and words.ends_with(")") { return :frame }

  name = words.cut(':').0
  if shapes.is_error_name(name) and not name.has(' ') { :headline } else { :plain }
}

fn indented_role(words: [u8]) -> Role {
  // Some loggers pad the shorter levels on the left, to line them up with ERROR.
  if words.starts_with("INFO ") or words.starts_with("WARN ") { return :plain }

  if words.starts_with("at ") or words.starts_with("... ") { return :frame }
  if words.starts_with(`File "`) { return :python_frame }
  if words.starts_with("^") or words.starts_with("~") { return :python_frame }
  if words.starts_with("/") and words.contains(".go:") { :go_frame } else { :indented }
}
