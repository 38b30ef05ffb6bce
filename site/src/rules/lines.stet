// What one line says about itself: when it was written, and whether it looks like part of a trace.
import fnv

import ./characters { letters, spaces }
import ./date_words { opens_stamp }
import ./field_search
import ./levels { Level }
import ./processes
import ./roles { Role, role_of }
import ./spans { Span }
import ./spelling {
  after_container, after_stream, after_time, begins_with_time, has_container, is_level_line,
  is_timed_level, is_timed_trace, is_trace_line, may_have_time, repeats_logger, spells_crash,
  spells_level, spells_trace, text_of,
}
import ./stamps { Stamp }

part lines_proofs

const compose_name_ends =
  ascii_set_where(c => not (letters.has(c) or c is '0'..='9' | '-' | '_' | '.' | '@'))

// The host and program that syslog names, or the process that Heroku or foreman does.
// `role_as_words` is what their line looks like if they're really just its first words.
pub data Source { hash: u32, role_as_words: Role, has_pid: Bool = false }

// After a collector's time, a line may have another. That's its `inner_stamp` if the program dated
// the line with it, and didn't just mention it. `leading_times` counts those before the line's
// words, which begin at the byte `words_start`. `process` is the place of a prefix that
// processes.stet knows. What comes before `names_end` is surely a collector's, if it isn't a time.
pub data Line {
  stamp: Stamp?,
  role: Role,
  words_start: Int,
  names_end: Int,
  has_inner_time: Bool = false,
  inner_stamp: Stamp? = none,
  leading_times: Int = 0,
  source: Source? = none,
  process: Span? = none,
}

// The lines on either side help to tell a collector's prefix from the start of a message.
pub fn examine_all(texts: [Text]) -> List<Line> {
  claim result.size == texts.size
  claim every at, line in result {
    if is_trace_line(texts, at) { line.role.marks_trace }
  }

  claim every at, line in result {
    if is_level_line(texts, at) {
      line.role is :message
        and line.source is none
        and (line.stamp is not none or every other in result { other.stamp is none })
    }
  }

  claim every at, line in result {
    if spells_crash(texts[at]) { line.words_start == 0 }
  }

  prove every text in texts {
    if spells_crash(text) { spells_crash(text.trim_end()) }
  } by {
    keeps_crash_when_trimmed(text)
  }

  margin = margin_of(texts)
  List.filled_by(texts.size, at => {
    examine(texts[at].trim_end(), texts.get(at - 1) else "", texts.get(at + 1) else "", margin)
  })
}

// The indent that every line has after its time, which is only part of the prefix.
fn margin_of(texts: [Text]) -> Int {
  claim if any line in texts { is_timed_level(text_of(line)) } { result == 0 }

  var margin: Int? = none
  for at, line in texts {
    invariant every done in 0..at { not is_timed_level(text_of(texts[done])) }
    invariant (margin else 0) >= 0

    (_, text) = split_sender(line.trim_end())
    if field_search.is_logfmt(text) { continue }  // That saves looking for its time.
    rest = after_leading(text, stamps.find(text)) else continue
    words = rest.trim_start()
    if words.is_empty() { continue }

    // All of Python's exception group is indented, so some of that indent is its own.
    own = if words[0] == '+' and role_of(rest) is :group_opener { 1 } else { 0 }
    margin = min(max(rest.size - words.size - own, 0), margin else rest.size)
    if margin == 0 { break }
  }

  margin else 0
}

fn examine(line: [u8], above: [u8], below: [u8], margin: Int) -> Line {
  spec own = after_container(line)
  spec is_trimmed = line.last()?.is_space() == false
  claim result.stamp is none or may_have_time(line)
  claim if is_trimmed and spells_trace(own) { result.role.marks_trace }
  claim if is_trimmed and margin == 0 and is_timed_trace(own) { result.role.marks_trace }
  claim if spells_crash(line) { result.words_start == 0 }
  claim if spells_level(own) { result.role is :message and result.source is none }
  claim if margin == 0 and is_timed_level(own) and after_time(own) is some(rest) {
    repeats_logger(rest, above)
      or (result.role is :message and result.source is none and result.stamp is not none)
  }

  (sender, text) = split_sender(line)
  start = line.size - text.size
  found = stamps.find(text) else return Line {
    stamp: none,
    role: role_of(text),
    words_start: start,
    names_end: start,
    process: sender,
  }

  proof has_times_of_its_end(line, start)
  proof if spells_trace(text) or spells_level(text) or spells_crash(text) {
    comes_before_any_stamp(text, found.start)
  }

  stamp = found.shifted(start)
  rest = after_leading(text, found) else {
    // A time in the middle of a trace's line is only something that the exception mentions.
    role = role_of(text)
    return Line {
      stamp: if role.is_prose or found.is_logfmt { stamp } else { none },
      role,
      words_start: start,
      names_end: start,
      process: sender,
    }
  }

  behind = rest[min(margin, rest.size)..]
  process_size = processes.size_after_time(behind)
  (source, message) = if process_size == 0 {
    split_source(behind, above, below)
  } else {
    (source_of_process(behind), behind[process_size..])
  }

  process = place_of(line.size - behind.size, process_size) else sender
  words_start = line.size - message.size

  // No host begins with a hyphen, as what follows the time in "03:00:00-shop-ERROR-down" does.
  is_syslog = source is some(it) and it.has_pid and it.role_as_words is :plain and behind[0] != '-'
  names_end = if is_syslog { words_start } else { start }
  inner = stamps.find(message) else return Line {
    stamp,
    role: role_of(message),
    words_start,
    names_end,
    leading_times: 1,
    source,
    process,
  }

  proof if spells_trace(message) or spells_level(message) {
    comes_before_any_stamp(message, inner.start)
  }

  words = after_leading(message, inner)
  (logger, said) = if words is some(after) { split_logger(after, above) } else { (none, message) }
  role = role_of(said)
  is_stamp = words is not none or inner.is_logfmt or introduces_stamp(message[..inner.start], role)
  Line {
    stamp,
    role,
    words_start: line.size - said.size,
    names_end,
    has_inner_time: words is not none or inner.is_logfmt or role.is_prose,
    inner_stamp: if is_stamp { inner.shifted(words_start) } else { none },
    leading_times: if words is none { 1 } else { 2 },
    source: logger else source,
    process,
  }
}

fn source_of_process(text: [u8]) -> Source {
  Source { hash: fnv.hash_32(text.cut(' ').0), role_as_words: :message }
}

fn place_of(start: Size, size: Size) -> Span? {
  if size > 0 { Span { start, end: start + size } } else { none }
}

// A program's own timestamp may come after a level or an access log's address, or be in JSON.
fn introduces_stamp(before: [u8], role: Role) -> Bool {
  (role is :message and not (before.strip_suffix("[") else before).trim().has(' '))
    or (before.ends_with(" [") and before.contains(" - "))
    or before.starts_with("\{")
}

// Its role as seen from a line of a trace. Whatever prefix that line has, the rest of the trace has
// too, so a line with a further time or another source is a message.
pub fn Line.role_beside(self, mark: Line) -> Role {
  if @leading_times > mark.leading_times { return :message }
  if @source == mark.source { return @role }
  if mark.source is none and @source is some(source) { source.role_as_words } else { :message }
}

pub fn Line.mentions_time(self) -> Bool {
  match @leading_times {
    0 => @stamp is not none
    1 => @has_inner_time
    else => false
  }
}

// Returns the place of PM2's or kubectl's prefix, and the line without that or Compose's.
fn split_sender(line: [u8]) -> (Span?, [u8]) {
  spec own = after_container(line)
  claim result.1.size <= line.size and result.1 == line[line.size - result.1.size..]
  claim if spells_trace(own) or spells_level(own) or begins_with_time(own) { result.1 == own }
  claim if spells_crash(line) { result.1 == line }

  proof if has_container(line) { is_only_a_name(line) }
  size = processes.size_before_time(line)
  (place_of(0, size), if size > 0 { line[size..] } else { without_container(line) })
}

// Docker Compose begins every line with its container's name, as in "web-1  | ".
fn without_container(line: [u8]) -> [u8] {
  claim result.size <= line.size and result == line[line.size - result.size..]
  claim after_container(line).size == line.size or result == after_container(line)
  claim has_container(line) or line.first() is some('a'..='z') or result == line

  (name, some(rest)) = line.cut('|') else return line
  is_container = name.ends_with(" ") and not name.trim().has(' ') and not name.has(':')
  spec name_end = name.trim_end_chars(spaces).size
  prove if is_container and name[..name_end].find_in(compose_name_ends) is none {
    line.find_in_or_end(compose_name_ends) == name_end and line.skip(name_end, spaces) == name.size
  }

  if is_container and may_be_service(name) { rest.strip_prefix(" ") else rest } else { line }
}

// A log may have bars between its own fields, as in "ERROR | down" or "1799377200 | up".
fn may_be_service(padded: [u8]) -> Bool {
  name = padded.trim_end_chars(spaces)
  match padded[0] {
    'a'..='z' => true
    'A'..='Z' | '0'..='9' => name.find_in(compose_name_ends) is none
      and name.find_in(letters) is not none
      and not levels.is_level_word(name)
    else => false
  }
}

// The text after its timestamp, if it begins with that.
fn after_leading(text: [u8], found: Stamp?) -> [u8]? {
  stamp = try found
  if text[..stamp.start].trim() is not "" | "[" { return none }
  rest = text[stamp.end..].strip_prefix("]") else text[stamp.end..]

  // PM2 puts a colon after its time.
  if rest is ":" { return rest[1..] }
  rest.strip_prefix(" ") else rest.strip_prefix(": ") else rest
}

// Some collectors put a prefix on every line, even within a trace. After the time, that's
// "host program[pid]: " from syslog, and "stderr F " from Kubernetes.
fn split_source(text: [u8], above: [u8], below: [u8]) -> (Source?, [u8]) {
  spec is_trace = spells_trace(after_stream(text)) and text.last()?.is_space() == false
  claim if is_trace or (spells_level(after_stream(text)) and not repeats_logger(text, above)) {
    result.0 is none and result.1 == after_stream(text)
  }

  (host, some(rest)) = text.cut(' ') else return (none, text)
  (program, after) = rest.cut(' ')
  message = after else []
  if host is "stdout" | "stderr" and program is "F" | "P" { return (none, message) }
  if not program.ends_with(":") { return (none, text) }
  role_as_words = role_of(text)
  if role_as_words is not :plain | :message { return (none, text) }

  // "ERROR db:" begins a message, unless it's being repeated on each line of a trace.
  source = text[..host.size + 1 + program.size]
  if role_as_words is :message and not above.contains(source) { return (none, text) }

  // With no pid, it could be a message's first words, as "job failed:" is. But a trace's line is
  // indented, or else is next to another from its source.
  has_pid = program.ends_with("]:") and not program.starts_with("[")
  is_source = has_pid
    or message.first() is some(' ' | '\t')
    or above.contains(source)
    or below.contains(source)
  if not is_source or stamps.find(source) is not none { return (none, text) }
  (Source { hash: fnv.hash_32(source), role_as_words, has_pid }, message)
}

// After the program's own time, the only prefix is a repeated one such as "ERROR db: ".
fn split_logger(text: [u8], above: [u8]) -> (Source?, [u8]) {
  (source, message) = split_source(text, above, [])
  if source?.role_as_words == :message { (source, message) } else { (none, text) }
}
