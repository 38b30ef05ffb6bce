// Whether a time that's found in a line dates it, or is only something that it mentions.
import ./date_words { opens_stamp }
import ./roles { Role }
import ./spelling {
  after_time, is_timed_level, is_timed_trace, may_have_time, spells_crash, spells_level,
  spells_trace,
}
import ./stamps { Stamp }

// Returns the line's time from `start` on. If that comes before any words, it also returns where
// they begin.
pub fn find_from(line: [u8], start: Int) -> (Stamp?, Int?) {
  require 0 <= start <= line.size
  spec rest = line[start..]
  claim result.0 is none or may_have_time(line)
  claim if result.1 is some(end) { start <= end <= line.size }
  claim if spells_trace(rest) or spells_level(rest) or spells_crash(rest) { result.1 is none }
  claim if is_timed_trace(rest) or is_timed_level(rest) {
    result.0 is not none and result.1 is some(end) and after_time(rest) == line[end..]
  }

  text = line[start..]
  found = stamps.find(text) else return (none, none)
  proof if spells_trace(text) or spells_level(text) or spells_crash(text) {
    comes_before_any_stamp(text, found.start)
  }

  (found.shifted(start), after_leading(text, found).map(words => line.size - words.size))
}

// The text after its timestamp, if it begins with that.
fn after_leading(text: [u8], stamp: Stamp) -> [u8]? {
  if text[..stamp.start].trim() is not "" | "[" { return none }
  rest = text[stamp.end..].strip_prefix("]") else text[stamp.end..]

  // PM2 puts a colon after its time.
  if rest is ":" { return rest[1..] }
  rest.strip_prefix(" ") else rest.strip_prefix(": ") else rest
}

// Whether a time that comes after some words may be the line's own. In a trace's line, it's only
// something that the exception mentions.
pub fn may_be_own(found: Stamp?, role: Role) -> Bool {
  found is some(stamp) and (stamp.is_logfmt or role.is_prose)
}

// Whether it surely is, in a message that begins at `start`. A program's own timestamp may be in a
// field or in JSON, or come after a level or an access log's address.
pub fn is_surely_own(found: Stamp?, role: Role, line: [u8], start: Int) -> Bool {
  stamp = found else return false
  before = line[start..stamp.start]
  stamp.is_logfmt
    or (role is :message and not (before.strip_suffix("[") else before).trim().has(' '))
    or (before.ends_with(" [") and before.contains(" - "))
    or before.starts_with("\{")
}

// No timestamp opens with an indent, a frame's first word, a level or a crash.
proof fn comes_before_any_stamp(text: [u8], start: Int) {
  require (spells_trace(text) or spells_level(text) or spells_crash(text))
    and opens_stamp(text, start)
  claim text[..start].trim().size > 0 and text[..start].trim() != "[".bytes

  first = if text[0] == '[' { 1 } else { text.skip(0, ascii_set(" \t")) }
  prove first < text.size and not text[first].is_space() and text[first] != '['
  prove not opens_stamp(text, first)
}
