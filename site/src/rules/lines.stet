// What one line says about itself: when it was written, and whether it looks like part of a trace.
import ./line_times { is_surely_own, may_be_own }
import ./prefixes { Sender }
import ./roles { Role, role_of }
import ./spans { Span }
import ./spelling {
  after_compose, after_time, is_level_line, is_timed_level, is_timed_trace, is_trace_line,
  may_have_time, repeats_logger, spells_crash, spells_level, spells_trace,
}
import ./stamps { Stamp }

// - The first four fields are those of its `LinePrefix`. A browser is quicker with them kept flat.
// - `leading_times` counts the times before its words, which may be a collector's and the
//   program's.
// - After the first of those, a line that `has_inner_time` may have been dated by the program too,
//   and one with an `inner_stamp` surely was.
pub data Line {
  words_start: Int,
  sure_prefix: Span?,
  likely_end: Int,
  sender: Sender?,
  role: Role,
  stamp: Stamp?,
  leading_times: Int,
  has_inner_time: Bool,
  inner_stamp: Stamp?,
}

// The lines on either side help to tell a collector's prefix from the start of a message.
pub fn examine_all(texts: [Text]) -> List<Line> {
  claim result.size == texts.size
  claim every at, line in result {
    if is_trace_line(texts, at) { line.role.marks_trace }
  }

  claim every at, line in result {
    if is_level_line(texts, at) {
      line.role is :message
        and line.sender is none
        and (line.stamp is not none or every other in result { other.stamp is none })
    }
  }

  claim every at, line in result {
    if spells_crash(texts[at]) { line.words_start == 0 }
  }

  prove every text in texts {
    if spells_crash(text) { spells_crash(text.trim_end()) }
  } by {
    keeps_crash_when_trimmed(text)
  }

  margin = prefixes.margin_of(texts)
  List.filled_by(texts.size, at => {
    examine(texts[at].trim_end(), texts.get(at - 1) else "", texts.get(at + 1) else "", margin)
  })
}

fn examine(line: [u8], above: [u8], below: [u8], margin: Int) -> Line {
  spec own = after_compose(line)
  spec is_trimmed = line.last()?.is_space() == false
  claim result.stamp is none or may_have_time(line)
  claim if is_trimmed and spells_trace(own) { result.role.marks_trace }
  claim if is_trimmed and margin == 0 and is_timed_trace(own) { result.role.marks_trace }
  claim if spells_crash(line) { result.words_start == 0 }
  claim if spells_level(own) { result.role is :message and result.sender is none }
  claim if margin == 0 and is_timed_level(own) and after_time(own) is some(rest) {
    repeats_logger(rest, above)
      or (result.role is :message and result.sender is none and result.stamp is not none)
  }

  // Each time that the line begins with may have more of the prefix after it.
  var prefix = prefixes.before_time(line), leading_times = 0, inner: Stamp? = none
  (first, first_end) = line_times.find_from(line, prefix.end)
  if first_end is some(end) {
    prefix.add_after_time(line, min(end + margin, line.size), above, below)
    (second, second_end) = line_times.find_from(line, prefix.end)
    if second_end is some(start) { prefix.add_after_inner_time(line, start, above) }
    (inner, leading_times) = (second, if second_end is none { 1 } else { 2 })
  }

  role = role_of(line[prefix.end..])
  is_dated_twice = leading_times == 2 or is_surely_own(inner, role, line, prefix.end)
  Line {
    words_start: prefix.end,
    sure_prefix: prefix.sure,
    likely_end: prefix.likely_end,
    sender: prefix.sender,
    role,
    stamp: if leading_times > 0 or may_be_own(first, role) { first } else { none },
    leading_times,
    has_inner_time: leading_times == 2 or may_be_own(inner, role),
    inner_stamp: if is_dated_twice { inner } else { none },
  }
}

// Its role as seen from a line of a trace. Whatever prefix that line has, the rest of the trace has
// too, so a line with a further time or another sender is a message.
pub fn Line.role_beside(self, mark: Line) -> Role {
  if @leading_times > mark.leading_times { return :message }
  if @sender == mark.sender { return @role }
  if mark.sender is none and @sender is some(own) { own.role_as_words } else { :message }
}

// The place of its likely prefix, which is empty if it has none. Either way, that starts where the
// line's shape does: after any sure prefix, and after a time that the line begins with.
pub fn Line.likely_prefix(self, text: [u8]) -> Span {
  var start: Size = @sure_prefix?.end else 0
  if @leading_times > 0 and @stamp is some(stamp) {
    start = max(start, if text.get(stamp.end) == ']' { stamp.end + 1 } else { stamp.end })
  }

  Span { start, end: max(start, @likely_end) }
}

pub fn Line.mentions_time(self) -> Bool {
  match @leading_times {
    0 => @stamp is not none
    1 => @has_inner_time
    else => false
  }
}

proof fn keeps_crash_when_trimmed(line: Str) {
  claim if spells_crash(line) { spells_crash(line.trim_end()) }
}
