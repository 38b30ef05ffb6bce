// Decides which lines continue the entry above them.
import ./lines { Line }
import ./roles { Role }

// Where nothing tells them from messages, an exception's text runs on for at most this many
// unindented lines.
const longest_run_on = 10

// It begins with a level, behind a syslog prefix only if every line has one.
pub spec fn is_labeled(lines: [Line], at: Int) -> Bool {
  lines[at].role is :message
    and (lines[at].sender is none or every line in lines { line.sender is not none })
}

// A line that nothing may join to the one above. It has a level, or is unindented in a log with no
// traces. It also has a time, unless no line does.
pub spec fn is_sure_message(lines: [Line], at: Int) -> Bool {
  is_traceless = every line in lines { not line.role.marks_trace }
  (is_labeled(lines, at)
      or (is_traceless and lines[at].role is not :blank | :indented | :inner_error | :caret))
    and (lines[at].stamp is not none or every line in lines { line.stamp is none })
}

// Says for each line whether it continues the one before.
pub fn continuations(lines: [Line]) -> List<Bool> {
  claim result.size == lines.size
  claim every i, line in lines {
    if line.role.marks_trace or line.role is :caret { result[i] }
  }

  claim every i in 0..lines.size {
    if is_sure_message(lines, i) { not result[i] }
  }

  var in_trace = find_traces(lines)
  stamps_begin = where_times_begin(lines, in_trace, line => line.stamp is not none)
  widen_to_inner_times(lines, edit in_trace)
  List.filled_by(lines.size, at => {
    role = lines[at].role
    is_stray =
      lines[at].stamp is none and (at > stamps_begin or role is :blank | :indented | :inner_error)
    in_trace[at] or role is :caret or is_stray
  })
}

// If most of a log's messages have a timestamp, then a line with none isn't a message of its own.
// Returns the first line that has one, or the log's end if too few do.
fn where_times_begin(lines: [Line], in_trace: [Bool], has_time: fn(Line) -> Bool) -> Int {
  claim result == lines.size or (0 <= result < lines.size and has_time(lines[result]))

  var timed = 0, bare = 0
  for at, line in lines {
    if in_trace[at] { continue }
    if has_time(line) { timed += 1 } else if line.role.is_prose { bare += 1 }
  }

  if timed >= max(bare, 1) and lines.find_where(line => has_time(line)) is some(at) {
    at
  } else {
    lines.size
  }
}

// Behind a collector's times, the program's own still show how far each trace reaches.
fn widen_to_inner_times(lines: [Line], edit in_trace: [Bool]) {
  require in_trace.size == lines.size
  claim every i in 0..lines.size { in_trace[i] or not (old in_trace)[i] }
  claim every i in 0..lines.size {
    if is_labeled(lines, i) { in_trace[i] == (old in_trace)[i] }
  }

  claim (old in_trace).has(true) or not in_trace.has(true)

  begin = where_times_begin(lines, in_trace, line => line.has_inner_time)
  for at in begin + 1..lines.size {
    if in_trace[at - 1] and lacks_inner_time(lines[at], lines[at - 1]) { in_trace[at] = true }
  }

  for at in reverse begin + 1..lines.size - 1 {
    if in_trace[at + 1] and lacks_inner_time(lines[at], lines[at + 1]) { in_trace[at] = true }
  }
}

fn lacks_inner_time(line: Line, neighbor: Line) -> Bool {
  line.leading_times == 1 and not line.has_inner_time and line.role_beside(neighbor) is not :message
}

// Says for each line whether a trace holds it to the one before. A trace is found by a line that
// marks it, and followed from there in both directions.
fn find_traces(lines: [Line]) -> List<Bool> {
  claim result.size == lines.size
  claim every i, line in lines { result[i] or not line.role.marks_trace }
  claim every i in 0..lines.size { not (result[i] and is_labeled(lines, i)) }
  claim lines.any(line => line.role.marks_trace) or not result.has(true)

  var in_trace = List.filled(lines.size, false), floor = 0
  for mark, line in lines {
    if mark < floor or not line.role.marks_trace { continue }
    start = start_of(lines, floor, mark)
    floor = end_of(lines, mark)
    for at in start..floor { in_trace[at] = true }
  }

  in_trace
}

// `floor` is where the trace before this one ended, or 0.
fn start_of(lines: [Line], floor: Int, mark: Int) -> Int {
  require 0 <= floor <= mark < lines.size
  claim result >= 0
    and every i in result..mark { lines[i].role_beside(lines[mark]) is not :message }

  var top = mark
  while top > floor and lines[top - 1].role_beside(lines[mark]) is not :message { top -= 1 }

  above = lines[top..mark].map(line => line.role_beside(lines[mark]))
  follows_trace = floor > 0 and top == floor
  match lines[mark].role {
    :frame | :cause | :suppressed | :python_link => {
      if follows_trace and resumes(lines[..floor], above, lines[mark].role) { return top }
      if headline_of(lines, top, mark) is some(headline) {
        start = top + lead_in(above[..headline - top])

        // Straight after another trace, it's a new error that had no message before it.
        return if follows_trace and start == top { top + 1 } else { start }
      }
    }
    :go_header => if above.find_last_where(role => role is :go_panic) is some(at) {
      if is_short(above[at + 1..]) { return top + at + 1 }
    }
    :go_frame => if above.last()?.is_prose == true { return top + lead_in(above[..above.size - 1]) }
    else => {}
  }

  top + lead_in(above)
}

// Whether the lines between the last trace and this mark are only an exception's text running on.
fn resumes(before: [Line], between: [Role], mark: Role) -> Bool {
  if between.any(role => role is :error_name | :class_name) { return false }
  last_mark = before.last_where(line => line.role.marks_trace)?.role
  last_mark is some(:cause | :suppressed) or (last_mark == :python_frame and mark is :python_link)
}

// The line in top..mark that names the exception. None of them is surely a message.
fn headline_of(lines: [Line], top: Int, mark: Int) -> Int? {
  above = lines[top..mark].map(line => line.role_beside(lines[mark]))
  first = try above.find_where(role => not is_filler(role))
  last = try above.find_last_where(role => not is_filler(role))
  is_below_message = is_message(lines, top - 1, mark)

  // Many messages begin with a word and a colon, so those only count in the likeliest places.
  found = above.find_last_where(role => role is :error_name | :class_name) else {
    if is_below_message and (above[first] is :name or (above[first] is :tag and first == last)) {
      first
    } else if above[last] is :name {
      last
    } else {
      return none
    }
  }

  headline = top + found
  if found == first and is_below_message {
    end = end_of(lines, mark)
    if end == lines.size or is_message(lines, end, mark) { return headline }
  } else if lines.get(headline - 1)?.mentions_time() == true {
    // This log's messages have their times further along, as an access log's do.
    if lines[headline..mark].any(line => line.mentions_time()) { return none }
  }

  if is_short(above[found + 1..]) { headline } else { none }
}

fn is_short(run_on: [Role]) -> Bool { run_on.count(role => not is_filler(role)) <= longest_run_on }

// Where the last of these lines begin that lead up to a trace. Above a caret, Node prints a line of
// source and its place.
fn lead_in(above: [Role]) -> Int {
  var start = above.size
  while start > 0 and is_filler(above[start - 1]) {
    start -= if above[start - 1] is :caret and above.get(start - 3) == :word { 3 } else { 1 }
  }

  start
}

fn end_of(lines: [Line], mark: Int) -> Int {
  require 0 <= mark < lines.size
  claim mark < result <= lines.size
  claim every i in mark + 1..result { lines[i].role_beside(lines[mark]) is not :message }

  var last_mark = lines[mark].role, awaits_name = lines[mark].role is :python_frame
  for at in mark + 1..lines.size {
    role = lines[at].role_beside(lines[mark])
    is_go_call = lines.get(at + 1)?.role == :go_frame
    names_exception = awaits_name and lines[at - 1].role is not :blank
    belongs = match role {
      :message => false
      :node_detail => last_mark is :frame
      :go_detail => last_mark is :go_frame
      :error_name | :class_name | :name | :tag | :word => names_exception or is_go_call
      :plain | :go_panic => is_go_call
      else => true
    }

    if not belongs { return at }
    if role.marks_trace { last_mark = role }

    // Python names the exception on the first unindented line after its frames.
    if role is :python_frame { awaits_name = true }
    if role.tells_kind { awaits_name = false }
  }

  lines.size
}

fn is_message(lines: [Line], at: Int, mark: Int) -> Bool {
  lines.get(at)?.role_beside(lines[mark]) == :message
}

fn is_filler(role: Role) -> Bool { role is :blank | :indented | :inner_error | :caret }
