// What a line looks like, once its prefix is gone. traces.stet decides by its neighbors what it is.
import ./characters { is_number }
import ./level_words
import ./shapes
import ./spelling { spells_level, spells_trace }

// - A line that `marks_trace` shows by itself that there's a trace here.
// - One that `is_prose` is a message, unless a trace turns out to have it.
// - One that `tells_kind` is part of its entry's kind.
pub table Role | marks_trace: Bool | is_prose: Bool | tells_kind: Bool {
  frame        | true              | false          | false  // "  at Pool.take(Pool.java:12)"
  python_frame | true              | false          | false  // `  File "a.py", line 3`
  go_frame     | true              | false          | false  // "  /app/main.go:12 +0x1d"
  script_frame | true              | false          | false  // "#0 /a.php(3): f()"
  opener       | true              | false          | true  // "Traceback (most recent call last):"
  group_opener | true              | false          | false  // "  + Exception Group Traceback"
  go_header    | true              | false          | true  // "goroutine 1 [running]:"
  cause        | true              | false          | true  // "Caused by: a.Gone: x"
  suppressed   | true              | false          | true  // "  Suppressed: a.Gone: x"
  python_link  | true              | false          | true  // "During handling of the above exception"
  blank        | false             | false          | false
  indented     | false             | false          | false
  inner_error  | false             | false          | true   // "  [cause]: Error: x"
  caret        | false             | false          | false  // "  ~~~^^^"
  error_name   | false             | false          | true   // "TypeError: x"
  class_name   | false             | true           | true   // "com.shop.Gone: x"
  name         | false             | true           | true   // "Gone: x" or "Gone"
  tag          | false             | true           | true   // "gone: x"
  word         | false             | true           | true   // "gone" or "/app/a.js:3"
  go_panic     | false             | true           | true   // "panic: x"
  go_detail    | false             | true           | true   // "exit status 2"
  node_detail  | false             | true           | true   // "}"
  message      | false             | true           | true   // "INFO x"
  plain        | false             | true           | true
}

const carets = ascii_set("^~")

const beginnings: List<(Text, Role)> = [
  ("Traceback (most recent call last)", :opener),
  ("Stack (most recent call last)", :opener),
  ("During handling of the above exception", :python_link),
  ("The above exception was the direct cause", :python_link),
  ("Caused by: ", :cause),
  ("Caused by:", :opener),
  (`Exception in thread "`, :class_name),
  ("Emitted 'error' event", :opener),
  ("}", :node_detail),
  ("panic: ", :go_panic),
  ("fatal error: ", :go_panic),
  ("runtime stack:", :go_header),
  ("stack backtrace:", :opener),
]

// What Java, Node, .NET and Python put before an exception that's inside another.
const inner_leads: List<Text> = ["Caused by: ", "[cause]: ", "---> ", "| "]

pub fn role_of(text: [u8]) -> Role {
  claim if spells_level(text) { result is :message }
  claim if spells_trace(text) and text.last()?.is_space() == false { result.marks_trace }

  words = text.trim()
  if words.is_empty() { return :blank }
  if is_labeled(text) { return :message }
  if text[0].is_space() { return indented_role(words) }

  for (beginning, role) in beginnings {
    if words[0] == beginning[0] and words.starts_with(beginning) { return role }
  }

  if words.starts_with("goroutine ") and words.ends_with("]:") { return :go_header }
  if words.starts_with("[signal ") and words.contains(" code=") { return :go_header }
  if words.starts_with("...") and words.ends_with(" frames elided...") { return :go_detail }
  if words.strip_prefix("exit status ") is some(code) and is_number(code) { return :go_detail }
  if words.strip_prefix("Node.js v") is some(rest) and not rest.has(' ') { return :node_detail }
  if words.strip_prefix("at ") is some(call) and is_call(call) { return :frame }
  if words.starts_with("... ") and words.ends_with(" more") { return :frame }
  if words.starts_with("--- End of ") and words.contains(" stack trace ") { return :frame }
  if words is "Stack trace:" { return :opener }
  if is_php_frame(words) or is_ruby_frame(words) { return :script_frame }
  if after_escaped_tabs(words) is some(rest) and indented_role(rest).marks_trace {
    return indented_role(rest)
  }

  if words.skip(0, carets) == words.size { :caret } else { named_role(words) }
}

// Some loggers pad the shorter levels on the left, to line them up with ERROR or CRITICAL.
fn is_labeled(text: [u8]) -> Bool {
  words = text.trim_start()
  size = level_words.label_size(words) else return false
  padding = text.size - words.size
  padding == 0
    or (padding == 1 and text[0] == ' ')
    or words.starts_with("INFO ")
    or words.starts_with("WARN ")
    or (padding + size <= "CRITICAL".size and words.get(size) is some(' ' | '\t'))
}

fn indented_role(words: [u8]) -> Role {
  claim if words.starts_with("at ") or words.starts_with("... ") { result is :frame }
  claim if words.starts_with(`File "`) { result is :python_frame }
  claim if words.starts_with("/") and words.contains(".go:") { result.marks_trace }

  if words.starts_with("at ") or words.starts_with("... ") { return :frame }
  if words.starts_with("Suppressed: ") { return :suppressed }
  if words.starts_with(`File "`) { return :python_frame }
  if is_ruby_frame(words) { return :script_frame }
  if words.starts_with("+ Exception Group Traceback") { return :group_opener }
  if words[0] is '^' | '~' { return :caret }

  file = words.cut(' ').0
  is_go = (words.starts_with("/") and words.contains(".go:"))
    or (is_place(file)
      and (file.contains(".go:") or file.contains(".s:") or words.contains(" +0x")))
  if is_go { :go_frame } else if names_inner_error(words) { :inner_error } else { :indented }
}

fn names_inner_error(words: [u8]) -> Bool {
  for lead in inner_leads {
    if words.strip_prefix(lead) is some(rest) {
      return named_role(rest) is :error_name | :class_name | :name
    }
  }

  named_role(words) is :error_name
}

// With no indent, this is what tells a frame from "at least one replica is down (db-2)".
fn is_call(text: [u8]) -> Bool {
  call = text.strip_suffix(")") else return false
  (function, some(place)) = call.cut('(') else return false
  not function.has(' ')
    or (is_place(place) and not place.has(' '))
    or place is "<anonymous>" | "native"
    or place.starts_with("index ")
}

fn is_php_frame(text: [u8]) -> Bool {
  (number, some(call)) = (text.strip_prefix("#") else return false).cut(' ') else return false
  is_number(number)
    and (call is "\{main}"
      or call.starts_with("[internal function]: ")
      or (call.contains(".php(") and call.contains("): ")))
}

// Such as "a.rb:5:in 'pay'", which may come after "from".
fn is_ruby_frame(text: [u8]) -> Bool {
  if not text.ends_with("'") { return false }
  (place, some(method)) = (text.strip_prefix("from ") else text).cut_bytes(":in ") else return false
  is_place(place) and not place.has(' ') and not method.contains("': ")
}

// rsyslog writes a tab as #011.
fn after_escaped_tabs(text: [u8]) -> [u8]? {
  var rest = text
  while rest.strip_prefix("#011") is some(after) { rest = after }

  if 0 < rest.size < text.size { rest } else { none }
}

// An exception's name is one word, which stands alone or before a colon. Node may put a code in
// between, as in "Error [ERR_CLOSED]: x".
fn named_role(words: [u8]) -> Role {
  (first, rest) = (words.strip_prefix("Uncaught ") else words).cut(' ')
  (name, after_colon) = first.cut(':')
  if shapes.is_error_name(name) and (after_colon is not none or rest is none) { return :error_name }

  has_code = rest is some(more) and more.starts_with("[") and more.cut(' ').0.ends_with("]:")
  has_colon = has_code or first.ends_with(":")
  if not has_colon and rest is not none { return :plain }

  class = name.cut_last('.').1
  if (class else name).first() is some('A'..='Z') and name.size + 1 >= first.size {
    return if class is not none or shapes.is_error_name(name) { :class_name } else { :name }
  }

  if has_colon { :tag } else { :word }
}

// Whether it ends in a line's number, as "main.go:12" does.
fn is_place(text: [u8]) -> Bool { text.cut_last(':').1 is some(line) and is_number(line) }
