// Finds a field by its name. There are three searches, and each of their differences shows in some
// log's levels or times, so none can stand in for another. own_fields.tests has examples.
//
//                       Used for             Quoted text  Brackets               Name
//   first_own           a level, a time      skipped      nested ones skipped    exact case
//   first_at_any_depth  a JSON line's time   searched     ignored                any case
//   first_in_one_brace  pino's number        searched     braces counted         exact case
import ./field_values { quoted_size, start_after }

const field_name_ends = ascii_set(" \t\r\n=:>,;|\{}[]()")

// Whether it begins with name=value.
pub fn is_logfmt(line: [u8]) -> Bool {
  name_end = line.find_in_or_end(field_name_ends)
  name_end > 0 and line.get(name_end) == '='
}

// Gives `read` where the value of each field with one of these names starts, until it returns
// something. The names include their quotes. MongoDB's time is nested, as in "t":{"$date":…}.
pub fn first_at_any_depth<T>(line: [u8], names: [Text], read: fn(Int) -> T?) -> T? {
  for colon in 1..line.size {
    if line[colon] != ':' or line[colon - 1] != '"' { continue }
    if not names.any(name => line[..colon].ends_with_no_case_ascii(name)) { continue }
    start = if line.get(colon + 1) == ' ' { colon + 2 } else { colon + 1 }
    if read(start) is some(found) { return found }
  }

  none
}

// Where the value starts of the first field with this name that has just one open brace before it.
// So its object may be another field's value, or be in quotes, where `first_own` wouldn't look.
pub fn first_in_one_brace(line: [u8], name: [u8]) -> Int? {
  var depth = 0, from = 0
  while line[from..].find_bytes(name) is some(offset) {
    passed = line[from..from + offset]
    depth += passed.count(byte => byte == '{') - passed.count(byte => byte == '}')
    from += offset + name.size
    if depth == 1 and start_after(line, from) is some(start) { return start }
  }

  none
}

// `name` is as it's written, with any quotes, and `start` is where the value starts. One that
// `is_inside` is in an object, or follows a comma that may be part of another's value.
pub data Field { name: [u8], start: Int, is_inside: Bool }

// Gives `read` the line's own fields that have one of these names, until it returns something.
pub fn first_own<T>(line: [u8], names: [Text], read: fn(Field) -> T?) -> T? {
  is_json = line.starts_with("\{")
  var walk = Walk {}, doubtful = List<(Field, Scope)>()
  while walk.next_field(line, names) is some(field) {
    if walk.scope.is_nested or (field.is_inside and not is_json) {
      doubtful.push((field, walk.scope))
    } else if read(field) is some(found) {
      return found
    }
  }

  // A nested field is never the line's own. But a bracket that never closes, as in mood=:(, is
  // only a character.
  doubtful.retain(((_, scope)) => not scope.is_nested or walk.is_still_in(scope))
  for (field, _) in doubtful.sorted_by(((field, _)) => field.is_inside) {
    if read(field) is some(found) { return found }
  }

  none
}

// The line itself, or a bracket whose contents begin at `start`. `depth` counts the scopes around
// it.
data Scope {
  start: Int = 0,
  depth: Int = 0,
  is_in_object: Bool = false,
  is_nested: Bool = false,    // It opened in a value, an object or another nested bracket.
  is_in_value: Bool = false,  // There has been an = since the last space.
}

// How far a line has been read, and which brackets are open there.
data Walk { at: Int = 0, scope: Scope = Scope {}, outer: List<Scope> = [] }

// Goes on to the next field with one of these names. In a value, only a separator can begin one.
fn Walk.next_field(edit self, line: [u8], names: [Text]) -> Field? {
  while @at < line.size {
    start = @at
    if field_name_ends.has(line[start]) {
      @step_over(line[start])
      continue
    }

    @at = end_of_word(line, start)
    if @scope.is_in_value and line[start - 1] is not ',' | ';' | '|' { continue }
    name = line[start..@at]
    if is_one_of(name, names) and start_after(line, @at) is some(value) {
      return Field { name, start: value, is_inside: @scope.is_in_object or @scope.is_in_value }
    }
  }

  none
}

fn Walk.step_over(edit self, punctuation: u8) {
  @at += 1
  match punctuation {
    '=' => @scope.is_in_value = true
    ' ' | '\t' => @scope.is_in_value = false
    '{' | '[' | '(' => {
      inner = Scope {
        start: @at,
        depth: @scope.depth + 1,
        is_in_object: @scope.is_in_object or punctuation == '{',
        is_nested: @scope.is_in_value or @scope.is_in_object or @scope.is_nested,
        is_in_value: @scope.is_in_value,
      }

      @outer.push(replace(edit @scope, inner))
    }
    '}' | ']' | ')' => if @outer.pop() is some(around) { @scope = around }
    else => {}
  }
}

fn Walk.is_still_in(self, scope: Scope) -> Bool {
  (@outer.get(scope.depth)?.start else @scope.start) == scope.start
}

// Quoted text is one word. A quote only opens at the start of a word, so the one in "it's" doesn't.
fn end_of_word(line: [u8], start: Int) -> Int {
  if line[start] is '"' | '\'' and quoted_size(line[start..]) is some(size) { return start + size }

  // In a browser, this is quicker than `find_in_or_end`.
  var end = start
  while end < line.size and not field_name_ends.has(line[end]) { end += 1 }

  end
}

fn is_one_of(word: [u8], names: [Text]) -> Bool {
  quotes = if word[0] is '"' | '\'' { 1 } else { 0 }
  names.any(name => name.size + 2 * quotes == word.size and word[quotes..].starts_with(name))
}
