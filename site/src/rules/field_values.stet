// Reads a field's value, as in `status=502`, `status: 502` or `"status":"502"`.
import ./characters { digits, spaces }

const closing_bytes = ascii_set(`"'\ `)
const value_ends = ascii_set(" ,;|}")
const field_name_ends = ascii_set(" \t\r\n=:>,;|\{}[]()")

// `name` is as it's written, with any quotes, and `start` is where the value starts. One that
// `is_inside` is in an object, or follows a comma that may be part of another's value.
pub data Field { name: [u8], start: Int, is_inside: Bool }

// A bracket that's open, and how many fields were waiting before it.
data Bracket {
  waiting: Int = 0,
  is_in_value: Bool = false,
  is_nested: Bool = false,
  is_in_object: Bool = false,
}

// Whether it begins with name=value.
pub fn begins_with_field(line: [u8]) -> Bool {
  name_end = line.find_in_or_end(field_name_ends)
  name_end > 0 and line.get(name_end) == '='
}

// Gives `read` the fields with one of these names, until it returns something. They aren't in
// quotes, in another's value or in a nested object. Unless the line is JSON, those that are inside
// come last.
pub fn first_own<T>(line: [u8], names: [Text], read: fn(Field) -> T?) -> T? {
  is_json = line.starts_with("\{")
  var waiting = List<Field>(), outer = List<Bracket>(), inner = Bracket {}
  var at = 0, is_in_value = false
  while at < line.size {
    byte = line[at]
    if not field_name_ends.has(byte) {
      end = end_of_word(line, at)
      may_be_name = not is_in_value or line[at - 1] is ',' | ';' | '|'
      if may_be_name and is_one_of(line[at..end], names) and start_after(line, end) is some(start) {
        field = Field { name: line[at..end], start, is_inside: inner.is_in_object or is_in_value }
        if inner.is_nested or (field.is_inside and not is_json) {
          waiting.push(field)
        } else if read(field) is some(found) {
          return found
        }
      }

      at = end
      continue
    }

    match byte {
      '=' => is_in_value = true
      ' ' | '\t' => is_in_value = false
      '{' | '[' | '(' => {
        outer.push(inner)
        inner = Bracket {
          waiting: waiting.size,
          is_in_value,
          is_nested: is_in_value or inner.is_nested or inner.is_in_object,
          is_in_object: inner.is_in_object or byte == '{',
        }
      }

      // What's in a bracket is only dropped when it closes, since one may be just a character.
      '}' | ']' | ')' => if outer.pop() is some(around) {
        if inner.is_nested { waiting.truncate(inner.waiting) }
        (is_in_value, inner) = (inner.is_in_value, around)
      }
      else => {}
    }

    at += 1
  }

  for field in waiting.sorted_by(field => field.is_inside) {
    if read(field) is some(found) { return found }
  }

  none
}

// A quote only opens at the start of a word, so the one in "it's" doesn't.
fn end_of_word(line: [u8], start: Int) -> Int {
  if line[start] is '"' | '\'' and quoted_size(line[start..]) is some(size) { return start + size }

  // In a browser, this is quicker than `find_in_or_end`.
  var end = start
  while end < line.size and not field_name_ends.has(line[end]) { end += 1 }

  end
}

fn is_one_of(word: [u8], names: [Text]) -> Bool {
  quotes = if word[0] is '"' | '\'' { 1 } else { 0 }
  names.any(name => name.size + 2 * quotes == word.size and word[quotes..].starts_with(name))
}

// Where the value starts, if the word that ends here is the name of a field.
pub fn start_after(line: [u8], name_end: Int) -> Int? {
  sign = line.skip(name_end, closing_bytes)
  if line.get(sign) is not some('=' | ':') { return none }
  line.skip(if line[sign..].starts_with("=>") { sign + 2 } else { sign + 1 }, spaces)
}

// A value runs through its closing quote or bracket, or to the end of the line if that never comes.
pub fn end_of(line: [u8], start: Int) -> Int {
  value = line[start..]
  size = match value {
    ['"' | '\'', ..] => quoted_size(value)
    ['\\', '"', ..] => value[2..].find_bytes(`\"`).map(inside => inside + 4)
    ['{' | '[', ..] => bracketed_size(value)
    else => value.find_in(value_ends)
  }

  start + (size else value.size)
}

fn quoted_size(value: [u8]) -> Int? {
  var at = 1
  while at < value.size {
    if value[at] == value[0] { return at + 1 }
    at += if value[at] == '\\' { 2 } else { 1 }
  }

  none
}

fn bracketed_size(value: [u8]) -> Int? {
  var depth = 0
  for at, byte in value {
    if byte is '{' | '[' { depth += 1 } else if byte is '}' | ']' { depth -= 1 }
    if depth == 0 { return at + 1 }
  }

  none
}

// The digits that start here, unless they're only part of something like 500ms or 500.5.
pub fn bare_digits_at(line: [u8], start: Int) -> [u8]? {
  end = line.skip(start, digits)
  if line[end..] is ['a'..='z' | 'A'..='Z' | '_' | '-', ..] | ['.', '0'..='9', ..] { return none }
  line[start..end]
}
