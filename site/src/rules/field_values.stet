// Reads a field's value, as in `status=502`, `status: 502` or `"status":"502"`.

const closing_bytes = ascii_set(`"'\ `)
const spaces = ascii_set(" ")
const value_ends = ascii_set(" ,;|}")
const digits = ascii_set("0123456789")
const name_ends = ascii_set(" \t\r\n=:>,;|\{}[]()")

// `name` is as it's written, with any quotes, and `start` is where the value starts. One that
// `is_inside` is in an object, or follows a comma that may be part of another's value.
pub data Field { name: [u8], start: Int, is_inside: Bool }

// A bracket that's open, and how many fields had been found before it.
data Bracket { found: Int, is_in_value: Bool, is_nested: Bool, is_in_object: Bool }

// Whether it begins with name=value.
pub fn begins_with_field(line: [u8]) -> Bool {
  name_end = line.find_in_or_end(name_ends)
  name_end > 0 and line.get(name_end) == '='
}

// The fields with one of these names that aren't in quotes, in another's value or in a nested
// object. Those that are inside come last.
pub fn own_fields(line: [u8], names: [Text]) -> List<Field> {
  var fields = List<Field>(), open = List<Bracket>(), at = 0, is_in_value = false
  while at < line.size {
    byte = line[at]
    is_in_object = open.last()?.is_in_object == true
    if not name_ends.has(byte) {
      word = line[at..end_of_word(line, at)]
      may_be_name = not is_in_value or line[at - 1] is ',' | ';' | '|'
      if may_be_name
          and is_one_of(word, names)
          and start_after(line, at + word.size) is some(start) {
        fields.push(Field { name: word, start, is_inside: is_in_object or is_in_value })
      }

      at += word.size
      continue
    }

    match byte {
      '=' => is_in_value = true
      ' ' | '\t' => is_in_value = false
      '{' | '[' | '(' => open.push(Bracket {
        found: fields.size,
        is_in_value,
        is_nested: is_in_value or is_in_object,
        is_in_object: is_in_object or byte == '{',
      })

      // What's in a bracket is only dropped when it closes, since one may be just a character.
      '}' | ']' | ')' => if open.pop() is some(bracket) {
        if bracket.is_nested { fields.truncate(bracket.found) }
        is_in_value = bracket.is_in_value
      }
      else => {}
    }

    at += 1
  }

  fields.sort_by(field => field.is_inside)
  fields
}

// A quote only opens at the start of a word, so the one in "it's" doesn't.
fn end_of_word(line: [u8], start: Int) -> Int {
  if line[start] is '"' | '\'' and quoted_size(line[start..]) is some(size) { return start + size }

  // In a browser, this is quicker than `find_in_or_end`.
  var end = start
  while end < line.size and not name_ends.has(line[end]) { end += 1 }

  end
}

fn is_one_of(word: [u8], names: [Text]) -> Bool {
  bare = if word is ['"' | '\'', _, _, ..] { word[1..word.size - 1] } else { word }
  names.any(name => bare == name.bytes)
}

// Where the value starts, if the word that ends here is the name of a field.
pub fn start_after(line: [u8], name_end: Int) -> Int? {
  sign = line.skip(name_end, closing_bytes)
  if line.get(sign) is not some('=' | ':') { return none }
  line.skip(if line[sign..].starts_with("=>") { sign + 2 } else { sign + 1 }, spaces)
}

// A value runs through its closing quote or bracket, or to the end of the line if that never comes.
pub fn end_of(line: [u8], start: Int) -> Int {
  value = line[start..]
  size = match value {
    ['"' | '\'', ..] => quoted_size(value)
    ['\\', '"', ..] => value[2..].find_bytes(`\"`).map(inside => inside + 4)
    ['{' | '[', ..] => bracketed_size(value)
    else => value.find_in(value_ends)
  }

  start + (size else value.size)
}

fn quoted_size(value: [u8]) -> Int? {
  var at = 1
  while at < value.size {
    if value[at] == value[0] { return at + 1 }
    at += if value[at] == '\\' { 2 } else { 1 }
  }

  none
}

fn bracketed_size(value: [u8]) -> Int? {
  var depth = 0
  for at, byte in value {
    if byte is '{' | '[' { depth += 1 } else if byte is '}' | ']' { depth -= 1 }
    if depth == 0 { return at + 1 }
  }

  none
}

// The digits that start here, unless they're only part of something like 500ms or 500.5.
pub fn number_at(line: [u8], start: Int) -> [u8]? {
  end = line.skip(start, digits)
  if line[end..] is ['a'..='z' | 'A'..='Z' | '_' | '-', ..] | ['.', '0'..='9', ..] { return none }
  line[start..end]
}
