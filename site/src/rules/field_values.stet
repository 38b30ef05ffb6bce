// Reads a field's value, as in `status=502`, `status: 502` or `"status":"502"`.
import ./characters { digits, spaces }

const closing_bytes = ascii_set(`"'\ `)
const value_ends = ascii_set(" ,;|}")

// Where the value starts, if the word that ends here is the name of a field.
pub fn start_after(line: [u8], name_end: Int) -> Int? {
  sign = line.skip(name_end, closing_bytes)
  if line.get(sign) is not some('=' | ':') { return none }
  line.skip(if line[sign..].starts_with("=>") { sign + 2 } else { sign + 1 }, spaces)
}

// A value runs through its closing quote or bracket, or to the end of the line if that never comes.
pub fn end_of(line: [u8], start: Int) -> Int {
  value = line[start..]
  size = match value {
    ['"' | '\'', ..] => quoted_size(value)
    ['\\', '"', ..] => value[2..].find_bytes(`\"`).map(inside => inside + 4)
    ['{' | '[', ..] => bracketed_size(value)
    else => value.find_in(value_ends)
  }

  start + (size else value.size)
}

pub fn quoted_size(value: [u8]) -> Int? {
  var at = 1
  while at < value.size {
    if value[at] == value[0] { return at + 1 }
    at += if value[at] == '\\' { 2 } else { 1 }
  }

  none
}

fn bracketed_size(value: [u8]) -> Int? {
  var depth = 0
  for at, byte in value {
    if byte is '{' | '[' { depth += 1 } else if byte is '}' | ']' { depth -= 1 }
    if depth == 0 { return at + 1 }
  }

  none
}

// The digits that start here, unless they're only part of something like 500ms or 500.5.
pub fn bare_digits_at(line: [u8], start: Int) -> [u8]? {
  end = line.skip(start, digits)
  if line[end..] is ['a'..='z' | 'A'..='Z' | '_' | '-', ..] | ['.', '0'..='9', ..] { return none }
  line[start..end]
}
