// Reads a field's value, as in `status=502`, `status: 502` or `"status":"502"`.

const closing_bytes = ascii_set(`"'\ `)
const spaces = ascii_set(" ")
const digits = ascii_set("0123456789")

// Where the value starts, if the word that ends here is the name of a field.
pub fn start_after(line: [u8], name_end: Int) -> Int? {
  sign = line.skip(name_end, closing_bytes)
  if line.get(sign) is not some('=' | ':') { return none }
  line.skip(if line[sign..].starts_with("=>") { sign + 2 } else { sign + 1 }, spaces)
}

// The digits that start here, unless they're only part of something like 500ms or 500.5.
pub fn number_at(line: [u8], start: Int) -> [u8]? {
  end = line.skip(start, digits)
  if line[end..] is ['a'..='z' | 'A'..='Z' | '_' | '-', ..] | ['.', '0'..='9', ..] { return none }
  line[start..end]
}
