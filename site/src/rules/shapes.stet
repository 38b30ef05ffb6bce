// A line's shape is its text with a star in place of each number and identifier, so messages that
// differ only in those have the same shape.

pub const blank_mark = "*"

const word_bytes = ascii_set_where(c => c is 'a'..='z' | 'A'..='Z' | '0'..='9' | '_' | '-')
const email_bytes = ascii_set_where(c => word_bytes.has(c) or c is '.' | '+' | '*')
const address_bytes = ascii_set("0123456789abcdefABCDEF:")
const hex_letters = ascii_set("abcdefABCDEF")
const digits = ascii_set("0123456789")

// What may stand between the parts of one value, such as 10.0.0.1:80 or a list of ids.
const joints: List<Text> = ["*", "*.", "*:", "*~", "*+", "*,", "*, "]
const assignments: List<Text> = ["=", `="`, "='", `":"`, `": "`]

pub fn shape_of(line: [u8]) -> Text {
  var shape = List<u8>(), at = 0, key_start = 0, key_end = 0
  while at < line.size {
    byte = line[at]
    if word_bytes.has(byte) {
      address_end = end_of_address(line, at)
      end = address_end else line.skip(at, word_bytes)
      word = line[at..end]
      is_value = address_end is not none
        or is_identifier(word)
        or (line[key_end] is '=' | '"'
          and is_named_value(line[key_start..key_end], line[key_end..at]))

      // In a browser, pushing a few bytes is quicker than `extend`.
      if is_value {
        add_blank(edit shape)
      } else {
        for letter in word { shape.push(letter) }
      }

      (key_start, key_end, at) = (at, end, end)
    } else if byte == '@' and at > 0 and key_end == at {
      while shape.last() is some(last) and email_bytes.has(last) { shape.truncate(shape.size - 1) }
      add_blank(edit shape)
      at = line.skip(at + 1, email_bytes)
    } else {
      if not byte.is_space() { shape.push(byte) } else if shape.last() != ' ' { shape.push(' ') }
      at += 1
    }
  }

  shape.trim().utf8_lossy()
}

fn add_blank(edit shape: List<u8>) {
  if joints.first_where(joint => shape.ends_with(joint)) is some(joint) {
    shape.truncate(shape.size - joint.size)
  }

  shape.push(blank_mark[0])
}

// Some hexadecimal ids happen to have no digits, and the names of some errors have one.
fn is_identifier(word: [u8]) -> Bool {
  if word.find_in(digits) is not none { return not is_error_name(word) }
  suffix = word.cut_last('_').1 else word.cut_last('-').1 else word
  suffix.size >= 6 and suffix.skip(0, hex_letters) == suffix.size
}

pub fn is_error_name(word: [u8]) -> Bool { word.ends_with("Exception") or word.ends_with("Error") }

// Where a MAC or IPv6 address that starts here ends.
fn end_of_address(line: [u8], start: Int) -> Int? {
  end = line.skip(start, address_bytes)
  if end - start >= 7 and line[start..end].count(byte => byte == ':') >= 2 { end } else { none }
}

// Whether what follows is an identifier however it's spelled, as after `user=` or `"orderId":"`.
fn is_named_value(name: [u8], separator: [u8]) -> Bool {
  names_one = name is "id" | "user" | "username" | "session" | "token" | "host" | "tenant"
    or name.ends_with("_id")
    or name.ends_with("Id")
    or name.ends_with("ID")
  names_one and assignments.any(assignment => separator == assignment.bytes)
}
