// A line's shape is its text with a star in place of each number and identifier, so messages that
// differ only in those have the same shape.
import ./characters { capitals, digits, letters }
import ./field_values

pub const blank_mark = "*"

// This stands for an HTTP status from 500 to 599. As a word of the line, it would be blanked.
const server_error_mark = "5xx"

const word_bytes = ascii_set_where(c => c is 'a'..='z' | 'A'..='Z' | '0'..='9' | '_' | '-')
const email_bytes = ascii_set_where(c => word_bytes.has(c) or c is '.' | '+' | '*')
const address_bytes = ascii_set("0123456789abcdefABCDEF:")
const shortest_address = 7
const hex_letters = ascii_set("abcdefABCDEF")
const name_joints = ascii_set("_-")
const uuid_size = 36
const quotes = ascii_set(`"'\`)

// What may stand between the parts of one value, such as 10.0.0.1:80 or a list of ids.
const joints: List<Text> = ["*", "*.", "*:", "*~", "*+", "*,", "*, "]
const assignments: List<Text> = ["=", `="`, "='", `":"`, `": "`]

const failure_words: List<Text> = [
  "fail", "failed", "failure", "error", "timeout", "refused", "denied",
]

pub fn shape_of(line: [u8]) -> Text {
  var shape = List<u8>(), at = 0, key_start = 0, key_end = 0
  var event_end = 0, is_event_a_name = false
  while at < line.size {
    byte = line[at]
    if starts_word(line, at) {
      is_named =
        line[key_end] is '=' | '"' and is_named_value(line[key_start..key_end], line[key_end..at])
      address_end = end_of_address(line, at)
      end = address_end else if is_named { end_of_name(line, at) } else { end_of_word(line, at) }
      word = line[at..end]
      is_value = is_named or address_end is not none or is_identifier(word)

      // In a browser, pushing a few bytes is quicker than `extend`.
      if not is_value {
        for letter in word { shape.push(letter) }
        if byte == 'e'
            and word is "event"
            and at >= event_end
            and field_values.start_after(line, end) is some(start) {
          event_end = field_values.end_of(line, start)
          is_event_a_name = not line[start..event_end].any(other => other is ' ' | '{')
        }
      } else if is_named or address_end is not none {
        add_blank(edit shape)
      } else if byte == '5' and word.size == 3 and is_status(line, key_start, key_end, at) {
        shape.extend(server_error_mark)
      } else if at < event_end and is_event_a_name {
        add_event_name(edit shape, word)
      } else {
        add_blank(edit shape)
        if word.has('_') { shape.extend(failures_in(word)) }
      }

      (key_start, key_end, at) = (at, end, end)
    } else if byte == '@' and at > 0 and key_end == at {
      remove_mailbox(edit shape)
      add_blank(edit shape)
      at = line.skip(at + 1, email_bytes)
    } else {
      if not byte.is_space() { shape.push(byte) } else if shape.last() != ' ' { shape.push(' ') }
      at += 1
    }
  }

  shape.trim().utf8_lossy()
}

// The words for failure in an identifier, as in "_failed". They go after its star.
pub fn failures_in(identifier: [u8]) -> Text {
  var found = "", end = 0
  while end < identifier.size {
    start = end
    end = max(identifier.skip(start, letters), start + 1)
    if failure_words.any(
      word => word.size == end - start and identifier[start..end].equals_no_case_ascii(word)
    ) {
      found.add("_{identifier[start..end].utf8_lossy()}")
    }
  }

  found
}

// An event's name, such as s3_upload, only loses the parts that are identifiers by themselves.
fn add_event_name(edit shape: List<u8>, name: [u8]) {
  for at, part in name.split_in(name_joints).filter(part => not part.is_empty()) {
    may_be_of_uuid = name.size >= uuid_size and part.skip(0, hex_letters) == part.size
    is_blank = may_be_of_uuid or is_identifier(part)
    if at > 0 and not (is_blank and shape.ends_with(blank_mark)) { shape.push('_') }
    if is_blank {
      add_blank(edit shape)
      shape.extend(failures_in(part))
    } else {
      shape.extend(part)
    }
  }
}

// Whether any of start..end is in a field that's named "event".
pub fn is_in_event(shape: [u8], start: Int, end: Int) -> Bool {
  var from = 0
  while shape[from..end].find_bytes("event") is some(offset) {
    is_whole = from + offset == 0 or not word_bytes.has(shape[from + offset - 1])
    from += offset + "event".size
    if is_whole and field_values.start_after(shape, from) is some(value) {
      from = field_values.end_of(shape, value)
      if from > start { return true }
    }
  }

  false
}

pub fn has_server_error(shape: [u8]) -> Bool {
  shape.find_all_bytes(server_error_mark)
    .any(at => not starts_word(shape, at + server_error_mark.size))
}

// Whether the number that starts here is an HTTP status. The word before it is its key.
fn is_status(line: [u8], key_start: Int, key_end: Int, at: Int) -> Bool {
  if field_values.bare_digits_at(line, at) is none { return false }
  if line[key_start..key_end] is "status" | "status_code" | "statusCode"
      and field_values.start_after(line, key_end) is some(start) {
    // In an address's query, it's only something that was asked for.
    return line.skip(start, quotes) == at and line.get(key_start - 1) is not some('?' | '&')
  }

  through_quoted = line[..at].trim_end().strip_suffix(`"`) else return false
  through_quoted.cut_last('"').1 is some(quoted) and is_request(quoted)
}

fn is_request(text: [u8]) -> Bool {
  method = text.skip(0, capitals)
  (method > 0 and text[method..].starts_with(" /"))
    or text.cut_last(' ').1?.starts_with("HTTP/") == true
}

fn starts_word(line: [u8], at: Int) -> Bool {
  at < line.size and (word_bytes.has(line[at]) or is_wide_letter(line, at))
}

// A letter of two bytes, such as é, Ж or µ. Longer ones may be from a script that has no spaces.
fn is_wide_letter(line: [u8], at: Int) -> Bool {
  match line.get(at) {
    some(0xc3..=0xdf) => at + 1 < line.size
    some(0xc2) => line[at..].starts_with("µ")
    else => false
  }
}

fn end_of_word(line: [u8], start: Int) -> Int {
  var end = line.skip(start, word_bytes)
  while is_wide_letter(line, end) { end = line.skip(end + 2, word_bytes) }

  end
}

// A name runs to its closing quote, or else over any dots in it.
fn end_of_name(line: [u8], start: Int) -> Int {
  quote = line[start - 1]
  if quote is '"' | '\'' and line[start..].find(quote) is some(size) { return start + size }

  var end = end_of_word(line, start)
  while line.get(end) == '.' and starts_word(line, end + 1) { end = end_of_word(line, end + 1) }

  end
}

// Takes back the part of an e-mail address that came before its @.
fn remove_mailbox(edit shape: List<u8>) {
  loop {
    shape.truncate(shape.trim_end_chars(email_bytes).size)
    if not is_wide_letter(shape, shape.size - 2) { return }
    shape.truncate(shape.size - 2)
  }
}

fn add_blank(edit shape: List<u8>) {
  // A number's sign and padding are part of it.
  if shape is [.., ' ' | '=' | '[' | '(', '+'] { shape.truncate(shape.size - 1) }
  if shape is [.., '=' | '[' | '(', ' '] and not shape.ends_with(" = ") {
    shape.truncate(shape.size - 1)
  }

  if joints.first_where(joint => shape.ends_with(joint)) is some(joint) {
    shape.truncate(shape.size - joint.size)
  }

  shape.push(blank_mark[0])
}

// Some hexadecimal ids happen to have no digits, and the names of some errors have one.
fn is_identifier(word: [u8]) -> Bool {
  if word.find_in(digits) is not none { return not is_error_name(word) or word.ends_with("_Error") }
  suffix = word.cut_last('_').1 else word.cut_last('-').1 else word
  suffix.size >= 6 and suffix.skip(0, hex_letters) == suffix.size
}

pub fn is_error_name(word: [u8]) -> Bool { word.ends_with("Exception") or word.ends_with("Error") }

// Where a MAC or IPv6 address that starts here ends.
fn end_of_address(line: [u8], start: Int) -> Int? {
  var end = line.skip(start, address_bytes)
  if end - start < shortest_address { return none }

  // It doesn't end in the middle of a word, as it would in "Feed::fetch".
  if starts_word(line, end) { end = start + try line[start..end].find_last(':') }
  if end - start >= shortest_address and line[start..end].count(byte => byte == ':') >= 2 {
    end
  } else {
    none
  }
}

// Whether what follows is an identifier however it's spelled, as after `user=` or `"orderId":"`.
fn is_named_value(name: [u8], separator: [u8]) -> Bool {
  names_one = name is "id" | "user" | "username" | "session" | "token" | "host" | "tenant"
    or name.ends_with("_id")
    or name.ends_with("Id")
    or name.ends_with("ID")
  names_one and assignments.any(assignment => separator == assignment.bytes)
}
