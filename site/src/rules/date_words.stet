// The words that are written as part of a timestamp, as in "Thu, 7 Jan 2027 11:59:58 PM GMT".
import time

import ./characters { digits, is_number }
import ./spelling { after_stream, spells_level, spells_trace }

const weekdays: List<Text> = [
  "Monday", "Tuesday", "Wednesday", "Thursday", "Friday", "Saturday", "Sunday",
]

// Each zone's name, and its hours east of UTC.
const zones: List<(Text, Int)> = [
  ("UTC", 0), ("GMT", 0), ("BST", 1), ("CET", 1), ("CEST", 2), ("EET", 2), ("EEST", 3), ("EST", -5),
  ("EDT", -4), ("CST", -6), ("CDT", -5), ("MST", -7), ("MDT", -6), ("PST", -8), ("PDT", -7),
  ("AEST", 10), ("AEDT", 11), ("NZST", 12), ("NZDT", 13),
]

pub const word_bytes = ascii_set_where(c => c is 'a'..='z' | 'A'..='Z' | '0'..='9' | '_')
const date_bytes = ascii_set("0123456789-/")
const separators = ascii_set(" ,-/.()")

// A number, a weekday or a month begins here, as one does at the start of any timestamp.
pub spec fn opens_stamp(line: [u8], at: Int) -> Bool {
  0 <= at < line.size
    and (line[at].is_digit()
      or (line[at] is '-' | '/' and line.get(at + 1) is some('0'..='9' | '-' | '/'))
      or (at + 3 <= line.size and is_short_name(line[at], line[at + 1], line[at + 2])))
}

pub spec fn is_short_name(first: u8, second: u8, third: u8) -> Bool {
  (any name in weekdays {
    is_letter(first, name, 0) and is_letter(second, name, 1) and is_letter(third, name, 2)
  })
    or any name in time.month_names {
      is_letter(first, name, 0) and is_letter(second, name, 1) and is_letter(third, name, 2)
    }
}

spec fn is_letter(byte: u8, name: [u8], at: Int) -> Bool {
  name.get(at) is some(letter) and byte.lower_ascii() == letter.lower_ascii()
}

// Where the timestamp begins, given where the part that was read does. Unless that `has_date`, a
// month and numbers may stand between it and its weekday.
pub fn start_of(line: [u8], read_start: Int, has_date: Bool) -> Int {
  claim result == read_start or opens_stamp(line, result)

  if read_start == 0 { return 0 }
  var start = read_start, rest = line[..read_start]
  for _ in 0..(if has_date { 1 } else { 4 }) {
    invariant rest.size <= line.size and rest == line[..rest.size]

    through_word = rest.trim_end_chars(separators)
    if through_word.is_empty() or rest.size - through_word.size > 2 { break }
    word = last_word(through_word)
    rest = through_word[..through_word.size - word.size]
    if is_weekday(word) {
      if rest.last() is some('-' | '/' | '.') { break }

      // The date may come first, as in "2027-01-07 Thu 23:59:58".
      through_date = rest.trim_end_chars(separators)
      date_start = through_date.trim_end_chars(date_bytes).size
      is_date = not has_date and through_date[date_start..].count(byte => not byte.is_digit()) == 2
      return if is_date { date_start } else { rest.size }
    }

    if not has_date and month_of(word) is not none {
      start = rest.size
    } else if not is_number(word) {
      break
    }
  }

  start
}

// Where the timestamp ends, given where the part that was read does.
pub fn end_of(line: [u8], read_end: Int, may_have_year: Bool) -> Int {
  claim if line.get(read_end) == ' ' {
    words = after_stream(line[read_end + 1..])
    if spells_trace(words) or spells_level(words) { result == read_end }
  }

  var end = read_end
  while line.get(end) == ' ' {
    next = line.skip(end + 1, word_bytes)
    word = line[end + 1..next]
    belongs = word is "AM" | "PM"
      or (word.last() is some('T' | 'C') and zones.any(zone => word == zone.0.bytes))
      or (may_have_year and word.size == 4 and word.starts_with("20") and is_number(word))
      or (line.get(next) == ']' and is_weekday(word))
    if not belongs { break }
    end = next
  }

  end
}

// The minutes east of UTC of a zone that's named among these words.
pub fn zone_named_in(text: [u8]) -> Int? {
  for word in text.words() {
    for (name, hours) in zones {
      if word == name.bytes { return hours * 60 }
    }
  }

  none
}

// The hour that " AM" or " PM" counts from, if one of them is written here.
pub fn half_day_at(line: [u8], at: Int) -> Int? {
  if line.get(at + 2) != 'M' or line.get(at) != ' ' { return none }
  match line[at + 1..line.skip(at + 1, word_bytes)] {
    "AM" => 0
    "PM" => 12
    else => none
  }
}

// A log is read with its colors out, but the listing looks for a time to dim in the line as it was
// written. There a color code ends in digits and an m, which aren't part of the word after it.
fn last_word(text: [u8]) -> [u8] {
  claim result.size <= text.size and result == text[text.size - result.size..]

  word = text[text.trim_end_chars(word_bytes).size..]
  after_digits = word.skip(0, digits)
  if after_digits > 0 and word.get(after_digits) == 'm' { word[after_digits + 1..] } else { word }
}

pub fn is_weekday(word: [u8]) -> Bool {
  claim if result { word.size >= 3 and is_short_name(word[0], word[1], word[2]) }

  weekdays.any(name => stands_for(word, name))
}

pub fn month_of(word: [u8]) -> Int? {
  claim if result is not none { word.size >= 3 and is_short_name(word[0], word[1], word[2]) }

  1 + try time.month_names.find_where(name => stands_for(word, name))
}

fn stands_for(word: [u8], name: [u8]) -> Bool {
  word.size >= 3 and name.starts_with_no_case_ascii(word)
}
