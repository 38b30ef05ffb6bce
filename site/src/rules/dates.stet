// Reads a date whose parts may come in any order, as in "Jan 7, 2027" or "07.01.2027".
import time { Date }

import ./date_words { is_weekday, month_of, opens_stamp, word_bytes }

// As much of its date as a timestamp gives. One such as 01/07/2027 is `ambiguous`.
pub type Day =
  | dated(Date)
  | ambiguous(month_first: Date, day_first: Date)
  | yearless(month: Int, day: Int)
  | unknown

const separators = ascii_set(" ,-/.@")
const longest_separator = 3

// Returns where the date before a time starts, and what it says.
pub fn whole_date_before(line: [u8], clock: Int) -> (Int, Day)? {
  claim if result is some((start, _)) { opens_stamp(line, start) }

  last = try word_before(line, clock)
  (third_at, third) = if is_weekday(last.1) { try word_before(line, last.0) } else { last }
  (second_at, second) = try word_before(line, third_at)
  (start, first) = try word_before(line, second_at)
  if not first[0].is_digit() and month_of(first) is none { return none }
  (start, try day_of(first, second, third))
}

// Returns where the word starts, and the word.
fn word_before(line: [u8], end: Int) -> (Int, [u8])? {
  claim if result is some((start, word)) {
    0 <= start < start + word.size <= line.size and word == line[start..start + word.size]
  }

  through_word = line[..end].trim_end_chars(separators)
  start = through_word.trim_end_chars(word_bytes).size
  if start == through_word.size or not (1 <= end - through_word.size <= longest_separator) {
    return none
  }

  (start, line[start..through_word.size])
}

fn day_of(first: [u8], second: [u8], third: [u8]) -> Day? {
  if year_of(first) is some(year) { return :dated(try date_of(year, second, third)) }
  year = try year_of(third)
  match (date_of(year, first, second), date_of(year, second, first)) {
    (some(month_first), some(day_first)) => :ambiguous(month_first, day_first)
    (some(date), none) | (none, some(date)) => :dated(date)
    (none, none) => none
  }
}

fn date_of(year: Int, month: [u8], day: [u8]) -> Date? {
  Date.of(year, month_of(month) else try month.parse_digits(10), try day.parse_digits(10))
}

// Few other numbers are mistaken for one of these years.
pub fn year_of(word: [u8]) -> Int? {
  year = try word.parse_digits(10)
  if 1970 <= year < 2100 { year } else { none }
}
