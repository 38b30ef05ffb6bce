// The words that name a level, and the places in a shape where one counts. levels.stet ranks those.
import ./levels { Level }
import ./shapes
import ./spelling { spells_level }

pub const labels: List<Text> = ["level", "lvl", "severity"]

// A word such as "error" that comes later than this is just part of the message.
const early_places = 5
const separators = ascii_set_where(c => c is not 'a'..='z' | 'A'..='Z' | '-' | '_')
const field_marks = ascii_set(`={"`)

// In a shape, a part of a name that has a digit is a star.
const name_joints = ascii_set(".*")

// The parts of a name that dots join all have the same `place`, which counts from 0.
data Word { text: Str, place: Int }

// The level of the first early word that is one, or that ends with one as production.ERROR does.
pub fn early_word(shape: Str) -> Level? { first_level(words_of(shape, places: early_places)) }

// The worst level in any part of an early word that has dots, as shop.debug.pool does.
pub fn part_of_name(shape: Str) -> Level? {
  if shape.has('.') { worst(words_of(shape, places: early_places)) } else { none }
}

// The level that follows the first of the `labels`, which may be only a mention.
pub fn word_after_label(shape: Str) -> Level? {
  if not has_label(shape) { return none }
  words = words_of(shape)
  label = try words.find_where(word => labels.has(word.text))
  named((try words.get(label + 1)).text)
}

pub fn has_label(text: [u8]) -> Bool { labels.any(label => text.contains(label)) }

// Whether a level that came next after this shape would be its `early_word`.
pub fn has_room_for_level(shape: Str) -> Bool {
  words = words_of(shape, places: early_places)
  words.all(word => word.place + 1 < early_places) and first_level(words) is none
}

// The fields begin with the first word that has one of the `field_marks`.
pub fn before_fields(shape: Str) -> Str {
  shape[..shape.cut_in(field_marks).0.find_last(' ') else 0]
}

pub fn has_fields(text: [u8]) -> Bool { text.find_in(field_marks) is not none }

pub fn has_no_words_before_fields(text: [u8]) -> Bool {
  (before, after) = text.trim_start().cut_in(field_marks)
  after is not none and not before.any(byte => byte.is_space())
}

fn first_level(words: [Word]) -> Level? {
  for at, word in words {
    if words.get(at + 1)?.place != word.place and named(word.text) is not none {
      return worst(words[..at + 1].filter(part => part.place == word.place))
    }
  }

  none
}

fn worst(words: [Word]) -> Level? {
  words.filter_map(word => named(word.text)).max_by(level => Int(level))
}

// The words in the first so many `places`. "alert" is only a level in brackets.
fn words_of(text: Str, places: Int = Int.max_value()) -> List<Word> {
  var words = List<Word>(), start = text.bytes.skip(0, separators), place = 0
  while start < text.size and place < places {
    end = start + text.bytes[start..].find_in_or_end(separators)
    is_bracketed_alert = start > 0 and is_alert(text.bytes[start - 1..])
    words.push(Word { text: if is_bracketed_alert { "error" } else { text[start..end] }, place })
    start = text.bytes.skip(end, separators)
    if not joins_name(text.bytes[end..start]) { place += 1 }
  }

  words
}

fn joins_name(gap: [u8]) -> Bool {
  gap.skip(0, name_joints) == gap.size and gap.has('.') and not gap.contains("..")
}

fn is_alert(text: [u8]) -> Bool { text.starts_with_no_case_ascii("[alert]") }

// The level of the word that a text begins with.
pub fn leading_word(text: [u8]) -> Level? { named(text.cut_in(separators).0) }

// The size of the level that a text begins with, if that's in capitals or in brackets.
pub fn label_size(text: [u8]) -> Int? {
  claim if spells_level(text) { result is not none }
  claim if result is not none {
    text.starts_with("[") or (text.get(0) is some('A'..='Z') and text.get(1) is some('A'..='Z'))
  }

  start = if text.starts_with("[") { 1 } else { 0 }
  if start == 0 and text.get(1) is not some('A'..='Z') { return none }  // That's quick to see.
  word = text[start..].cut_in(separators).0
  if start == 0 and word.any(byte => byte is not 'A'..='Z') { return none }
  if shapes.is_error_name(word) or (named(word) is none and not is_alert(text)) {
    none
  } else {
    start + word.size
  }
}

pub fn is_level(word: [u8]) -> Bool { word.equals_no_case_ascii("alert") or is_level_word(word) }

// It's a level even with no brackets.
pub fn is_level_word(word: [u8]) -> Bool { named(word) is not none }

fn named(word: [u8]) -> Level? {
  match word.lower_ascii() {
    "trace" | "debug" | "info" | "notice" => :routine
    "warn" | "warning" | "wrn" => :warning
    "err" | "error" | "severe" | "crit" | "critical" | "fatal" | "panic" | "emerg" => :error
    "ftl" if word is "FTL" => :error  // In lowercase, it ends the name of a template.
    else => if shapes.is_error_name(word) { :error } else { none }
  }
}
