// How serious a message says that it is.
import ./characters { capitals, digits }
import ./field_search
import ./field_values
import ./shapes
import ./spelling { spells_level }

pub type Level = routine | warning | error

// A word such as "error" that comes later than this is just part of the message.
const furthest_word = 5
const separators = ascii_set_where(c => c is not 'a'..='z' | 'A'..='Z' | '-' | '_')
const field_marks = ascii_set(`={"`)
const quotes = ascii_set(`"'`)
const pino_name = `"level"`
const field_names: List<Text> = ["level", "lvl", "severity"]

// In a shape, a part of a name that has a digit is a star.
const name_joints = ascii_set(".*")

// The parts of a name that dots join all have the same `place`, which counts from 0.
data Word { text: Str, place: Int }

// Most of a log's shapes are repeats, so each is only read once.
pub fn levels_of(messages: [Text]) -> List<Level> {
  claim result == messages.map(message => level_of(message))

  var known = Map<Text, Level>(), found = List<Level>()
  for message in messages {
    invariant every other, level in known { level == level_of(other) }

    if known.get(message) is some(level) {
      found.push(level)
    } else {
      level = level_of(message)
      known[message] = level
      found.push(level)
    }
  }

  found
}

pub fn level_of(message: Str) -> Level {
  if shapes.has_server_error(message) { return :error }
  if stated_level(message) is some(level) { return level }

  // A part such as the "debug" of shop.debug.pool only counts if nothing else does.
  words = words_of(message)
  opening_level(words) else worst(words.filter(word => word.place < furthest_word)) else :routine
}

// A level that comes before any fields outranks one that a field names.
fn stated_level(message: Str) -> Level? { level_before_fields(message) else labeled_level(message) }

fn labeled_level(message: Str) -> Level? {
  words = words_of(message)
  label = try words.find_where(word => field_names.has(word.text))
  named((try words.get(label + 1)).text)
}

// The shape may begin with a collector's `names`, which say nothing here.
pub fn level_before_fields(shape: Str, names: Str = "") -> Level? {
  fields_start = shape.cut_in(field_marks).0.find_last(' ') else 0
  opening_level(words_of(shape[..fields_start].trim_prefix(names)))
}

pub fn has_no_words_before_fields(text: [u8]) -> Bool {
  (before, after) = text.trim_start().cut_in(field_marks)
  after is not none and not before.any(byte => byte.is_space())
}

// What a line's own level field gives. This reads the line itself, since its shape may have lost a
// number or a quote.
pub fn field_level(line: [u8]) -> Level? {
  if not field_names.any(name => line.contains(name)) { return none }
  field_search.first_own(line, field_names, field => value_level(line, field))
}

fn value_level(line: [u8], field: field_search.Field) -> Level? {
  if field.name == pino_name.bytes
      and field.is_inside
      and line.get(field.start) is some('0'..='9') {
    return numbered(try field_values.bare_digits_at(line, field.start))
  }

  named(line[line.skip(field.start, quotes)..].cut_in(separators).0)
}

// The shape that a line such as "worker2-ERROR-down" has with spaces around those hyphens, if that
// word is then its level. The line's first `names_size` bytes are a collector's names.
pub fn spaced_shape(line: [u8], names_size: Int) -> Text? {
  (start, end) = try hyphenated_level(line, names_size)
  has_field = field_level(line) is not none
  before = shapes.shape_of(line[(if has_field { names_size } else { 0 })..start - 1])
  words = words_of("{before} - ")
  if words.any(word => word.place + 1 >= furthest_word) or opening_level(words) is not none {
    return none
  }

  shape =
    shapes.shape_of(concat([line[..start - 1], " - ", line[start..end], " - ", line[end + 1..]]))
  is_outranked = before.bytes.find_in(field_marks) is not none
    and (has_field or (labeled_level(shape) else pino_level(line, shape)) is not none)
  if is_outranked { none } else { shape }
}

// Where the first level in capitals that's between two hyphens starts and ends.
fn hyphenated_level(line: [u8], from: Int) -> (Int, Int)? {
  var end = from
  while line[end..].find('-') is some(offset) {
    start = end + offset + 1
    end = line.skip(start, capitals)
    if end > start and line.get(end) == '-' and is_level_word(line[start..end]) {
      return (start, end)
    }
  }

  none
}

pub fn is_crash(words: [u8]) -> Bool { words.starts_with("FATAL") or words.starts_with("panic:") }

// klog begins a message with a letter for its level and then the date, as in "W0108 03:00:00".
pub fn klog_level(words: [u8]) -> Level? {
  if words.get(5) != ' ' or words.get(8) != ':' or words.skip(1, digits) != 5 { return none }
  match words[0] {
    'I' => :routine
    'W' => :warning
    'E' | 'F' => :error
    else => none
  }
}

// In a line with no level field of its own, pino's number counts even if its object is a field's
// value. A level that's stated before that, in the line's shape, outranks it.
pub fn pino_level(line: [u8], shape: Str) -> Level? {
  if not shape.contains(pino_name) { return none }
  start = try field_search.first_in_one_brace(line, pino_name)
  level = try numbered(try field_values.bare_digits_at(line, start))
  stated_level(shape.cut_text(pino_name).0) else level
}

fn numbered(number: [u8]) -> Level? {
  match number {
    "10" | "20" | "30" => :routine
    "40" => :warning
    "50" | "60" => :error
    else => none
  }
}

// "alert" is only a level in brackets.
fn words_of(text: Str) -> List<Word> {
  var words = List<Word>(), start = text.bytes.skip(0, separators), place = 0
  while start < text.size {
    end = start + text.bytes[start..].find_in_or_end(separators)
    is_bracketed_alert = start > 0 and is_alert(text.bytes[start - 1..])
    words.push(Word { text: if is_bracketed_alert { "error" } else { text[start..end] }, place })
    start = text.bytes.skip(end, separators)
    if not joins_name(text.bytes[end..start]) { place += 1 }
  }

  words
}

fn joins_name(gap: [u8]) -> Bool {
  gap.skip(0, name_joints) == gap.size and gap.has('.') and not gap.contains("..")
}

fn is_alert(text: [u8]) -> Bool { text.starts_with_no_case_ascii("[alert]") }

// That of the first word that's a level or ends with one, as production.ERROR does.
fn opening_level(words: [Word]) -> Level? {
  for at, word in words {
    if word.place == furthest_word { break }
    if words.get(at + 1)?.place != word.place and named(word.text) is not none {
      return worst(words[..at + 1].filter(part => part.place == word.place))
    }
  }

  none
}

fn worst(words: [Word]) -> Level? {
  words.filter_map(word => named(word.text)).max_by(level => Int(level))
}

// The size of the level that a text begins with, if that's in capitals or in brackets.
pub fn label_size(text: [u8]) -> Int? {
  claim if spells_level(text) { result is not none }
  claim if result is not none {
    text.starts_with("[") or (text.get(0) is some('A'..='Z') and text.get(1) is some('A'..='Z'))
  }

  start = if text.starts_with("[") { 1 } else { 0 }
  word = text[start..].cut_in(separators).0
  if start == 0 and word.any(byte => byte is not 'A'..='Z') { return none }
  if shapes.is_error_name(word) or (named(word) is none and not is_alert(text)) {
    none
  } else {
    start + word.size
  }
}

pub fn is_level(word: [u8]) -> Bool { word.equals_no_case_ascii("alert") or is_level_word(word) }

// It's a level even with no brackets.
pub fn is_level_word(word: [u8]) -> Bool { named(word) is not none }

fn named(word: [u8]) -> Level? {
  match word.lower_ascii() {
    "trace" | "debug" | "info" | "notice" => :routine
    "warn" | "warning" | "wrn" => :warning
    "err" | "error" | "severe" | "crit" | "critical" | "fatal" | "panic" | "emerg" => :error
    "ftl" if word is "FTL" => :error  // In lowercase, it ends the name of a template.
    else => if shapes.is_error_name(word) { :error } else { none }
  }
}

test level_of {
  "ERROR [db] down"                     => :error
  "unpacked libgpg-error"               => :routine
  "[* WRN] slow"                        => :warning
  "[* FTL] down"                        => :error
  "[alert] *#*: worker exited"          => :error
  "sent an alert"                       => :routine
  "drew index.ftl"                      => :routine
  "[warn] slow"                         => :warning
  "INFO retrying after error"           => :routine
  `{"msg":"no error at all today","level":"warning"}` => :warning
  "ERROR could not set log level debug" => :error
  "error=nil level=info"                => :routine
  "ERROR water level high"              => :error
  "TypeError: x is undefined"           => :error
  "the job has ended with no error"     => :routine
  "error.log is full"                   => :error
  "error.trace: closed"                 => :error
  "so...it...has...had...no...error"    => :routine
  ""                                    => :routine
}

test "nothing that a message says outranks its own level" {
  (label, level) = each(("INFO", Level.routine), ("WARN", Level.warning), ("ERROR", Level.error))
  form = each("LABEL SAID", "web app[*]: [LABEL] SAID", `level=LABEL msg="SAID"`)
  said = each("log level debug", "set level=error", `sent {"severity":"warn"}`, "no TypeError")
  expect level_of(form.replace("LABEL", label).replace("SAID", said)) == level
}
