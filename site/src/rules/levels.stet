// How serious a message says that it is.
import ./shapes
import ./spelling { spells_level }

pub type Level = routine | warning | error

// A word such as "error" that comes later than this is just part of the message.
const furthest_word = 5
const separators = ascii_set_where(c => c is not 'a'..='z' | 'A'..='Z' | '-' | '_')
const field_marks = ascii_set(`={"`)

// Most of a log's shapes are repeats, so each is only read once.
pub fn levels_of(messages: [Text]) -> List<Level> {
  claim result == messages.map(message => level_of(message))

  var known = Map<Text, Level>(), found = List<Level>()
  for message in messages {
    invariant every other, level in known { level == level_of(other) }

    if known.get(message) is some(level) {
      found.push(level)
    } else {
      level = level_of(message)
      known[message] = level
      found.push(level)
    }
  }

  found
}

// A level that comes before any fields outranks one that a field names.
pub fn level_of(message: Str) -> Level {
  fields_start = message.cut_in(field_marks).0.find_last(' ') else 0
  if opening_level(words_of(message[..fields_start])) is some(level) { return level }

  words = words_of(message)
  label = words.find_where(word => word is "level" | "lvl" | "severity")
  if label is some(at) and words.get(at + 1) is some(word) and named(word) is some(level) {
    return level
  }

  opening_level(words) else :routine
}

fn words_of(text: Str) -> List<Str> {
  text.split_in(separators).filter(word => not word.is_empty())
}

fn opening_level(words: [Str]) -> Level? {
  words[..min(words.size, furthest_word)].filter_map(named).first()
}

// The size of the level that a text begins with, if that's in capitals or in brackets.
pub fn label_size(text: [u8]) -> Int? {
  claim if spells_level(text) { result is not none }
  claim if result is not none {
    text.starts_with("[") or (text.get(0) is some('A'..='Z') and text.get(1) is some('A'..='Z'))
  }

  start = if text.starts_with("[") { 1 } else { 0 }
  word = text[start..].cut_in(separators).0
  if start == 0 and word.any(byte => byte is not 'A'..='Z') { return none }
  if shapes.is_error_name(word) or named(try word.utf8()) is none {
    none
  } else {
    start + word.size
  }
}

fn named(word: Str) -> Level? {
  match word.lower_ascii() {
    "trace" | "debug" | "info" | "notice" => :routine
    "warn" | "warning" => :warning
    "err" | "error" | "severe" | "crit" | "critical" | "fatal" | "panic" | "emerg" => :error
    else => if shapes.is_error_name(word) { :error } else { none }
  }
}

test level_of {
  "ERROR [db] down"                     => :error
  "unpacked libgpg-error"               => :routine
  "[* WRN] slow" => :warning
  "[* FTL] down" => :error
  "[alert] *#*: worker exited" => :error
  "sent an alert" => :routine
  "drew index.ftl" => :routine
  "[warn] slow"                         => :warning
  "INFO retrying after error"           => :routine
  `{"msg":"no error at all today","level":"warning"}` => :warning
  "ERROR could not set log level debug" => :error
  "error=nil level=info"                => :routine
  "ERROR water level high"              => :error
  "TypeError: x is undefined"           => :error
  "the job has ended with no error"     => :routine
  ""                                    => :routine
}

test "nothing that a message says outranks its own level" {
  (label, level) = each(("INFO", Level.routine), ("WARN", Level.warning), ("ERROR", Level.error))
  form = each("LABEL SAID", "web app[*]: [LABEL] SAID", `level=LABEL msg="SAID"`)
  said = each("log level debug", "set level=error", `sent {"severity":"warn"}`, "no TypeError")
  expect level_of(form.replace("LABEL", label).replace("SAID", said)) == level
}
