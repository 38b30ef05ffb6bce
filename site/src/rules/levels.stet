// How serious a message says that it is.
import ./shapes

pub type Level = routine | warning | error

// A word such as "error" that comes later than this is just part of the message.
const furthest_word = 5
const separators = ascii_set_where(c => c is not 'a'..='z' | 'A'..='Z' | '-' | '_')

pub fn level_of(message: Str) -> Level {
  words = message.split_in(separators).filter(word => not word.is_empty())
  label = words.find_where(word => word is "level" | "lvl" | "severity")
  if label is some(at) and words.get(at + 1) is some(word) and named(word) is some(level) {
    return level
  }

  words[..min(words.size, furthest_word)].filter_map(named).first() else :routine
}

fn named(word: Str) -> Level? {
  match word.lower_ascii() {
    "trace" | "debug" | "info" | "notice" => :routine
    "warn" | "warning" => :warning
    "err" | "error" | "severe" | "crit" | "critical" | "fatal" | "panic" | "emerg" => :error
    else => if shapes.is_error_name(word) { :error } else { none }
  }
}

test level_of {
  "ERROR [db] down"                 => :error
  "unpacked libgpg-error"           => :routine
  "[warn] slow"                     => :warning
  "INFO retrying after error"       => :routine
  `{"msg":"no error at all today","level":"warning"}` => :warning
  "ERROR water level high"          => :error
  "TypeError: x is undefined"       => :error
  "the job has ended with no error" => :routine
  ""                                => :routine
}
