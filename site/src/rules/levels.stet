// How serious an entry is, and which clue wins when it has several.
import ./level_words { before_fields, early_word, part_of_name, word_after_label }
import ./shapes

pub type Level = routine | warning | error

// This is the whole order. The first of these clues that an entry has gives its level, and one that
// has none is routine. A clue that `names_level` is where the message says what its level is.
pub table Clue       | names_level: Bool {
  crash              | false  // A line such as "panic: nil map" has joined the entry.
  server_error       | false  // status=503
  klog_letter        | true   // W0108 03:00:00
  word_before_fields | true   // ERROR sent level=info
  own_field          | true   // msg=down level=error
  label_before_pino  | true   // log.level=warn tank={"level":50}
  pino_number        | true   // tank={"level":50}
  word_after_label   | true   // log.level=warn
  early_word         | true   // job=7 ERROR down
  part_of_name       | true   // shop.error.pool down
}

pub fn Clue.wins_over(self, other: Clue) -> Bool { Int(self) < Int(other) }

// An entry's shape, with the clues that only its lines can give. level_clues.stet gathers them, and
// leaves out any that can't matter.
pub data Evidence {
  shape: Text,
  has_crash: Bool = false,
  klog_letter: Level? = none,
  own_field: OwnField? = none,
  pino_number: Level? = none,
}

// `words_before` is the part of the shape that's before all the fields, less any likely prefix.
pub data OwnField { level: Level, words_before: Text = "" }

pub const pino_name = `"level"`

pub fn Evidence.level(self) -> Level {
  claim if @has_crash { result is :error }

  for clue in Clue.all {
    if @level_by(clue) is some(level) { return level }
  }

  :routine
}

fn Evidence.level_by(self, clue: Clue) -> Level? {
  match clue {
    :crash => if @has_crash { :error } else { none }
    :server_error => if shapes.has_server_error(@shape) { :error } else { none }
    :klog_letter => @klog_letter
    :word_before_fields => match @own_field {
      some(field) => early_word(field.words_before)
      none => early_word(before_fields(@shape))
    }
    :own_field => @own_field?.level
    :label_before_pino => if @pino_number is none {
      none
    } else {
      word_after_label(@shape.cut_text(pino_name).0)
    }
    :pino_number => @pino_number
    :word_after_label => word_after_label(@shape)
    :early_word => early_word(@shape)
    :part_of_name => part_of_name(@shape)
  }
}

// It's false if a clue that's been read from the lines wins over this one. It's asked of every
// entry, so it doesn't take the time to read the shape.
pub fn Evidence.may_need(self, clue: Clue) -> Bool {
  is_settled = (@has_crash and Clue.crash.wins_over(clue))
    or (@klog_letter is not none and Clue.klog_letter.wins_over(clue))
    or (@own_field is not none and Clue.own_field.wins_over(clue))
  not is_settled
}

// Whether the message names a level in some way that wins over this clue.
pub fn Evidence.outranks(self, clue: Clue) -> Bool {
  Clue.all[..Int(clue)].any(other => other.names_level and @level_by(other) is not none)
}

// The level that a shape, or a word of one, shows by itself.
pub fn level_of(shape: Str) -> Level { Evidence { shape }.level() }
