// Which of an entry's text goes into its shape. shapes.stet then blanks the numbers and
// identifiers.
import ./characters { capitals }
import ./level_clues
import ./level_words
import ./levels { Clue, Evidence, OwnField }
import ./lines { Line }
import ./shapes
import ./spans { Span }

// A new exception under a familiar message is news, so an entry's shape has all that comes above
// its trace, and the exceptions in that. It leaves out frames, since one failure has many callers.
pub fn entry_shape(texts: [Text], facts: [Line], entry: Span) -> Text {
  var shape = line_shape(facts[entry.start], texts[entry.start])
  var is_above_trace = not facts[entry.start].role.marks_trace
  for at in entry.start + 1..entry.end {
    role = facts[at].role
    if role.marks_trace { is_above_trace = false }
    if role.tells_kind or (is_above_trace and role is :indented) {
      shape.add(" | {line_shape(facts[at], texts[at])}")
    }
  }

  shape
}

// The line's shape, leaving out its timestamps and any sure prefix.
fn line_shape(line: Line, text: [u8]) -> Text {
  // A line isn't searched for a level that's already outranked.
  claim if level_clues.klog_letter(text[line.words_start..]) is not none {
    hyphenated_level never called and level_clues.field_level never called
  }

  claim before level_clues.pino_number(_, _) { last level_clues.field_level returned none }

  likely = line.likely_prefix(text)
  within = if line.leading_times == 0 { line.stamp } else { line.inner_stamp }
  undated = within.map(stamp => {
    concat([text[likely.start..stamp.start], shapes.blank_mark, text[stamp.end..]])
  })

  words = if undated is some(changed) { changed[..] } else { text[likely.start..] }
  spaced_shape(words, likely.size(), text[line.words_start..]) else shapes.shape_of(words)
}

// The shape that words such as "worker2-ERROR-down" have with spaces around those hyphens, if
// that's then the level that they name. They begin with `prefix_size` bytes of a likely prefix.
fn spaced_shape(words: [u8], prefix_size: Int, message: [u8]) -> Text? {
  // The word would be a `word_before_fields` at best, and the rest of this is slow.
  klog_letter = level_clues.klog_letter(message)
  if klog_letter is not none and Clue.klog_letter.wins_over(:word_before_fields) { return none }

  (start, end) = try hyphenated_level(words, prefix_size)
  own_field = level_clues.field_level(words).map(level => OwnField { level })

  // Beside a level field, the prefix is none of the message's words.
  from = if own_field is none { 0 } else { prefix_size }
  before = shapes.shape_of(words[from..start - 1])
  if not level_words.has_room_for_level("{before} - ") { return none }

  spaced = concat([words[..start - 1], " - ", words[start..end], " - ", words[end + 1..]])
  var evidence = Evidence { shape: shapes.shape_of(spaced), klog_letter, own_field }

  // With its spaces, the word would be one of these clues.
  clue = if level_words.has_fields(before) { Clue.early_word } else { Clue.word_before_fields }
  if Clue.label_before_pino.wins_over(clue) and evidence.may_need(:label_before_pino) {
    evidence.pino_number = level_clues.pino_number(words, evidence.shape)
  }

  if evidence.outranks(clue) { none } else { evidence.shape }
}

// Where the first level in capitals that's between two hyphens starts and ends.
fn hyphenated_level(words: [u8], from: Int) -> (Int, Int)? {
  var end = from
  while words[end..].find('-') is some(offset) {
    start = end + offset + 1
    end = words.skip(start, capitals)
    if end > start and words.get(end) == '-' and level_words.is_level_word(words[start..end]) {
      return (start, end)
    }
  }

  none
}

// The sender tells kinds apart, so a sure prefix goes back in front once the level has been read.
pub fn with_sure_prefix(line: Line, text: [u8], shape: Str) -> Text {
  place = line.sure_prefix else return shape
  "{shapes.shape_of(text[place.start..place.end])} {shape}"
}
