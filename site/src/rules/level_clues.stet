// The clues to a level that are read from an entry's own lines, since its shape may have lost a
// number or a quote. levels.stet ranks them.
import ./characters { digits }
import ./field_search { Field }
import ./field_values { bare_digits_at }
import ./level_words
import ./levels { Evidence, Level, OwnField, pino_name }
import ./lines { Line }
import ./shapes
import ./spans { Span }
import ./spelling { spells_crash }

const quotes = ascii_set(`"'`)

// `entry_shapes` has the shape of each entry.
pub fn levels_of(
  texts: [Text],
  facts: [Line],
  entries: [Span],
  entry_shapes: [Text],
) -> List<Level> {
  proved require entry_shapes.size == entries.size and facts.size == texts.size
  proved require every entry in entries { entry.end <= texts.size }
  claim result.size == entries.size
  claim every at, entry in entries {
    result[at] == evidence_of(texts, facts, entry, entry_shapes[at]).level()
  }

  claim every at, entry in entries {
    every line in entry.start + 1..entry.end {
      if spells_crash(texts[line]) and facts[line].words_start == 0 { result[at] is :error }
    }
  }

  // The same evidence is never judged twice, whatever order the entries come in.
  claim before Evidence.level(evidence) { Evidence.level(evidence) never called }

  // Most entries are repeats, so this remembers the few ways that each shape has been judged. In a
  // browser, that's quicker than a map whose key is all of the evidence.
  var known = Map<Text, List<(Evidence, Level)>>(), found = List<Level>()
  for at, entry in entries {
    invariant every _, judged in known {
      every (seen, level) in judged {
        level == seen.level() and (level is :error or not seen.has_crash)
      }
    }

    invariant every Evidence.level(seen) returned level {
      known.get(seen.shape) is some(judged) and judged.has((seen, level))
    }

    evidence = evidence_of(texts, facts, entry, entry_shapes[at])
    edit judged = known.get_or_insert(evidence.shape, [])
    if judged.first_where(((seen, _)) => seen == evidence) is some((_, level)) {
      found.push(level)
    } else {
      level = evidence.level()
      judged.push((evidence, level))
      found.push(level)
    }
  }

  found
}

pub fn evidence_of(texts: [Text], facts: [Line], entry: Span, shape: Str) -> Evidence {
  // A line isn't searched for a field once the entry's lines have given a stronger clue.
  claim if result.has_crash or result.klog_letter is not none { field_level never called }
  claim if result.has_crash or result.klog_letter is not none or result.own_field is not none {
    pino_number never called
  }

  // What's left out never changes the level.
  spec head = texts[entry.start].bytes
  claim result.level()
    == Evidence {
      shape,
      has_crash: is_joined_by_crash(texts, facts, entry),
      klog_letter: klog_letter(head[facts[entry.start].words_start..]),
      own_field: own_field_of(facts[entry.start], head, shape),
      pino_number: pino_number(head, shape),
    }.level()

  (line, text) = (facts[entry.start], texts[entry.start].bytes)
  var evidence = Evidence {
    shape,
    has_crash: is_joined_by_crash(texts, facts, entry),
    klog_letter: klog_letter(text[line.words_start..]),
  }

  // Searching a line is slow, so each search asks about the strongest clue that depends on it.
  if evidence.may_need(:word_before_fields) { evidence.own_field = own_field_of(line, text, shape) }
  if evidence.may_need(:label_before_pino) { evidence.pino_number = pino_number(text, shape) }
  evidence
}

fn is_joined_by_crash(texts: [Text], facts: [Line], entry: Span) -> Bool {
  for at in entry.start + 1..entry.end {
    words = texts[at].bytes[facts[at].words_start..]
    if words.starts_with("FATAL") or words.starts_with("panic:") { return true }
  }

  false
}

// klog begins a message with a letter for its level and then the date, as in "W0108 03:00:00".
pub fn klog_letter(words: [u8]) -> Level? {
  if words.get(5) != ' ' or words.get(8) != ':' or words.skip(1, digits) != 5 { return none }
  match words[0] {
    'I' => :routine
    'W' => :warning
    'E' | 'F' => :error
    else => none
  }
}

// Words that only look like a prefix may hold the field, as in "level=error | down".
fn own_field_of(line: Line, text: [u8], shape: Str) -> OwnField? {
  is_json = text.get(line.words_start) == '{' and not text[..line.words_start].has('=')
  from = if is_json { line.words_start } else { line.sure_prefix?.end else 0 }
  level = try field_level(text[from..])

  // Most such lines have no words before their fields, which is quick to see.
  likely = line.likely_prefix(text)
  if level_words.has_no_words_before_fields(text[likely.end..]) { return OwnField { level } }
  prefix = shapes.shape_of(text[likely.start..likely.end])
  OwnField { level, words_before: level_words.before_fields(shape).trim_prefix(prefix) }
}

// The level in the first of a text's own level fields that holds one.
pub fn field_level(text: [u8]) -> Level? {
  if not level_words.has_label(text) { return none }
  field_search.first_own(text, level_words.labels, field => value_level(text, field))
}

fn value_level(text: [u8], field: Field) -> Level? {
  if field.name == pino_name.bytes
      and field.is_inside
      and text.get(field.start) is some('0'..='9') {
    return numbered(text, field.start)
  }

  level_words.leading_word(text[text.skip(field.start, quotes)..])
}

// This is for a line with no level field of its own, so pino's object may be another field's value.
pub fn pino_number(text: [u8], shape: Str) -> Level? {
  if not shape.contains(pino_name) { return none }
  numbered(text, try field_search.first_in_one_brace(text, pino_name))
}

fn numbered(text: [u8], start: Int) -> Level? {
  match try bare_digits_at(text, start) {
    "10" | "20" | "30" => :routine
    "40" => :warning
    "50" | "60" => :error
    else => none
  }
}
