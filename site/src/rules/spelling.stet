// What a trace's line and a message's level look like, byte by byte. The claims about entries use
// these words. They call none of the code that reads a line, so they can't move with a bug in it.

const indents = ascii_set(" \t")
const spaces = ascii_set(" ")
const name_bytes = ascii_set("abcdefghijklmnopqrstuvwxyz0123456789-_.")

// A frame from Java, Node, Python or Go, or a line that leads to more of them.
pub spec fn spells_trace(text: [u8]) -> Bool {
  indent = text.skip(0, indents)
  words = text[indent..]
  if indent == 0 {
    return words.starts_with("Caused by:") or words.starts_with("Traceback (most recent call last)")
  }

  words.starts_with("at ")
    or words.starts_with("... ")
    or words.starts_with(`File "`)
    or (words.starts_with("/")
      and words.get(1) is some('a'..='z' | 'A'..='Z')
      and words.contains(".go:"))
}

// It begins with a level in capitals, which may be in brackets.
pub spec fn spells_level(text: [u8]) -> Bool {
  words = if text.starts_with("[") { text[1..] } else { text }
  begins_with_word(words, "TRACE")
    or begins_with_word(words, "DEBUG")
    or begins_with_word(words, "INFO")
    or begins_with_word(words, "WARN")
    or begins_with_word(words, "WARNING")
    or begins_with_word(words, "ERROR")
    or begins_with_word(words, "CRITICAL")
    or begins_with_word(words, "FATAL")
}

pub spec fn begins_with_word(text: [u8], word: [u8]) -> Bool {
  text.starts_with(word) and text.get(word.size) is none | some(' ' | '\t' | ':' | ']')
}

// Something in it is written like the middle of 07:12:36, or has ten digits in a row.
pub spec fn may_have_time(line: [u8]) -> Bool {
  any at in 0..line.size { is_clock_at(line, at) or is_long_number_at(line, at) }
}

pub spec fn is_clock_at(line: [u8], colon: Int) -> Bool {
  line.get(colon) == ':' and line.get(colon + 1) is some('0'..='9') and line.get(colon + 3) == ':'
}

pub spec fn is_long_number_at(line: [u8], at: Int) -> Bool {
  0 <= at <= line.size - 10 and every i in at..at + 10 { line[i].is_digit() }
}

// The rest of a line after Compose's "web-1  | ", or else all of it.
pub spec fn after_container(line: [u8]) -> [u8] {
  name_end = line.skip(0, name_bytes)
  bar = line.skip(name_end, spaces)
  has_one = name_end < bar and line[0] is 'a'..='z' and line[bar..].starts_with("| ")
  if has_one { line[bar + 2..] } else { line }
}

pub spec fn is_trace_line(lines: [Text], at: Int) -> Bool {
  spells_trace(after_container(lines[at].trim_end()))
}

// It begins with a level, in a log that has no times.
pub spec fn is_level_line(lines: [Text], at: Int) -> Bool {
  spells_level(after_container(lines[at].trim_end()))
    and every line in lines { not may_have_time(line.trim_end()) }
}
