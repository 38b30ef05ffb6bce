// What a trace's line and a message's level look like, byte by byte. The claims about entries use
// these words. They call none of the code that reads a line, so they can't move with a bug in it.
import time { Date }

const digits = ascii_set("0123456789")
const indents = ascii_set(" \t")
const spaces = ascii_set(" ")
const letters = ascii_set_where(c => c is 'a'..='z' | 'A'..='Z')

const name_ends =
  ascii_set_where(c => c is not 'a'..='z' | 'A'..='Z' | '0'..='9' | '-' | '_' | '.' | '@')

// A frame from Java, Node, Python or Go, or a line that leads to more of them.
pub spec fn spells_trace(text: [u8]) -> Bool {
  indent = text.skip(0, indents)
  words = text[indent..]
  if indent == 0 {
    return words.starts_with("Caused by:") or words.starts_with("Traceback (most recent call last)")
  }

  words.starts_with("at ")
    or words.starts_with("... ")
    or words.starts_with(`File "`)
    or (words.starts_with("/")
      and words.get(1) is some('a'..='z' | 'A'..='Z')
      and words.contains(".go:"))
}

// It begins with a level in capitals, which may be in brackets.
pub spec fn spells_level(text: [u8]) -> Bool {
  words = if text.starts_with("[") { text[1..] } else { text }
  begins_with_word(words, "TRACE")
    or begins_with_word(words, "DEBUG")
    or begins_with_word(words, "INFO")
    or begins_with_word(words, "WARN")
    or begins_with_word(words, "WARNING")
    or begins_with_word(words, "ERROR")
    or begins_with_word(words, "CRITICAL")
    or begins_with_word(words, "FATAL")
}

pub spec fn begins_with_word(text: [u8], word: [u8]) -> Bool {
  text.starts_with(word) and text.get(word.size) is none | some(' ' | '\t' | ':' | ']')
}

// In "FATAL-1  | up", that's only the start of Compose's prefix.
pub spec fn spells_crash(line: [u8]) -> Bool {
  (line.starts_with("FATAL") and not has_compose_prefix(line)) or line.starts_with("panic:")
}

// Something in it is written like the middle of 07:12:36, or has ten digits in a row.
pub spec fn may_have_time(line: [u8]) -> Bool {
  any at in 0..line.size { is_clock_at(line, at) or is_long_number_at(line, at) }
}

pub spec fn is_clock_at(line: [u8], colon: Int) -> Bool {
  line.get(colon) == ':' and line.get(colon + 1) is some('0'..='9') and line.get(colon + 3) == ':'
}

pub spec fn is_long_number_at(line: [u8], at: Int) -> Bool {
  0 <= at <= line.size - 10 and every i in at..at + 10 { line[i].is_digit() }
}

// The rest of a line after Compose's "web-1  | ", or else all of it.
pub spec fn after_compose(line: [u8]) -> [u8] {
  bar = line.skip(line.find_in_or_end(name_ends), spaces)
  if has_compose_prefix(line) and line.get(bar + 1) == ' ' { line[bar + 2..] } else { line }
}

pub spec fn has_compose_prefix(line: [u8]) -> Bool {
  name_end = line.find_in_or_end(name_ends)
  bar = line.skip(name_end, spaces)
  name_end < bar and line.get(bar) == '|' and is_compose_name(line[..name_end])
}

// It has a letter, and unless it begins with a small one, it isn't a level.
spec fn is_compose_name(name: [u8]) -> Bool {
  name.first() is some('a'..='z')
    or (name.first() is some('A'..='Z' | '0'..='9')
      and name.find_in(letters) is not none
      and not is_level_name(name))
}

spec fn is_level_name(name: [u8]) -> Bool {
  lower = name.lower_ascii()
  lower is "trace" | "debug" | "info" | "notice" | "warn" | "warning" | "wrn"
    or lower is "err" | "error" | "severe" | "crit" | "critical" | "fatal" | "panic" | "emerg"
    or name is "FTL"
    or name.ends_with("Error")
    or name.ends_with("Exception")
}

// It begins with a real date and time, such as 2027-01-08T03:00:00.
pub spec fn begins_with_time(text: [u8]) -> Bool {
  text.size >= 19
    and (every at in 0..19 { text[at].is_digit() == (at is not 4 | 7 | 10 | 13 | 16) })
    and text[4] == '-'
    and text[7] == '-'
    and text[10] is 'T' | ' '
    and text[13] == ':'
    and text[16] == ':'
    and Date.of(number_in(text, 0, 4), number_in(text, 5, 7), number_in(text, 8, 10)) is not none
    and number_in(text, 11, 13) < 24
    and number_in(text, 14, 16) < 60
    and number_in(text, 17, 19) < 60
}

pub spec fn number_in(text: [u8], start: Int, end: Int) -> Int {
  require 0 <= start <= end <= text.size

  if start == end {
    0
  } else {
    number_in(text, start, end - 1) * 10 + Int(text[end - 1]) - '0'
  }
}

// Where that time ends, with any fraction of a second and a Z.
pub spec fn time_end(text: [u8]) -> Int {
  has_fraction = text.get(19) is some('.' | ',') and text.get(20) is some('0'..='9')
  end = if has_fraction { text.skip(20, digits) } else { 19 }
  if text.get(end) == 'Z' { end + 1 } else { end }
}

pub spec fn after_time(text: [u8]) -> [u8]? {
  if begins_with_time(text) and text.get(time_end(text)) == ' ' {
    text[time_end(text) + 1..]
  } else {
    none
  }
}

// The rest after Kubernetes' prefix, or else all of it.
pub spec fn after_stream(text: [u8]) -> [u8] {
  if text.starts_with("stdout F ") or text.starts_with("stderr F ") { text[9..] } else { text }
}

pub spec fn is_timed_trace(text: [u8]) -> Bool {
  after_time(text) is some(rest) and spells_trace(after_stream(rest))
}

pub spec fn is_timed_level(text: [u8]) -> Bool {
  after_time(text) is some(rest) and spells_level(after_stream(rest))
}

// Its first two words are like "ERROR db:", and the line above has them too.
pub spec fn repeats_logger(text: [u8], above: [u8]) -> Bool {
  (level, some(rest)) = text.cut(' ') else return false
  name = rest.cut(' ').0
  name.ends_with(":") and above.contains(text[..level.size + 1 + name.size])
}

pub spec fn text_of(line: [u8]) -> [u8] { after_compose(line.trim_end()) }

// Behind a time, it takes a message with a level to show that an indent isn't part of the prefix.
pub spec fn is_trace_line(lines: [Text], at: Int) -> Bool {
  spells_trace(text_of(lines[at]))
    or (is_timed_trace(text_of(lines[at])) and any line in lines { is_timed_level(text_of(line)) })
}

// It begins with a time and a level, or with a level in a log that has no times.
pub spec fn is_level_line(lines: [Text], at: Int) -> Bool {
  match after_time(text_of(lines[at])) {
    some(rest) =>
      spells_level(after_stream(rest)) and (at == 0 or not repeats_logger(rest, lines[at - 1]))
    none => spells_level(text_of(lines[at]))
      and every line in lines { not may_have_time(line.trim_end()) }
  }
}

// A slip above could leave the claims true of no line at all, so these are some that they cover.
pub proof fn covers_real_lines() {
  claim spells_trace(text_of("\tat shop.Pool.take(Pool.java:12)\r\n"))
  claim spells_trace(text_of(`web-1  |   File "a.py", line 3`))
  claim spells_trace(text_of("API  | \tat a.b")) and spells_trace(text_of("2fa-1 | \tat a.b"))
  claim spells_level(text_of("ERROR | down")) and spells_crash("FATAL | down")
  claim spells_trace("\t/app/main.go:12 +0x1d")
  claim spells_level("[ERROR] db: down") and not may_have_time("[ERROR] db: down")
  claim is_timed_trace("2027-01-08T03:00:00.250Z stderr F     at f (a.js:1:2)")
  claim is_timed_level("2027-01-08 03:00:00 INFO up") and not repeats_logger("INFO up", "INFO up")
}
