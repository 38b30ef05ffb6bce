// The lemmas that tie the reading of a line to how it's spelled.
part of lines

proof fn has_times_of_its_end(line: [u8], from: Int) {
  require 0 <= from <= line.size and may_have_time(line[from..])
  claim may_have_time(line)
}

// No timestamp opens with an indent, a frame's first word, a level or a crash.
proof fn comes_before_any_stamp(text: [u8], start: Int) {
  require (spells_trace(text) or spells_level(text) or spells_crash(text))
    and opens_stamp(text, start)
  claim text[..start].trim().size > 0 and text[..start].trim() != "[".bytes

  first = if text[0] == '[' { 1 } else { text.skip(0, ascii_set(" \t")) }
  prove first < text.size and not text[first].is_space() and text[first] != '['
  prove not opens_stamp(text, first)
}

proof fn keeps_crash_when_trimmed(line: Str) {
  claim if spells_crash(line) { spells_crash(line.trim_end()) }
}

// A container's name is never the start of a frame, a level or a time.
proof fn is_only_a_name(line: [u8]) {
  require has_container(line)
  claim not spells_trace(line)
  claim not spells_level(line)
  claim not begins_with_time(line)
}
