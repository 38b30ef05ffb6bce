// A log that has been read: its lines, joined into entries, with each one's kind and time.
import ./colors { uncolored }
import ./entry_shapes { entry_shape }
import ./kinds { Census }
import ./learning
import ./level_clues { evidence_of, levels_of }
import ./levels { Level }
import ./lines { Line, examine_all }
import ./log_clock
import ./pace
import ./spans { Span, tiles }
import ./spelling { is_level_line, is_trace_line, spells_crash }
import ./splitting { are_lines, joined, split_lines }
import ./stamps
import ./surges { Surge, Surges, follow_the_rule }
import ./traces { is_sure_message }
import ./wording

// Each line keeps its ending, and an entry is a span of lines. The other lists have an item for
// each entry. Times and gaps are in milliseconds.
pub type Logbook {
  pub readonly lines: List<Text>,
  pub readonly entries: List<Span>,
  pub readonly census: Census,
  pub readonly times: List<Int?>,
  pub readonly gaps: List<Int>,
  pub readonly follows_silence: List<Bool>,
  pub readonly duration_ms: Int,
  pub readonly surges: Surges,
}
  claim tiles(@entries, @lines.size)
  claim @census.kind_of.size == @entries.size and @times.size == @entries.size
  claim @gaps.size == @entries.size and @follows_silence.size == @entries.size
  claim @surges.belong_to(@census)
  claim every gap in @gaps { gap >= 0 }
  claim @duration_ms == @gaps.sum()

// `now` supplies the year, for timestamps that have none.
pub fn Logbook.new(text: Str, now: Moment = Moment.epoch()) -> Logbook {
  claim joined(result.lines) == text.bytes and are_lines(result.lines)

  // No entry begins with a frame of a stack trace, unless the log itself does.
  claim every entry in result.entries {
    role = examine_all(uncolored(result.lines) else result.lines)[entry.start].role
    entry.start == 0 or not (role.marks_trace or role is :caret)
  }

  // No entry swallows a message.
  claim every entry in result.entries {
    every at in entry.start + 1..entry.end {
      not is_sure_message(examine_all(uncolored(result.lines) else result.lines), at)
    }
  }

  // The same two rules go by the bytes too, so a bug in reading a line can't take them with it.
  claim every entry in result.entries {
    entry.start == 0 or not is_trace_line(uncolored(result.lines) else result.lines, entry.start)
  }

  claim every entry in result.entries {
    every at in entry.start + 1..entry.end {
      not is_level_line(uncolored(result.lines) else result.lines, at)
    }
  }

  // An entry's kind has the level that's read from that entry's own lines, whatever is learned.
  claim every at, entry in result.entries {
    bare = uncolored(result.lines) else result.lines
    result.census.kinds[result.census.kind_of[at]].level
      == own_level(bare, examine_all(bare), entry)
  }

  // A crash never passes for routine by joining the entry above it.
  claim every at, entry in result.entries {
    every line in entry.start + 1..entry.end {
      if spells_crash((uncolored(result.lines) else result.lines)[line]) {
        result.census.kinds[result.census.kind_of[at]].level is :error
      }
    }
  }

  // Nothing spends time on the level fields of a log whose lines all have klog's letter.
  claim before level_clues.field_level(_) { not is_all_klog(split_lines(text)) }

  // The silences are just those that the rule gives. Times that are in order give exact gaps.
  claim every at in 1..result.entries.size {
    result.follows_silence[at] == pace.is_sudden(result.gaps, at)
  }

  claim result.follows_silence.first() != true
  claim if pace.are_in_order(result.times) { pace.are_gaps_of(result.gaps, result.times) }

  // The surges are just those that their rule gives, too.
  claim follow_the_rule(
    result.surges.of_kind,
    result.census.kind_of,
    surges.minutes_of(result.entries, result.gaps),
  )

  texts = split_lines(text)
  stripped = uncolored(texts)
  plain = if stripped is some(changed) { changed[..] } else { texts[..] }
  facts = examine_all(plain)
  entries = spans.runs(traces.continuations(facts))
  shapes = entries.map(entry => entry_shape(plain, facts, entry))
  patterns = learning.patterns_of(List.filled_by(entries.size, at => {
    head = entries[at].start
    entry_shapes.with_sure_prefix(facts[head], plain[head], shapes[at])
  }))

  entry_levels = levels_of(plain, facts, entries, shapes)
  times = log_clock.times_of(entries.map(entry => facts[entry.start].stamp), now)
  gaps = pace.gaps_before(times)
  census = Census(patterns, entry_levels)

  Logbook {
    lines: texts,
    surges: Surges(census, surges.minutes_of(entries, gaps)),
    entries,
    census,
    times,
    follows_silence: List.filled_by(gaps.size, entry => pace.is_silence(gaps, entry)),
    duration_ms: gaps.sum(),
    gaps,
  }
}

spec fn own_level(texts: [Text], facts: [Line], entry: Span) -> Level {
  evidence_of(texts, facts, entry, entry_shape(texts, facts, entry)).level()
}

spec fn is_all_klog(texts: [Text]) -> Bool {
  bare = uncolored(texts) else texts
  every at, line in examine_all(bare) {
    level_clues.klog_letter(bare[at].bytes[line.words_start..]) is not none
  }
}

// If it doesn't, the strip, the surges and the pauses all go by lines.
pub fn Logbook.does_time_pass(self) -> Bool { @duration_ms > 0 }

// The number that people know an entry by, which is that of its first line.
pub fn Logbook.line_number(self, entry: Size) -> Int { @entries[entry].start + 1 }

// It runs from the first of these entries that has a time to the last. It takes two times, or else
// a single entry.
pub spec fn is_time_across(times: [Int?], elapsed: Int?) -> Bool {
  ms = elapsed else return every last in 0..times.size {
    every first in 0..last + 1 {
      times[first] is none or times[last] is none or (first == last and times.size > 1)
    }
  }

  any last in 0..times.size {
    any first in 0..last + 1 {
      times[first] is some(start)
        and times[last] is some(end)
        and ms == end - start
        and (first < last or times.size == 1)
        and every at, time in times { first <= at <= last or time is none }
    }
  }
}

pub fn Logbook.elapsed_ms(self, from: Size, to: Size) -> Int? {
  require from <= to < @times.size
  claim is_time_across(@times[from..to + 1], result)

  stretch = @times[from..to + 1]
  first = try stretch.find_where(time => time is not none)
  last = try stretch.find_last_where(time => time is not none)
  if first == last and from < to { return none }
  (try stretch[last]) - (try stretch[first])
}

pub fn Logbook.entry_of_line(self, line: Int) -> Size {
  @entries.partition_point(entry => entry.end <= line)
}

// Such as "02:24:00, line 85,514".
pub fn Logbook.place_of(self, entry: Size) -> Text {
  line = "line {@line_number(entry).with_commas()}"
  if @times[entry] is some(time) { "{@time_text(time)}, {line}" } else { line }
}

// An entry's time, or its line if it has none.
pub fn Logbook.moment_of(self, entry: Size) -> Text {
  @times[entry].map(time => @time_text(time)) else @place_of(entry)
}

// The surge that an entry is the first of.
pub fn Logbook.surge_at(self, entry: Size) -> Surge? {
  @surges.of_kind[@census.kind_of[entry]].first_where(surge => surge.first == entry)
}

// Such as "From 03:10:00 to 03:11:29, 60 entries, up to 30 a minute, usually at most 1".
pub fn Logbook.surge_note(self, surge: Surge) -> Text {
  rate = if @does_time_pass() { "a minute" } else { "per 1,000 lines" }
  [
    "From {@moment_of(surge.first)} to {@moment_of(surge.last)}",
    "{surge.size.with_commas()} entries",
    "up to {surge.peak.with_commas()} {rate}",
    "usually at most {surge.usual.with_commas()}",
  ].join(", ")
}

// The time of day is enough, unless the log is so long that it comes round again.
fn Logbook.time_text(self, time: Int) -> Text {
  clock = wording.clock(time)
  if @duration_ms < stamps.day_ms { clock } else { "{wording.day(time)} {clock}" }
}
