// What a band says about the entries that it hides.
import ./levels { Level }
import ./logbook { Logbook }
import ./spans { Span }

// `commonest` is the kind that has most of the entries. The counts are of entries too.
pub data Summary { kinds: Int, commonest: Size, warnings: Int, errors: Int, elapsed_ms: Int? }

pub fn summarize(log: Logbook, entries: Span) -> Summary {
  var counts = Map<Size, Int>()
  for kind in log.census.kind_of[entries.start..entries.end] { counts.get_or_insert(kind, 0) += 1 }

  Summary {
    kinds: counts.size,
    commonest: counts.keys().max_by(kind => counts[kind]) else panic("a band is never empty"),
    warnings: count_at(log, counts, :warning),
    errors: count_at(log, counts, :error),
    elapsed_ms: log.elapsed_ms(entries.start, entries.end - 1),
  }
}

fn count_at(log: Logbook, counts: Map<Size, Int>, level: Level) -> Int {
  counts.keys().filter(kind => log.census.kinds[kind].level == level).sum(kind => counts[kind])
}
