// A run of lines or entries, from `start` up to but not including `end`.
pub data Span { start: Size, end: Size }

pub fn Span.size(self) -> Int { @end - @start }

pub fn Span.has(self, at: Int) -> Bool { @start <= at < @end }

// The spans cover 0..total in order, with no gap, no overlap and none that's empty.
pub spec fn tiles(spans: [Span], total: Int) -> Bool {
  (spans.last()?.end else 0) == total and every i in 0..spans.size {
    spans[i].start == (if i == 0 { 0 } else { spans[i - 1].end })
      and spans[i].start < spans[i].end <= total
  }
}

pub proof fn tiles_are_in_order(spans: [Span], total: Int) {
  require tiles(spans, total)
  claim every b in 0..spans.size {
    every a in 0..b { spans[a].end <= spans[b].start }
  }
}

// Cuts a sequence into runs. `joins[i]` says that item i belongs with the one before it. Both
// joining lines into entries and folding entries into bands are done this way.
pub fn runs(joins: [Bool]) -> List<Span> {
  claim tiles(result, joins.size)
  claim every run in result { run.start == 0 or not joins[run.start] }
  claim every run in result {
    every i in run.start + 1..run.end { joins[i] }
  }

  var found = List<Span>(), start: Size = 0
  for i in 0..joins.size {
    if i + 1 == joins.size or not joins[i + 1] {
      found.push(Span { start, end: i + 1 })
      start = i + 1
    }
  }

  found
}

expect runs([]).is_empty()
expect runs([true, true, false]) == [Span { start: 0, end: 2 }, Span { start: 2, end: 3 }]
