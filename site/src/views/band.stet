// A row that stands for a run of folded entries.
import icons { Icon }

import ../rules/bands
import ../rules/folding { Row }
import ../rules/spans { Span }
import ../rules/wording { counted }
import ../state/viewer
import ./kind_label { short_pattern }

// How many entries a peek at either end of a long band unfolds.
const peek = 20

pub view Band(row: Row) {
  live summary = bands.summarize(viewer.log, row.entries)

  (start, end) = (row.entries.start, row.entries.end)
  (first, last) = ((row.lines.start + 1).with_commas(), row.lines.end.with_commas())
  range = if row.lines.size() == 1 { "line {first}" } else { "lines {first} to {last}" }

  <div class="band">
    <button class="plain unfold" aria-label="Unfold {range}" on.click={viewer.unfold(row.entries)}>
      <Icon name={icons.chevrons_up_down}/>
      <b class="band-count">{counted(row.lines.size(), "line")}</b>
      if @summary.elapsed_ms is some(ms) and ms > 0 {
        <span class="lasting">"over {wording.duration(ms)}"</span>
      }
      if @summary.errors > 0 {
        <span class="tally level-error">{counted(@summary.errors, "error")}</span>
      }
      if @summary.warnings > 0 {
        <span class="tally level-warning">{counted(@summary.warnings, "warning")}</span>
      }
      <span class="gist">
        if @summary.kinds == 1 { "all " } else { "{counted(@summary.kinds, "kind")}, led by " }
        <span class="pattern">{short_pattern(@summary.commonest)}</span>
      </span>
    </button>
    if row.entries.size() > 2 * peek {
      <button
        class="plain peek"
        aria-label="First {peek} of {range}"
        on.click={viewer.unfold(Span { start, end: start + peek })}
      >
        "First {peek}"
      </button>
      <button
        class="plain peek"
        aria-label="Last {peek} of {range}"
        on.click={viewer.unfold(Span { start: end - peek, end })}
      >
        "Last {peek}"
      </button>
    }
  </div>
}
