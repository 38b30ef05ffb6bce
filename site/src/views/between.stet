// What happened between the two bookmarks.
import icons { Icon }
import widgets/toasts

import ../rules/report { Finding, Heading, Report }
import ../rules/wording { counted }
import ../state/bookmarks { Bookmark }
import ../state/viewer
import ./kind_label { KindLabel }

pub view Between() {
  <div class="between">
    <div class="ends">
      for bookmark in Bookmark.all { <End bookmark={bookmark}/> }
    </div>
    if bookmarks.pair is some((a, b)) {
      <Results a={a} b={b}/>
    } else {
      <p class="muted">
        "Set both bookmarks to see the time between them, and the kinds of message that began, surged, stopped or paused."
      </p>
      <p class="muted">"Drag across the strip, or use the A and B beside any line."</p>
    }
  </div>
}

view End(bookmark: Bookmark) {
  place = bookmarks.places.get(bookmark)

  <button
    class="small"
    disabled={place is none}
    on.click={if place is some(entry) { viewer.go_to(entry) }}
  >
    <b>{bookmark.letter}</b>
    <span>
      if place is some(entry) { {viewer.log.place_of(entry)} } else { "Not set" }
    </span>
  </button>
}

view Results(a: Size, b: Size) {
  live summary = Report(viewer.log, a, b)

  <div class="elapsed">
    <p>
      <strong>
        if @summary.elapsed_ms is some(ms) { {wording.duration(ms)} } else { "No timestamps" }
      </strong>
      <span class="muted">{counted(@summary.lines, "line")}</span>
    </p>
    <button
      class="small icon"
      aria-label="Copy summary"
      data-tip="Copy summary"
      on.click={await copy_text(@summary.as_text(viewer.log))}
    >
      <Icon name={icons.copy_icon}/>
    </button>
    <button
      class="small icon"
      aria-label="Clear bookmarks"
      data-tip="Clear bookmarks"
      on.click={bookmarks.clear()}
    >
      <Icon name={icons.x}/>
    </button>
  </div>
  <p>{@summary.totals()}</p>
  for heading in Heading.all {
    <Findings heading={heading} findings={@summary.under(heading)}/>
  }
}

fn copy_text(text: Str) {
  if await Clipboard.write(text) {
    toasts.show("Copied the summary.", kind: :success)
  } else {
    toasts.show("This browser wouldn't copy it.", kind: :error)
  }
}

view Findings(heading: Heading, findings: List<Finding>) {
  if findings.is_empty() { return }

  <section class="findings-{heading.name}">
    <h3>{heading.title} <span class="badge">{findings.size.with_commas()}</span></h3>
    for finding in findings row_height 60 {
      <button class="plain finding" on.click={viewer.go_to(finding.entry)}>
        <KindLabel id={finding.kind}/>
        <small class="muted">{finding.note}</small>
      </button>
    }
  </section>
}
