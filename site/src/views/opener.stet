// The ways to open a log, which the first screen and a dialog both offer.
import icons { Icon }
import uploads

import ../state/loader

pub view Opener() {
  var draft = ""

  // A field would take seconds to lay out a huge log, so one that's pasted goes straight through.
  fn paste(event: TextEvent) {
    if not @draft.is_blank() or not event.files.is_empty() { return }
    event.prevent_default()
    loader.open(:pasted(event.text))
  }

  <uploads.DropZone class="opener" on.files={loader.open_first(value)}>
    <textarea
      aria-label="Log text"
      placeholder="Paste a log here, or drop a file"
      spellcheck="false"
      autofocus
      value={edit @draft}
      on.paste={paste(event)}
    ></textarea>
    <div class="row">
      if @draft.is_blank() {
        <button class="primary" on.click={loader.open(:sample)}>
          <Icon name={icons.play}/>
          "Explore a {loader.sample_lines.with_commas()}-line outage"
        </button>
      } else {
        <button class="primary" on.click={loader.open(:pasted(@draft))}>"Read this log"</button>
      }
      <uploads.FileButton multiple={false} on.files={loader.open_first(value)}>
        <Icon name={icons.folder_open}/>
        "Choose a file"
      </uploads.FileButton>
      <span class="end row muted" role="status">
        if loader.open.running {
          <span class="spinner"></span>
          "Reading the log…"
        } else {
          "Your log never leaves this browser."
        }
      </span>
    </div>
    if not loader.problem.is_empty() { <p class="alert danger" role="alert">{loader.problem}</p> }
  </uploads.DropZone>
}
