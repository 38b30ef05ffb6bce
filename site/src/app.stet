import icons { Icon }
import widgets/dialog
import widgets/shortcuts
import widgets/toasts
import widgets/tooltips

import ./state/loader
import ./state/viewer
import ./views/commands
import ./views/opener { Opener }
import ./views/welcome { Welcome }
import ./views/workspace { Workspace }

view Page() {
  var listener = shortcuts.Listener()
  live has_log = viewer.edition > 0

  // Once a log is open, a stray paste mustn't replace it.
  fn paste(event: TextEvent) {
    if @has_log or event.in_text_field or not event.files.is_empty() { return }
    loader.open(:pasted(event.text))
  }

  // Without this, a browser would leave the page to show the file. The dialog shows how it goes.
  fn take_drop(event: TextEvent) {
    if event.files.is_empty() { return }
    loader.set_choosing(@has_log)
    loader.open_first(event.files)
  }

  fn press(event: KeyEvent) {
    if @has_log and @listener.press(event, commands.all) is some(shortcut) {
      commands.run(shortcut)
    }
  }

  <div class="app" on.paste={paste(event)} on.drop={take_drop(event)} on.keydown={press(event)}>
    <header class="top-bar dark">
      <h1><Icon name={icons.chart_no_axes_gantt}/>"Log Overview Strip"</h1>
      if @has_log {
        <span class="log-name muted wide-only">{viewer.name}</span>
        <button class="small end" on.click={loader.set_choosing(true)}>"Open a log"</button>
        <button class="small icon" aria-label="Help" on.click={commands.run(:help)}>
          <Icon name={icons.circle_question_mark}/>
        </button>
      }
    </header>
    if @has_log { <Workspace key={viewer.edition}/> } else { <Welcome/> }
    if loader.is_choosing { <OpenDialog/> }
    <commands.Help/>
    <toasts.ToastList/>
    <tooltips.Tooltips/>
  </div>
}

view OpenDialog() {
  <dialog.Dialog
    class="open-dialog"
    aria-label="Open another log"
    on.close={loader.set_choosing(false)}
  >
    <h2>"Open another log"</h2>
    <Opener/>
    <footer><button on.click={loader.set_choosing(false)}>"Cancel"</button></footer>
  </dialog.Dialog>
}
