// The keyboard's shortcuts, and the dialog that explains the page.
import widgets/dialog
import widgets/shortcuts { Command, Keys }

import ../state/bookmarks { Bookmark }
import ../state/viewer

pub table Shortcut | keys: Str | label: Str {
  zoom_out         | "o"       | "Zoom out, to fold more"
  zoom_in          | "i"       | "Zoom in, to fold less"
  next_new         | "n"       | "Next first appearance, surge or silence"
  previous_new     | "p"       | "Previous first appearance, surge or silence"
  next_entry       | "j"       | "Next entry"
  previous_entry   | "k"       | "Previous entry"
  bookmark_a       | "a"       | "Put bookmark A on the selected entry"
  bookmark_b       | "b"       | "Put bookmark B on the selected entry"
  mute             | "m"       | "Mute or unmute the selected entry's kind"
  search           | "/"       | "Search"
  help             | "?"       | "Help"
}

pub const all: List<Command<Shortcut>> =
  Shortcut.all.map(id => Command { id, label: id.label, keys: id.keys })

var is_helping = false

pub fn run(shortcut: Shortcut) {
  match shortcut {
    :zoom_out => zoom_by(1)
    :zoom_in => zoom_by(-1)
    :next_new => viewer.step_to_landmark(:forward)
    :previous_new => viewer.step_to_landmark(:back)
    :next_entry => viewer.step_to_neighbor(1)
    :previous_entry => viewer.step_to_neighbor(-1)
    :bookmark_a => mark_selected(:a)
    :bookmark_b => mark_selected(:b)
    :mute => mute_selected()
    :search => Window.focus("search")
    :help => @is_helping = true
  }
}

fn zoom_by(step: Int) { viewer.set_zoom(viewer.zoom_level.stepped(step)) }

fn mark_selected(bookmark: Bookmark) {
  if viewer.selected is some(entry) { bookmarks.toggle(bookmark, entry) }
}

fn mute_selected() {
  if viewer.selected is some(entry) { viewer.toggle_mute(viewer.log.census.kind_of[entry]) }
}

pub view Help() {
  if not @is_helping { return }

  <dialog.Dialog class="help-dialog" aria-label="Help" on.close={@is_helping = false}>
    // With the focus on Close, a short screen would open scrolled to the end.
    <h2 tabindex="-1" autofocus>"Reading the strip"</h2>
    <p>
      "A dot marks where a kind of message first appears, in amber for a warning and red for an "
      "error. The bars count entries. Under them, each kind has a lane that shows when it was "
      "being logged. Hatching is a sudden silence."
    </p>
    <p class="muted">
      "A triangle marks a surge, where a known kind comes at least 20 times in a minute, and over "
      "three times as often as usual. Its lane is thicker for as long as that lasts."
    </p>
    <h2>"Muting"</h2>
    <p>
      "Mute a noisy kind with the bell in its row under Kinds of message, or with M. Its entries "
      "are then folded at every zoom, but for its first appearance, the start of a surge, those "
      "beside a silence, and any that you've selected, bookmarked, found or unfolded. The strip "
      "and the report don't change, and opening a log clears the mutes."
    </p>
    <shortcuts.Sheet commands={all}/>
    <footer><button on.click={@is_helping = false}>"Close"</button></footer>
  </dialog.Dialog>
}
