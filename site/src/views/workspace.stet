// The screen for a log that's open.
import extra/panes { Pane, Panes }
import widgets/tabs

import ../state/bookmarks
import ./between { Between }
import ./kinds_table { KindsTable }
import ./listing { Listing }
import ./strip { Strip }
import ./toolbar { Tally, Toolbar }

const side_by_side = [
  Pane { label: "Log", least: 420 },
  Pane { label: "Side panel", size: 400, least: 300, collapses: true },
]

const stacked = [
  Pane { label: "Log", least: 200 },
  Pane { label: "Side panel", size: 200, least: 90, collapses: true },
]

// This matches the style sheets.
const narrow_screen = "(width < 760px)"

pub view Workspace() {
  var is_narrow = Window.matches_media(narrow_screen)

  task follow_width {
    loop {
      await Window.wait_for(["resize"])
      @is_narrow = Window.matches_media(narrow_screen)
    }
  }

  <main class="workspace">
    <Strip/>
    <div class="body">
      <Panes panes={if @is_narrow { stacked } else { side_by_side }} is_stacked={@is_narrow}>
        view pane(index) {
          <div class="column">
            if index == 0 {
              <Toolbar/>
              <Listing/>
            } else {
              <SidePanel/>
            }
          </div>
        }
      </Panes>
    </div>
    <Tally/>
  </main>
}

table Panel | title: Str {
  kinds     | "Kinds of message"
  between   | "Between bookmarks"
}

view SidePanel() {
  var shown = Panel.kinds

  task follow_bookmarks {
    restart on bookmarks.places

    if bookmarks.places.size > 0 { @shown = :between }
  }

  <tabs.Tabs
    id="side"
    class="side-tabs"
    aria-label="Side panel"
    items={Panel.all}
    selected={@shown}
    on.select={@shown = value}
  >
    view label(panel) { {panel.title} }
  </tabs.Tabs>
  <tabs.Panel id="side" class="side-content">
    match @shown {
      :kinds => <KindsTable/>
      :between => <Between/>
    }
  </tabs.Panel>
}
