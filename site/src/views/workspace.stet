// The screen for a log that's open.
import extra/panes { Pane, Panes }

import ./between { Between }
import ./listing { Listing }
import ./strip { Strip }
import ./toolbar { Tally, Toolbar }

const side_by_side = [
  Pane { label: "Log", least: 360 },
  Pane { label: "Side panel", size: 390, least: 300, collapses: true },
]

pub view Workspace() {
  <main class="workspace">
    <Strip/>
    <Toolbar/>
    <div class="body">
      <Panes panes={side_by_side}>
        view pane(index) {
          if index == 0 { <Listing/> } else { <Between/> }
        }
      </Panes>
    </div>
    <Tally/>
  </main>
}
