// The screen for a log that's open.
import ./listing { Listing }
import ./toolbar { Tally, Toolbar }

pub view Workspace() {
  <main class="workspace">
    <Toolbar/>
    <div class="body"><Listing/></div>
    <Tally/>
  </main>
}
