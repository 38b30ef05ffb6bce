// The screen for a log that's open.
import ./listing { Listing }
import ./strip { Strip }
import ./toolbar { Tally, Toolbar }

pub view Workspace() {
  <main class="workspace">
    <Strip/>
    <Toolbar/>
    <div class="body"><Listing/></div>
    <Tally/>
  </main>
}
