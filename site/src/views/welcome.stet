// The first screen.
import ./opener { Opener }

pub view Welcome() {
  <main class="welcome">
    <hgroup>
      <h2>"See where something new began."</h2>
      <p>
        "This page learns a log's recurring kinds of message and folds the routine ones. "
        "What's left is each first appearance and each sudden silence."
      </p>
    </hgroup>
    <Opener/>
  </main>
}
