// The first screen.
import ../rules/logbook { Logbook }
import ../rules/overview { Overview }
import ../rules/scale { Scale }
import ../sample/sample
import ./opener { Opener }
import ./plot { Plot }

// The sample's story in fewer lines, which is worked out when the page is built.
const preview = overview_of(Logbook(sample.log_text(20_000)))

fn overview_of(log: Logbook) -> Overview { Overview(log, Scale(log, :time)) }

pub view Welcome() {
  <main class="welcome">
    <hgroup>
      <h2>"See where something new began."</h2>
      <p>
        "This page learns a log's recurring kinds of message and folds the routine ones. "
        "What's left is each first appearance and each sudden silence."
      </p>
    </hgroup>
    <figure class="dark">
      <Plot picture={preview}></Plot>
      <figcaption>
        "Two hours of an outage. Each lane is one kind of message, a dot marks where a new kind "
        "begins, and the hatching is a silence."
      </figcaption>
    </figure>
    <Opener/>
  </main>
}
