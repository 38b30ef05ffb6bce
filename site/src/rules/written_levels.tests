// Logs are written from messages whose levels are known, and have to read back with those.
import ./levels { Level }
import ./logbook { Logbook }
import ./whole_traces { Prefix }

// Messages that have the same `family` and level are of one kind.
data Form { family: Text, text: Text, level: Level }

fn family(text: Str, routine: Str, warning: Str, error: Str) -> List<Form> {
  [(routine, Level.routine), (warning, Level.warning), (error, Level.error)].flat_map(
    ((codes, level)) => {
      codes.words().map(code => Form { family: text, text: text.replace("$", code), level })
    }
  )
}

fn forms() -> List<Form> {
  family(
    `{"level":$,"time":1799377201000,"msg":"sync by NAME has ended"}`,
    "10 20 30 35 500",
    "40",
    "50 60",
  )
    + family(`{"tank": {"level": 50}, "level": $, "error": "NAME"}`, "10 20 30", "40", "50 60")
    + family(
      `{"tank":{"level":$},"level":"info","msg":"read by NAME just now"}`,
      "30 40 50",
      "",
      "",
    )
    + family(`INFO NAME has sent {"level":$}`, "30 40 50", "", "")
    + family(`ERROR NAME has sent {"level":$}`, "", "", "30 40 50")
    + family("the tank of NAME has level=$", "30 40 50", "", "")
    + family("$0108 03:00:01.100000       1 sync.go:12] error count read by NAME", "I", "W", "E F")
    + family("the build by NAME has $0308", "I W E F", "", "")
}

const names = "ann bob cy di ed flo gus hal ida jo kim lou"

// There are enough names for them to be learned as identifiers.
fn read_back(chosen: [Form], prefix: Prefix) -> Logbook {
  lines = names.words().list().flat_map(name => chosen.map(form => form.text.replace("NAME", name)))
  Logbook(lines.map(line => "{prefix.text}{line}\n").join(""))
}

test "a code tells kinds apart just when it changes the level, under every prefix" {
  prefix = each(Prefix.all)
  all = forms()
  for text in Set.of(all.map(form => form.family)) {
    chosen = all.filter(form => form.family == text)
    census = read_back(chosen, prefix).census
    expect census.kinds.size == Set.of(chosen.map(form => form.level)).size
    for at, form in chosen {
      expect (form.text, census.kind_at(at).level) == (form.text, form.level)
    }
  }
}
