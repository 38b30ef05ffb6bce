// Logs are written from messages whose levels are known, and have to read back with those.
import ./helpers { Prefix, level_in, level_words, picked, twelve_names }
import ./levels { Level }
import ./logbook { Logbook }

// Messages that have the same `family` and level are of one kind.
data Form { family: Text, text: Text, level: Level }

fn family(text: Str, routine: Str, warning: Str, error: Str) -> List<Form> {
  [(routine, Level.routine), (warning, Level.warning), (error, Level.error)].flat_map(
    ((codes, level)) => {
      codes.words().map(code => Form { family: text, text: text.replace("$", code), level })
    }
  )
}

fn forms() -> List<Form> {
  family(
    `{"level":$,"time":1799377201000,"msg":"sync by NAME has ended"}`,
    "10 20 30 35 500",
    "40",
    "50 60",
  )
    + family(`{"tank": {"level": 50}, "level": $, "error": "NAME"}`, "10 20 30", "40", "50 60")
    + family(
      `{"tank":{"level":$},"level":"info","msg":"read by NAME just now"}`,
      "30 40 50",
      "",
      "",
    )
    + family(`INFO NAME has sent {"level":$}`, "30 40 50", "", "")
    + family(`ERROR NAME has sent {"level":$}`, "", "", "30 40 50")
    + family("the tank of NAME has level=$", "30 40 50", "", "")
    + family("$0108 03:00:01.100000       1 sync.go:12] error count read by NAME", "I", "W", "E F")
    + family("the build by NAME has $0308", "I W E F", "", "")
}

// There are enough names for them to be learned as identifiers.
fn read_back(texts: [Text], prefix: Prefix) -> Logbook {
  lines = twelve_names.flat_map(name => texts.map(text => text.replace("NAME", name)))
  Logbook(lines.map(line => "{prefix.text}{line}\n").join(""))
}

test "a code tells kinds apart just when it changes the level, under every prefix" {
  prefix = each(Prefix.all)
  all = forms()
  for text in Set.of(all.map(form => form.family)) {
    chosen = all.filter(form => form.family == text)
    census = read_back(chosen.map(form => form.text), prefix).census
    expect census.kinds.size == Set.of(chosen.map(form => form.level)).size
    for at, form in chosen {
      expect (form.text, census.kind_at(at).level) == (form.text, form.level)
    }
  }
}

// Messages that have an HTTP status at the $, with the level that they name.
const with_status: List<(Text, Level)> = [
  (
    `10.0.0.1 - NAME [08/Jan/2027:03:00:01 +0000] "GET /a HTTP/1.1" $ 503 "-" "curl/8" 512`,
    :routine,
  ),
  (`INFO NAME sent "CONNECT a.com:443 HTTP/2" $`, :routine),
  (`INFO NAME sent "POST /cart" $ in 500 ms`, :routine),
  (`{"log":"it was NAME \"GET / HTTP/1.1\" $ 12"}`, :routine),
  ("INFO served to NAME status=$", :routine),
  ("WARN served to NAME with status: $.", :warning),
  (`ERROR served to NAME http.status_code="$" ms=500`, :error),
  ("DEBUG served to NAME \{'status_code': $, 'ms': 500}", :routine),
  (`{"level":30,"msg":"served to NAME at last","res":{"statusCode":$}}`, :routine),
  (`{"level": "warn", "status": "$", "by": "NAME"}`, :warning),
  (`{"log":"it was NAME {\"status\":$}"}`, :routine),
]

test "a status from 500 to 599 is an error of its own kind, and any other is ignored" (
  prefix: Prefix,
  pick: u8,
) {
  (form, named) = with_status[each(0..with_status.size)]
  statuses = [200, 500, 599, 500 + Int(pick) % 100, 404, 499, 600, 50, 5020]
  census = read_back(statuses.map(status => form.replace("$", "{status}")), prefix).census
  expect census.kind_of[..9] == [0, 1, 1, 1, 0, 0, 0, 0, 0]
  expect census.kinds.map(kind => kind.level) == [named, :error]
}

test "a number that's no HTTP status is still ignored" {
  form = each(
    "took $ ms",
    "exit status $",
    "exit_status=$",
    "status=$ms",
    "status=$.5",
    "status=ok size=$",
    `said "hello there" $ times`,
    `ran "SELECT 1" $ times`,
    `"GET /a?status=$&status=$ HTTP/1.1" 200`,
    "INFO no Http5xxError or 5xx in $",
  )
  log = Logbook("{form.replace("$", "200")}\n{form.replace("$", "502")}")
  expect log.census.kinds.map(kind => kind.level) == [:routine]
}

test "a crash makes an error of whatever message it joins, unless it's indented" {
  (crash, prefix) =
    (each("FATAL out of memory", "panic: nil map"), each(Prefix.bare, :compose, :pm2, :kubectl))
  (above, level) = each(
    ("03:00:00 INFO up", Level.routine),
    ("03:00:00 WARN slow\nSELECT 1\n  at f", Level.warning),
    (`{"level":30,"time":1799377201000}`, Level.routine),
    ("I0108 03:00:00.100000 1 a.go:12] up", Level.routine),
  )
  lines = "{above}\n  {crash}\n{above}\n{crash}\n{above}\n{above}\n{above}\n03:00:01 up\n03:00:01 up".lines()
  census = Logbook(lines.map(line => "{prefix.text}{line}\n").join("")).census
  expect [0, 1, 2].map(entry => census.kind_at(entry).level) == [level, :error, level]
}

test "a level or a status isn't lost by being taken for a process's name" {
  (word, level) =
    each(("info", Level.routine), ("WARN", Level.warning), ("status=502", Level.error))
  form = each("app[$]:", "$[main]:", "$ |", "$,took=0.5 |")
  said = if level is :error { "served" } else { "no error" }
  expect Logbook("03:00:00 {form.replace("$", word)} {said}").census.kinds[0].level == level
}

// Some have a digit, and some would be a level by themselves.
const dotted_parts: List<Text> = ["shop", "db", "v2", "a-b", "s3_failed", "café", "error", "debug"]

test "a name is one of the first five words, however many parts its dots join" (picks: List<u8>) {
  name = (picks.map(pick => picked(dotted_parts, pick)) + ["pool"]).join(".")
  for form in [
    "2027-01-08 03:00:00 - NAME - LEVEL - no error",
    "Jan  8 03:00:00 NAME app[7]: LEVEL down",
    "NAME NAME [NAME] NAME LEVEL",
    "one two three four NAME.LEVEL: down",
    "[2027-01-08 03:00:00] LEVEL NAME: info missing",
  ] {
    for (word, level) in level_words {
      line = form.replace("NAME", name).replace("LEVEL", word)

      // A level in a name still counts, if it's worse than the one that the name ends with.
      if form.contains("NAME.LEVEL") and name.contains("error") {
        expect (line, level_in(line)) == (line, :error)
      } else {
        expect (line, level_in(line)) == (line, level)
      }
    }
  }

  expect level_in("one two three four {name} WARNING") != :warning
}

// Up to five words, some of which name a level, begin the fields or have hyphens of their own.
const lead_words: List<Text> = [
  "worker2", "shop", "shop.db.pool", "on-error-hook", "[main]", "-", "info", "job=7", "level=warn",
]

type Lead = List<u8> where it.size <= 5

test "a level between hyphens is read as if they had spaces, just where it's then the line's" (
  lead: Lead,
  prefix: Prefix,
) {
  time = each("", "2027-01-08 03:00:02,123-", "I0108 03:00:02.100000 1 a.go:12] ")
  before = "{prefix.text}{time}{lead.map(pick => "{picked(lead_words, pick)} ").join("")}app2"
  for after in ["down", "job 7 is full", "down level=info", `down tank={"level":30}`] {
    is_the_level = level_in("{before} - WARN - {after}") == :warning
      and level_in("{before} - ERROR - {after}") == :error
    for word in ["INFO", "WARNING", "ERROR", "FTL"] {
      // Any other hyphens are part of one identifier, as they are in app2-x-down.
      alike = if is_the_level { "{before} - {word} - {after}" } else { "{before}-x-{after}" }
      line = "{before}-{word}-{after}"
      expect (line, Logbook(line).census.kinds) == (line, Logbook(alike).census.kinds)
    }
  }
}

test "a level between the hyphens of a collector's name isn't the line's" {
  prefix = each(Prefix.compose, :compose_time, :journal, :heroku, :pm2, :foreman, :kubectl)
  before = prefix.text.replace("web", "web-INFO-a")
  expect level_in("{before}ERROR down") == :error and level_in("{before}app2-WARN-slow") == :warning
}

test level_in {
  "[2027-01-08 03:00:01] production.ERROR: down"                 => :error
  "ERROR | 2027-01-08 03:00:01 | down"                           => :error
  `2027-01-08 03:00:01 ERROR sent {"level":"info"}`              => :error
  `{"level":"info","msg":"served","status":503}`                 => :error
  "2027-01-08 03:00:01 - shop.db.pool - INFO - error count is 0" => :routine
  "2027-01-08 03:00:01 INFO job7-ERROR-count is 0"               => :routine
  "2027-01-08 03:00:01 started on-error-hook"                    => :routine
  "2027-01-08 03:00:01 started on-Error-hook"                    => :routine
  "2027-01-08 03:00:01 started NON-ERRORS-hook"                  => :routine
  "2027-01-08 03:00:01-shop-ERROR-db conn[7]: down"              => :error
  "2027-01-08 03:00:01-ERROR-down"                               => :error
  "app-ERROR-2027-01-08 03:00:01-down"                           => :error
}
