// Logs are written from entries that are known, in every form, and have to read back as those.
import ./helpers { Prefix, picked }
import ./logbook { Logbook }
import ./trace_examples { Example }

// Some of these look much like a line of a trace.
table Message | text: Str {
  tick        | "INFO tick 1"
  failure     | "ERROR order failed"
  padded      | " WARN slow"
  wide        | "   ERROR down"
  bracketed   | "[error] db: down"
  unlabeled   | "order failed"
  word        | "stopping"
  tagged      | "worker: started"
  refusal     | "Error: refused"
  quoting     | "Request failed: TypeError: no cart"
  like_frame  | "at least one replica is down (db-2)"
  numbered    | "#2 is next in line"
  crash       | "panic: bad address"
}

// What the program itself puts on its messages.
table Time | text: Str {
  untimed  | ""
  dated    | "2027-01-08 07:00:00 "
  clock    | "[07:00:00] "
  weekday  | "[Thu Jan 07 23:59:58.100 2027] "
}

data Entry { message: Message, example: Example? = none }

fn Entry.lines(self, time: Time) -> List<Text> {
  below = @example.map(example => "\n{example.text}") else ""
  text = "{time.text}{@message.text}{below}"
  text.split('\n').map(line => "{line}")
}

// A log that has been through an editor may have lost the spaces that ended its lines.
fn read_back(
  entries: [Entry],
  prefix: Prefix,
  time: Time,
  is_edited: Bool = false,
  service: Str = "web-1",
) -> Logbook {
  before = prefix.text.replace("web-1", service)
  lines = entries.flat_map(entry => entry.lines(time)).map(line => "{before}{line}")
  Logbook(lines.map(line => if is_edited { "{line.trim_end()}\r\n" } else { "{line}\n" }).join(""))
}

fn expect_whole(entries: [Entry], log: Logbook) {
  expect log.entries.map(entry => entry.size()) == entries.map(entry => entry.lines(:untimed).size)
}

test "each trace is whole, and ends before the next message, under every prefix" {
  (example, prefix, time) = (each(Example.all), each(Prefix.all), each(Time.all))
  entries =
    Message.all.flat_map(message => { [Entry { message: :failure, example }, Entry { message }] })
  expect_whole(entries, read_back(entries, prefix, time))
}

test "the program's own times settle what the text can't, under every prefix" {
  lines = [
    "07:00:00 ERROR job failed",
    "Traceback (most recent call last):",
    `  File "a.py", line 3, in f`,
    "sqlalchemy.exc.IntegrityError: duplicate key",
    "DETAIL:  Key (id)=(4) already exists.",
    "",
    "[SQL: INSERT INTO orders]",
    "07:00:01 tick",
    "07:00:02 Error: refused",
    "    at f (a.js:1:2)",
    "07:00:03 order failed",
    "Card Declined: no funds",
    "    at f (a.js:1:2)",
    "07:00:04 tick",
  ]
  prefix = each(Prefix.all)
  log = Logbook(lines.map(line => "{prefix.text}{line}").join("\n"))
  expect log.entries.map(entry => entry.size()) == [7, 1, 2, 3, 1]
}

// With no times or levels, the lines below "Error: refused" or a panic read as its text running on,
// if they lead to a trace that could be its own. README.md gives this limit.
fn is_unsettled(entries: [Entry]) -> Bool {
  var is_in_error = false, is_in_panic = false
  for entry in entries {
    match entry.message {
      :tick | :failure | :padded | :wide | :bracketed => (is_in_error, is_in_panic) = (false, false)
      :refusal => is_in_error = true
      :crash => is_in_panic = entry.example is none
      else => {}
    }

    example = entry.example else continue
    if is_in_error and example is :java_short_name | :node_any_name { return true }
    if is_in_panic and example is :go_signal | :go_recovered { return true }
    (is_in_error, is_in_panic) = (false, false)
  }

  false
}

test "any messages and traces read back as the entries that were written" (
  entries: List<Entry>,
  prefix: Prefix,
  time: Time,
  is_edited: Bool,
) {
  log = read_back(entries, prefix, time, is_edited: is_edited)
  expect log.entries == read_back(entries, :bare, time).entries
  if time is not :untimed or not is_unsettled(entries) { expect_whole(entries, log) }
}

// Pieces of a process's name. Some look like a level, an exception or a part of a time.
const name_parts: List<Text> = [
  "api", "API", "error", "INFO", "debug", "TypeError", "at", "3", "sat", "é", "-", "_", ".",
  "a-name-that-is-long-enough-to-put-the-time-far-along",
]

test "whatever its process is called, a prefix changes no entry, kind or level" (
  entries: List<Entry>,
  time: Time,
  picks: (u8, u8?, u8?),
) {
  prefix = each(Prefix.heroku, :pm2, :pm2_time, :foreman, :kubectl, :kubectl_time)
  name = [some(picks.0), picks.1, picks.2].filter_map(pick => picked(name_parts, try pick)).join("")
  lines = entries.flat_map(entry => entry.lines(time))
  log = Logbook(lines.map(line => "{prefix.text.replace("web", name)}{line}\n").join(""))
  bare = read_back(entries, :bare, time)
  expect log.entries == bare.entries
  expect log.census.kind_of == bare.census.kind_of
  expect log.census.kinds.map(kind => kind.level) == bare.census.kinds.map(kind => kind.level)
}

// Some of these begin like a level, a crash or a date.
const service_starts: List<Text> = [
  "api", "API", "2fa", "Shop_Web.1", "7-a", "FATAL-", "INFO2", "Alert", "Sat", "Error.",
]

test "whatever its Compose service is called, a trace begins and ends at the same lines" (
  entries: List<Entry>,
  time: Time,
  picks: (u8, u8?, u8?),
  is_edited: Bool,
) {
  prefix = each(Prefix.compose, :compose_time)
  start = picked(service_starts, picks.0)
  rest = [picks.1, picks.2].filter_map(pick => picked(name_parts, try pick)).join("")
  expected = read_back(entries, :bare, time).entries
  for name in [start, "{start}{rest}@node"] {
    log = read_back(entries, prefix, time, is_edited: is_edited, service: name)
    expect (name, log.entries) == (name, expected)
  }
}

test "a level or a time before a bar isn't a container's name" {
  word =
    each("ERROR", "Error", "FTL", "TypeError", "[ERROR]", "ERROR[main]", "7\tERROR", "Level=error")
  expect Logbook("{word} | 2027-01-08 03:00:01 | down").census.kinds[0].level == :error
  expect Logbook("1799377200 | up\n1799377207 | up").duration_ms == 7000
}

test "the same message from two processes is two kinds, unless only their numbers differ" {
  prefix = each(Prefix.heroku, :pm2, :pm2_time, :foreman, :kubectl, :kubectl_time)
  lines = ["web-1", "web-2", "db"].map(name => "{prefix.text.replace("web", name)}ERROR down")
  expect Logbook(lines.join("\n")).census.kind_of == [0, 0, 1]
}

test "a terminal's colors change neither the entries nor their kinds" (
  entries: List<Entry>,
  prefix: Prefix,
  time: Time,
) {
  lines = entries.flat_map(entry => entry.lines(time))
  (on, off) = each(
    ("\u{1b}[0;90m", "\u{1b}[m"),
    ("\u{1b}[01;31m\u{1b}[K", "\u{1b}[m\u{1b}[K"),  // grep
    ("\u{1b}[38:5:196m", "\u{1b}(B\u{1b}[m"),       // tput
  )
  text = lines.map(line => "\u{1b}[36m{prefix.text}{on}{line}{off}\n").join("")
  (colored, plain) = (Logbook(text), read_back(entries, prefix, time))
  expect colored.entries == plain.entries
  expect colored.census == plain.census
  expect colored.times == plain.times
}

// Entries with WHAT in each place that says what went wrong, and WHERE in the frames.
table Failure   | text: Str {
  indented      | "  WHAT is down"
  above_frames  | "  WHAT is down\n  Error: x\n    at WHERE (a.js:1:2)"
  indented_name | "  System.WHATException: x\n     at Shop.WHERE()"
  dotnet_inner  | "System.Exception: x\n ---> System.WHATException: y\n   at Shop.WHERE()"
  java_cause    | "a.Gone: x\n\tat a.WHERE(A.java:1)\nCaused by: a.WHAT: y"
  java_nested   | "a.Gone: x\n\tat a.WHERE(A.java:1)\n\tCaused by: a.WHAT: y"
  suppressed    | "a.Gone: x\n\tat a.WHERE(A.java:1)\n\tSuppressed: a.WHAT: y"
  node_cause    | "TypeError: fetch failed\n    at WHERE (a.js:1:2) \{\n  [cause]: Error: WHAT\n}"
  node_uncaught | "/app/a.js:1\n  throw e;\n  ^\n\nError: WHAT\n    at WHERE (a.js:1:2)"
  python        | "  File \"a.py\", line 3, in f\n    WHERE()\nWHATError: x"
  python_group  | "  + Exception Group Traceback\n  |     WHERE: int = 1\n    | WHATError: x"
}

test "an entry's kind goes by what went wrong, however it's indented, and not by its frames" {
  (failure, time) = (each(Failure.all), each(Time.all))
  entry = "{time.text}ERROR order failed\n{failure.text}\n"
  entries = [("Disk", "pay"), ("Disk", "ship"), ("Memory", "pay")].map(
    ((what, place)) => entry.replace("WHAT", what).replace("WHERE", place)
  )
  expect Logbook(entries.join("")).census.kind_of == [0, 0, 1]
}

test "an entry that's pasted by itself is whole" {
  (example, message) = (each(Example.all), each(Message.all))
  entries = [Entry { message, example }]
  for prefix in Prefix.all {
    if not is_unsettled(entries) { expect_whole(entries, read_back(entries, prefix, :untimed)) }
  }
}

test "no prefix changes a trace that has the program's time, level and logger on each line" {
  text = "order failed\n{each(Example.all).text}"
  lines = text.lines().map(line => "07:00:00 ERROR app: {line}") + ["07:00:01 INFO up"]
  for prefix in Prefix.all {
    expect Logbook(lines.map(line => "{prefix.text}{line}").join("\n")).entries
      == Logbook(lines.join("\n")).entries
  }
}
