// Lines are written from fields that are known, and no other field may pass for a line's own.
import ./helpers { Prefix, level_in, level_words, picked }
import ./levels { Level }
import ./logbook { Logbook }

// The fields in a drawn order, with the line's own at a drawn place among them.
fn mixed(others: [Text], picks: [u8], own: Str, place: u8) -> List<Text> {
  var fields = picks.map(pick => picked(others, pick))
  fields.insert(Int(place) % (fields.size + 1), own)
  fields
}

// Each has another level at its $.
const json_decoys: List<Text> = [
  `"msg":"$"`,
  `"msg":"stock level too low"`,
  `"msg":"level"`,
  `"msg":"set level=$ for db"`,
  `"msg":"a-$-b } { [ ' \\"`,
  `"log":"{\"level\":\"$\"}"`,
  `"user":"a\",\"level\":\"$"`,
  `"cfg":{"level":"$"}`,
  `"cfg": [{"a": "]", "severity": "$"}, "lvl", "$"]`,
  `"tank":{"level":40}`,
  `"water level":"$"`,
  `"log.level":"$"`,
  `"severity":"high"`,
]

const logfmt_decoys: List<Text> = [
  "msg=$",
  "msg=level",
  "msg=",
  "msg=it's",
  `size=5"`,
  "mood=:(",
  `msg="stock level too low"`,
  `msg="set level=$ for db"`,
  "msg='set lvl=$ for db'",
  `user="a\" level=$"`,
  "job=a-$-b",
  "set=level=$",
  "url=/a?level=$&lvl=$",
  "labels=app=a,level=$",
  `cfg={"level":"$"}`,
  "cfg=Config(a=1, level=$)",
  "cfg=map[a:1 level:$]",
  "log.level=$",
  "severity=high",
]

// With no pid, syslog's names can't be told from a message's first words, as in "error db:".
fn named(prefix: Prefix, name: Str) -> Text {
  if prefix is :syslog { prefix.text } else { prefix.text.replace("-1", "").replace("web", name) }
}

test "no other field's value, and no name in a prefix, changes what a level field gives" (
  picks: List<u8>,
  place: u8,
  prefix: Prefix,
) {
  set_time_limit(120s)
  name = each("level", "lvl", "severity")
  for (word, level) in level_words {
    for (other, _) in level_words {
      json = mixed(json_decoys, picks, "\"{name}\":\"{word}\"", place)
      logfmt = mixed(logfmt_decoys, picks, "{name}={word}", place)
      before = named(prefix, other.lower_ascii())
      for fields in ["\{{json.join(",")}}", "\{ {json.join(", ")} }", logfmt.join(" ")] {
        line = "{before}{fields.replace("$", other)}"
        expect (line, level_in(line)) == (line, level)
      }
    }
  }
}

test "nor what pino's number gives" (picks: List<u8>, place: u8) {
  (number, level) = each((30, Level.routine), (40, Level.warning), (50, Level.error))
  fields = mixed(json_decoys, picks, "\"level\":{number}", place).join(",")
  for (other, _) in level_words {
    line = "{other.lower_ascii()}  | \{{fields.replace("$", other)}}"
    expect (line, level_in(line)) == (line, level)
  }
}

test "the message's own level before all its fields outranks them, and so does a 5xx" (
  picks: List<u8>,
  place: u8,
  prefix: Prefix,
) {
  for (word, level) in level_words {
    for (other, _) in level_words {
      fields = mixed(logfmt_decoys, picks, "level=$", place).join(" ").replace("$", other)
      expect level_in("{prefix.text}shop.db {word} sent {fields}") == level
      expect level_in("{prefix.text}status=503 {fields}") == :error
    }
  }
}

test level_in {
  `a=1,msg="stock level low",level=error`          => :error
  `{'msg': 'level debug', 'level': 'error'}`       => :error
  `{"msg"=>"level debug", "level"=>"error"}`       => :error
  `[note="level low"] [level=error] down`          => :error
  `got {"level":"debug"} level=error`              => :error
  `{"msg":"level low","level":"error","a":"cut`    => :error
  `level=error | 2027-01-08 03:00:00 | down`       => :error
  `level=error | {"level":"info"}`                 => :error
  `03:00:00 level=error body[7]: {"level":"info"}` => :error
  `DEBUG | {"level":50}`                           => :routine
}

test "a line with no level field of its own goes by the word after any that's called level" {
  line = each(
    `{"log":"{\"msg\":\"a b c d\",\"level\":\"error\"}"}`,
    `{"msg":"a b c d","log.level":"error"}`,
    `msg=read tank={"level":50}`,
    `{"level":3,"message":"Error: down"}`,
  )
  expect level_in(line) == :error
}

test "a summary adds no level to a pattern whose own field shows it" {
  line = `{"msg":"stock level too low","level":"error"}`
  expect Logbook(line).census.kinds[0].as_text() == line
}

const time_decoys: List<Text> = [
  "took=00:00:05",
  "expires=2030-01-01T00:00:00Z",
  "start_time=2020-01-01T00:00:00Z",
  "db.time=00:00:05",
  "time=12",
  "time=12 01:02:03",
  "ts=",
  `ts="n/a"`,
  `msg="retry at time=01:02:03"`,
  "msg=next time: 01:02:03",
  "url=/a?ts=01:02:03",
  "job=\{a=1 time=01:02:03}",
  "err=TypeError: closed",
  "caller=a-name-that-is-long-enough-to-put-the-time-far-along-in-its-line.go:123",
]

test "no other field changes the time of a line that begins with one, or joins it to another" (
  picks: List<u8>,
  place: u8,
  prefix: Prefix,
) {
  name = each("ts", "time", "timestamp")
  for value in [
    "2027-01-08T03:$:00Z",
    "2027-01-08 03:$:00",
    `"Fri, 8 Jan 2027 03:$:00 GMT"`,
    "[08/Jan/2027:03:$:00 +0000]",
  ] {
    fields = mixed(time_decoys, picks, "{name}={value}", place).join(" ")
    line = "{prefix.text}{fields.replace("$", "10")} time=2031-01-01T00:00:00Z"
    log = Logbook("{prefix.text}{name}={value.replace("$", "00")}\n{line}")
    expect (line, log.entries.size) == (line, 2)

    // A collector's time is still the entry's, as it is for any other line.
    has_time = Logbook("{prefix.text}up").times[0] is not none
    expect (line, log.elapsed_ms(0, 1)) == (line, if has_time { 0 } else { 10m.ms() })
  }
}

test "a time in a field is no part of the kind, and shows where a trace ends, behind any prefix" {
  prefix = each(Prefix.all)
  late = `level=error caller=compactor.go:123 component=compactor org_id=acme time="$ 03:00:00"`
  entry = "{late}\nCard Declined: no funds\n  at f\n"
  lines = "{entry.replace("$", "Thu Jan 7")}{entry.replace("$", "Fri Jan 8")}".lines()
  log = Logbook(lines.map(line => "{prefix.text}{line}").join("\n"))
  expect log.entries.map(span => span.size()) == [3, 3] and log.census.kind_of == [0, 0]
}

fn time_in(line: Str) -> Text { Logbook("{line}\n").moment_of(0) }

// The other lines, and the limits that README.md gives.
test time_in {
  "level=info took=00:00:05 msg=done"          => "00:00:05"
  "done took=00:00:05 ts=2027-01-08T03:00:00Z" => "00:00:05"
  "level=info ts=1799377200"                   => "line 1"
  "{"a".repeat(68)} 03:00:00"                  => "03:00:00"
  "{"a".repeat(69)} 03:00:00"                  => "line 1"
}

test "a line's own field is never nested or quoted, but a JSON line's time may be" {
  expect level_in(`{"a":{"level":"error"},"level":"info"}`) == :routine
  expect level_in(`{"a":'"level":"error"',"level":"info"}`) == :routine
  expect time_in(`a={"time":"01:00:00"} time=03:00:00`) == "03:00:00"
  expect time_in(`{"a":{"time":"01:00:00"},"time":"03:00:00"}`) == "01:00:00"
  expect time_in(`{"a":'"time":"01:00:00"',"time":"03:00:00"}`) == "01:00:00"
}

test "only a JSON line's time field may have capitals in its name" {
  expect time_in(`{"took":"00:00:05","Time":"03:00:00"}`) == "03:00:00"
  expect time_in("took=00:00:05 Time=03:00:00") == "00:00:05"
  expect level_in(`{"Message":"could not reach db","Level":"Error"}`) == :routine
}

test "pino's number in another field's value goes by a count of braces, even quoted ones" {
  (line, level) = each(
    (`msg='got {"level":50}'`, Level.error),
    (`tanks=[{"level":50}]`, Level.error),
    (`tank={"a":{"level":50}}`, Level.routine),
    (`open="{" tank={"level":50}`, Level.routine),
    (`a={"level":3} b={"level":50}`, Level.routine),
  )
  expect level_in(line) == level
}

test "a field after a bracket that never closes comes before one that may be in a value" {
  (line, level) = each(
    ("a=1,level=warn mood=:( level=error", Level.error),
    ("a=1,level=warn mood=:( level=error :)", Level.warning),
    ("a=1,level=warn mood=:( f(b level=info) level=error", Level.error),
    ("a=1,level=warn f(b level=info) level=error", Level.routine),
  )
  expect level_in(line) == level
}
