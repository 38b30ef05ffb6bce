// The page shows an entry's level, however its line is laid out.
import test_tabs { BrowserTab, css }

import ./steps {
  expect_in_problems, kind_counts, lines_with, nine_lines, numbered, open_at, open_log, outline,
}

with test_tabs

test "Problems shows an error or a warning that comes after a dotted name" {
  form = each(
    "2027-01-08 03:00:0# - shop.db.pool - LEVEL - SAID",
    "Jan  8 03:00:0# web.prod.example.com app[7]: LEVEL SAID",
  )
  (word, level) = each(("ERROR", "error"), ("WARNING", "warning"))
  _ = expect_in_problems(
    form.replace("LEVEL", "INFO").replace("SAID", "tick"),
    form.replace("LEVEL", word).replace("SAID", "down"),
    level: level,
  )
}

test "Problems goes by a line's own level field" {
  (first, second) = each(
    (`{"msg":"tick","level":"info"}`, `{"msg":"stock level too low","level":"error"}`),
    ("msg=tick level=info", `msg="stock level too low" level=error`),
    (`{"level":"info","msg":"tick"}`, `{"cfg":{"level":"debug"},"level":"error","msg":"down"}`),
    (
      `debug  | {"level":30,"time":179937720#000,"msg":"sync ended"}`,
      `debug  | {"level":50,"time":179937720#000,"msg":"sync ended"}`,
    ),
    (`{"msg":"set level=error for db","level":"info"}`, `{"msg":"down","level":"error"}`),
  )
  _ = expect_in_problems(first, second)
}

const hyphenated = "2027-01-08 03:00:0#,123-worker#-"

test "a level between hyphens is read, and so is the message after it" {
  _ = expect_in_problems("{hyphenated}INFO-tick", "{hyphenated}ERROR-down")

  log = nine_lines("{hyphenated}INFO-tick", "{hyphenated}ERROR-down")
  tab = open_at("Only new", log.replace("worker8-ERROR-down", "worker8-ERROR-full"))
  expect outline(tab) == "1 2 [5] 8 9"
  expect kind_counts(tab) == ["6 routine", "2 error", "1 error"]
}

// The visible lines that are drawn as routine, as warnings and as errors.
fn lines_by_level(tab: BrowserTab) -> List<Text> {
  ["routine", "warning", "error"].map(
    level => tab.texts(css(".line.level-{level} .line-number")).join(" ")
  )
}

test "a level in pino's, klog's or Serilog's code tells kinds apart" {
  (form, levels) = each(
    (`{"level":$,"time":179937720#000,"msg":"sync ended"}`, "30 40 50"),
    ("$0108 03:00:0#.100000 1 sync.go:12] sync ended", "I W E"),
    ("[03:00:0# $] sync ended", "INF WRN FTL"),
  )
  tab = open_at("Only new", numbered(lines_with(form, levels, repeats: 3)))
  expect outline(tab) == "1 [2] 4 [2] 7 [2]"
  expect lines_by_level(tab) == ["1", "4", "7"]
}

test "a server's error is a new kind, and other statuses aren't" {
  form = each(
    `10.0.0.# - - [08/Jan/2027:03:00:0# +0000] "GET /cart/# HTTP/1.1" $ 50#`,
    "TIME INFO served status=$ ms=50#",
    `{"msg":"served","statusCode":$,"ms":50#}`,
  )
  tab = open_at("Only new", numbered(lines_with(form, "200 304 404 502 503 500 200 200 200")))
  expect outline(tab) == "1 [2] 4 [5]"
  expect lines_by_level(tab) == ["1", "", "4"]
  expect tab.texts(css("td:nth-child(2)")) == ["6", "3"]
}

test "Problems shows every crash, though it has no time of its own" {
  messages =
    List<Text>.filled(3, "TIME INFO tick 1") + [each("FATAL out of memory", "panic: nil map")]
  tab = open_at("Only new", numbered(messages + messages + messages))
  tab.click("Problems")
  expect outline(tab) == "1 2 3 4 [2] 7 8 [2] 11 12"
  expect lines_by_level(tab) == ["1 2", "", "3 4 7 8 11 12"]
}

test "where a line shows two levels, the stronger clue gives its own" {
  (line, level) = each(
    ("I0108 03:00:00.100000 1 a.go:12] level=error up", "routine"),
    ("I0108 03:00:00.100000 1 a.go:12] status=503", "error"),
    ("lvl=warn level=error msg=slow", "warning"),
    ("level=verbose severity=error msg=down", "error"),
    ("shop.error.pool down", "error"),
    ("shop.error.pool INFO up", "routine"),
  )
  expect kind_counts(open_log(text: line)) == ["1 {level}"]
}

// What klog writes after its letter, and before the message.
const klog = "0108 03:00:00.100000 1 a.go:12]"

test "klog's letter wins over a level field, but not over a server's error or a crash" {
  (text, level) = each(
    ("W{klog} level=info msg=slow", "warning"),
    ("E{klog} level=debug msg=down", "error"),
    ("I{klog} tank=\{\"level\":50}", "routine"),
    ("I{klog} level=info status=503", "error"),
    ("I{klog} level=info msg=synced\npanic: nil map", "error"),
  )
  expect kind_counts(open_log(text: text)) == ["1 {level}"]
}

test "klog's letter tells kinds apart, though their level fields agree" {
  log = lines_with("${klog} level=info msg=synced", "I E I E I").join("\n")
  expect kind_counts(open_log(text: log)) == ["3 routine", "2 error"]
}
