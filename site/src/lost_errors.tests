// An error stays in sight, however its line is laid out.
import test_tabs { BrowserTab, css }

import ./steps { open_at, open_log, outline, time_between }

with test_tabs

// Nine lines, of which 2, 5 and 8 are the second. In each, # is its number.
fn pair(first: Str, second: Str) -> Text {
  List
    .filled_by(9, at => (if at % 3 == 1 { second } else { first }).replace("#", "{at + 1}"))
    .join("\n")
}

// Each kind's count and level, as the side panel shows them.
fn kinds(tab: BrowserTab) -> List<Text> {
  ["routine", "warning", "error"].flat_map(level => {
    tab.texts(css("tr:has(.level-{level}) td:nth-child(2)")).map(count => "{count} {level}")
  })
}

fn expect_in_problems(first: Str, second: Str, level: Str = "error") -> BrowserTab {
  tab = open_at("Problems", pair(first, second))
  expect outline(tab) == "1 2 [2] 5 [2] 8 9"
  expect kinds(tab) == ["6 routine", "3 {level}"]
  tab
}

test "Problems shows an error or a warning that comes after a dotted name" {
  form = each(
    "2027-01-08 03:00:0# - shop.db.pool - LEVEL - SAID",
    "Jan  8 03:00:0# web.prod.example.com app[7]: LEVEL SAID",
  )
  (word, level) = each(("ERROR", "error"), ("WARNING", "warning"))
  _ = expect_in_problems(
    form.replace("LEVEL", "INFO").replace("SAID", "tick"),
    form.replace("LEVEL", word).replace("SAID", "down"),
    level: level,
  )
}

test "Problems goes by a line's own level field" {
  (first, second) = each(
    (`{"msg":"tick","level":"info"}`, `{"msg":"stock level too low","level":"error"}`),
    ("msg=tick level=info", `msg="stock level too low" level=error`),
    (`{"level":"info","msg":"tick"}`, `{"cfg":{"level":"debug"},"level":"error","msg":"down"}`),
    (
      `debug  | {"level":30,"time":179937720#000,"msg":"sync ended"}`,
      `debug  | {"level":50,"time":179937720#000,"msg":"sync ended"}`,
    ),
    (`{"msg":"set level=error for db","level":"info"}`, `{"msg":"down","level":"error"}`),
  )
  _ = expect_in_problems(first, second)
}

const hyphenated = "2027-01-08 03:00:0#,123-worker#-"

test "a level between hyphens is read, and so is the message after it" {
  _ = expect_in_problems("{hyphenated}INFO-tick", "{hyphenated}ERROR-down")

  log = pair("{hyphenated}INFO-tick", "{hyphenated}ERROR-down")
  tab = open_at("Only new", log.replace("worker8-ERROR-down", "worker8-ERROR-full"))
  expect outline(tab) == "1 2 [5] 8 9"
  expect kinds(tab) == ["6 routine", "2 error", "1 error"]
}

test "a line whose time comes late is an entry of its own" {
  tab = expect_in_problems(
    "level=info ts=2027-01-08T03:00:0#Z msg=tick",
    "level=error caller=compactor.go:123 component=compactor org_id=acme ts=2027-01-08T03:00:0#Z msg=down",
  )
  expect time_between(tab, 2, 8) == ["6 s"]
}

test "the elapsed time goes by each line's own time, and not one that it mentions" {
  log = each(
    """
      level=info took=00:00:05 ts=2027-01-08T03:00:00Z msg=done
      level=info took=00:00:07 ts=2027-01-08T03:10:00Z msg=done
      """,
    """
      2027-01-08 03:00:00 INFO due time=2027-02-01T00:00:00Z
      2027-01-08 03:10:00 INFO due time=2027-02-01T00:00:00Z
      """,
  )
  expect time_between(open_log(text: log), 1, 2) == ["10 min"]
}

test "a trace is whole behind a name from Compose that begins with a capital or a digit" {
  name = each("API", "2fa-1", "Shop_Web.1")
  stack = "java.lang.IllegalStateException: closed\n\tat a.Pool.take(Pool.java:12)"
  lines = "INFO tick\nERROR order failed\n{stack}\nERROR refund failed\n{stack}\nINFO tick".lines()
  tab = open_at("Only new", lines.map(line => "{name}  | {line}").join("\n"))
  expect outline(tab) == "1 2 3 4 5 6 7 8"
  expect tab.is_visible("3 first appearances")
}
