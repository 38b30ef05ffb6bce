// A first failure stands out, however much it looks like the routine messages around it.
import test_tabs { BrowserTab, css }

import ./steps { open_at, outline }

with test_tabs

// In a line, # is its number, and TIME is that many seconds past three.
fn numbered(lines: [Text]) -> Text {
  var text = ""
  for at, line in lines {
    time = "2027-01-08 03:00:{(at + 1).zero_pad(2)}"
    text.add("{line.replace("#", "{at + 1}").replace("TIME", time)}\n")
  }

  text
}

// Some lines for each of the values, which have it in place of the form's $.
fn lines_with(form: Str, values: Str, repeats: Size = 1) -> List<Text> {
  values.split(' ').list().flat_map(value => List.filled(repeats, form.replace("$", value)))
}

// The visible lines that are drawn as routine, as warnings and as errors.
fn lines_by_level(tab: BrowserTab) -> List<Text> {
  ["routine", "warning", "error"].map(
    level => tab.texts(css(".line.level-{level} .line-number")).join(" ")
  )
}

test "a level in pino's, klog's or Serilog's code tells kinds apart" {
  (form, levels) = each(
    (`{"level":$,"time":179937720#000,"msg":"sync ended"}`, "30 40 50"),
    ("$0108 03:00:0#.100000 1 sync.go:12] sync ended", "I W E"),
    ("[03:00:0# $] sync ended", "INF WRN FTL"),
  )
  tab = open_at("Only new", numbered(lines_with(form, levels, repeats: 3)))
  expect outline(tab) == "1 [2] 4 [2] 7 [2]"
  expect lines_by_level(tab) == ["1", "4", "7"]
}

test "a server's error is a new kind, and other statuses aren't" {
  form = each(
    `10.0.0.# - - [08/Jan/2027:03:00:0# +0000] "GET /cart/# HTTP/1.1" $ 50#`,
    "TIME INFO served status=$ ms=50#",
    `{"msg":"served","statusCode":$,"ms":50#}`,
  )
  tab = open_at("Only new", numbered(lines_with(form, "200 304 404 502 503 500 200 200 200")))
  expect outline(tab) == "1 [2] 4 [5]"
  expect lines_by_level(tab) == ["1", "", "4"]
  expect tab.texts(css("td:nth-child(2)")) == ["6", "3"]
}

test "a word for failure, or a new event, is never taken for an identifier" {
  states = "queued waiting started running paused resumed retried synced built tested shipped done"
  events = "login logout view click search cart pay ship refund signup reset invite"
  (lines, expected) = each(
    (lines_with("TIME INFO s3_part#_$ id=#", "ok failed", repeats: 3), "1 [2] 4 [2]"),
    (lines_with("TIME INFO job 1 is now $", "{states} failed"), "1 [11] 13"),
    (
      lines_with(`{"event": "$", "level": "info"}`, "{events} disk_full"),
      "1 2 3 4 5 6 7 8 9 10 11 12 13",
    ),
  )
  expect outline(open_at("Only new", numbered(lines))) == expected
}

test "Problems shows every crash, though it has no time of its own" {
  messages =
    List<Text>.filled(3, "TIME INFO tick 1") + [each("FATAL out of memory", "panic: nil map")]
  tab = open_at("Only new", numbered(messages + messages + messages))
  tab.click("Problems")
  expect outline(tab) == "1 2 3 4 [2] 7 8 [2] 11 12"
  expect lines_by_level(tab) == ["1 2", "", "3 4 7 8 11 12"]
}
