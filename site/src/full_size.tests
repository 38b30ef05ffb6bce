import test_tabs { css, open_tab, wait }

import ./steps { drag_along, long_log, open_log, selected_lines, tally }

with test_tabs

test "the sample's outage can be traced from its release to its crash" {
  set_time_limit(180s)
  tab = open_tab("/")
  tab.click("Explore a 200,000-line outage")
  wait(100ms)

  // The story has 25 kinds of message, and the traces of three of them add 4, 5 and 3 lines.
  expect tally(tab) == "37 visible + 199,963 folded = 200,000 lines"
  expect tab.texts(css(".key")) == ["25 first appearances", "1 silence"]

  drag_along(tab, 1885.0 / 7200.0, 4471.0 / 7200.0)
  expect tab.texts(css(".elapsed strong")) == ["43 min 6 s"]

  // Three kinds fell quiet before the crash, and the busiest one only at the crash itself.
  expect tab.has_text(css(".finding", showing: "GET /products"), "back at 02:48:44")
  expect tab.texts(css(".findings-stopped .pattern"))[..3] == [
    "INFO [health] all checks passed in *",
    "INFO [mailer] sent receipt for order *",
    "INFO [orders] placed order * with * items",
  ]

  tab.click("Every line")
  expect tally(tab) == "200,000 visible + 0 folded = 200,000 lines"
  expect tab.has_text(css(".line.selected"), "release 4.18.0 is live")
  tab.type("Search", "swept")
  expect tab.is_visible("4 found")

  drag_along(tab, 0.9, 1.01)
  tab.click(css(".ends button:last-child"))
  expect selected_lines(tab) == "200,000"
  tab.press("k")
  expect selected_lines(tab) == "199,999"
}

test "half a million of klog's lines fold into one band, whatever level they mention" {
  set_time_limit(300s)
  message =
    each("level=info msg=synced pod=web-", `"Update limit" priority level="workload-low" seats=`)
  lines = List.filled_by(500_000, at => {
    clock = [at / 360_000, at / 6000 % 60, at / 100 % 60].map(part => part.zero_pad(2)).join(":")
    "I0108 {clock}.100000 1 a.go:12] {message}{at}"
  })

  expect tally(open_log(text: lines.join("\n"))) == "1 visible + 499,999 folded = 500,000 lines"
}

test "the page stands up to someone pressing things at random" {
  set_time_limit(180s)
  open_log(text: long_log()).run_random_steps(60)
}
