import test_tabs { css }

import ./steps { extents, open_log, select }

with test_tabs

test "marks and silences lie where they happened, by time and by line" {
  // This log is mostly silence, so it opens by line.
  tab = open_log()
  expect tab.attribute("By line", "aria-pressed") == "true"
  tab.click("By time")
  expect tab.texts(css(".key")) == ["5 first appearances", "1 silence"]
  expect extents(tab, ".mark") == ["0-0", "4-4", "6-6", "98-98"]
  expect tab.texts(css(".pin")) == ["2", "", "", ""]
  expect extents(tab, ".gap") == ["8-98"]
  expect tab.texts(css(".tick")) == ["03:00:00", "03:00:30", "03:01:00", "03:01:30", "03:02:00"]

  tab.click("By line")
  expect extents(tab, ".mark") == ["0-0", "5-5", "25-25", "40-40", "80-80"]
  expect extents(tab, ".gap") == ["75-80"]
}

test "the bars and lanes are drawn from each level's own entries" {
  tab = open_log(
    text: "03:00:00 INFO a\n03:00:00 INFO a\n03:00:00 WARN b\n03:00:00 ERROR c\n03:00:10 WARN b"
  )
  tab.click("By time")
  expect tab.attribute(css(".volume .level-routine"), "d") == "M0 100v-100h1v100zM239 100v-25h1v25z"
  expect tab.attribute(css(".volume .level-warning"), "d") == "M0 100v-50h1v50zM239 100v-25h1v25z"
  expect tab.attribute(css(".volume .level-error"), "d") == "M0 100v-25h1v25z"
  expect tab.attribute(css(".lanes .level-warning"), "d") == "M0 1.5h1M239 1.5h1"
}

test "a log with no times isn't offered a time axis" {
  tab = open_log(text: "a\nb")
  expect not tab.is_visible("By line")
  expect tab.texts(css(".tick")) == ["1", "2"]
}

test "a selected line's needle stands over the tick that has its number" {
  tab = open_log()
  select(tab, 5)
  expect extents(tab, ".tick:first-of-type, .selection") == ["20-20", "20-20"]
}

test "with eighty kinds, each two share a lane" {
  kinds = List.filled_by(79, i => "z".repeat(i + 1))
  tab = open_log(text: "{kinds.join("\n")}\nERROR last")
  expect tab.attribute(css(".lanes .level-error"), "d") == "M237 39.5h1"
}

test "a mark's tip names its kind, or counts its kinds or surges and names the first" {
  (axis, dot, triangle) =
    each(("By time", "2 new kinds, from a", "2 surges, from a"), ("By line", "New: a", "Surge: a"))
  floods = "03:09:00 a\n".repeat(20) + "03:09:00 b\n".repeat(20)
  tab = open_log(text: "03:00:00 a\n03:00:00 b\n{floods}")
  tab.click(axis)
  expect tab.attribute(css(".mark:not(.mark + .mark) .pin"), "data-tip") == dot
  expect tab.attribute(css(".surge-mark:first-child"), "data-tip") == triangle
}
