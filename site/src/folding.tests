import test_tabs { css, wait }

import ./rules/examples { short_outage }
import ./steps { long_log, open_at, open_log, outline, tally, visible_text }

with test_tabs

test "each zoom folds more, and the tally still adds up" {
  tab = open_log()
  expect tally(tab) == "20 visible + 0 folded = 20 lines"
  tab.click("No repeats")
  expect outline(tab) == "1 2 [2] 5 6 7 8 9 10 11 12 13 14 15 16 17 [3]"
  expect tally(tab) == "15 visible + 5 folded = 20 lines"
  tab.click("Only new")
  expect outline(tab) == "1 2 [3] 6 [2] 9 10 11 [4] 16 17 [3]"
  expect tally(tab) == "8 visible + 12 folded = 20 lines"
}

test "a band says what it hides" {
  tab = open_log()
  tab.click("Only new")
  expect tab.texts(css(".unfold")) == [
    "3 lines over 2 s 2 kinds, led by INFO served order * in *",
    "2 lines over 1 s 2 kinds, led by INFO served order * in *",
    "4 lines over 1 s 1 error 2 kinds, led by ERROR order * failed | java.sql.SQLException: no connection",
    "3 lines over 2 s all INFO served order * in *",
  ]
}

test "a band in a log with no times counts its warnings and errors" {
  tab = open_at("Only new", "ERROR a\nWARN b\nERROR a\nWARN b\nWARN b")
  expect tab.texts(css(".unfold")) == ["3 lines 1 error 2 warnings 2 kinds, led by WARN b"]
}

test "unfolding every band restores the log, and each stretch folds again by itself" {
  tab = open_log()
  tab.click("Only new")
  for range in ["12 to 15", "3 to 5", "18 to 20", "7 to 8"] { tab.click("Unfold lines {range}") }
  expect visible_text(tab) == short_outage.lines().map(line => copy line.trim())
  expect tally(tab) == "20 visible + 0 folded = 20 lines"

  tab.click("Fold again around line 13")
  tab.click("Fold again around line 20")
  expect outline(tab) == "1 2 3 4 5 6 7 8 9 10 11 [4] 16 17 [3]"
  tab.click("Only new")
  expect outline(tab) == "1 2 [3] 6 [2] 9 10 11 [4] 16 17 [3]"
}

test "a long log opens zoomed out, and a long band can be peeked into at either end" {
  tab = open_log(text: long_log())
  tab.resize(1280, 1500)
  expect outline(tab) == "1 [599] 601 [399]"
  tab.click("First 20 of lines 2 to 600")
  tab.click("Last 20 of lines 22 to 600")
  expect outline(tab).contains(" 20 21 [559] 581 582 ")
  expect tally(tab) == "42 visible + 958 folded = 1,000 lines"
}

test "a log opens in Every line if it has at most 200 lines, and otherwise in Only new" {
  (lines, zoom) = each((200, "Every line"), (201, "Only new"))
  expect open_log(text: "tick\n".repeat(lines)).attribute(zoom, "aria-pressed") == "true"
}

test "only a band of over 40 entries can be peeked into" {
  (lines, peeks) = each((41, ""), (42, "First 20, Last 20"))
  tab = open_at("Only new", "tick\n".repeat(lines))
  expect outline(tab) == "1 [{lines - 1}]"
  expect tab.texts(css(".peek")).join(", ") == peeks
}

test "zooming keeps the place in the log" {
  tab = open_at("Every line", "INFO a\nINFO a\nINFO b\n".repeat(1000))
  tab.scroll_by(css("#listing"), 0.0, 22.0 * 1502.0)
  wait(100ms)
  tab.click("No repeats")
  wait(100ms)
  top = tab.bounding_box(css(".line-number", text: "1,503")).y - tab.bounding_box(css("#listing")).y
  expect top.abs() < 2.0
}
