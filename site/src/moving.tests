import test_tabs { css, role, wait }

import ./steps {
  extents, long_log, open_log, outline, paste_log, point_along, select, selected_lines,
}

with test_tabs

test "Next visits each first appearance, with its whole trace, and stops at the last" {
  tab = open_log()
  for expected in ["1", "2", "6", "9 10 11", "17"] {
    tab.click("Next new")
    expect selected_lines(tab) == expected
  }

  expect tab.is_disabled("Next new")
  tab.click("Previous new")
  expect selected_lines(tab) == "9 10 11"
}

test "Next also stops at a silence that ends with a familiar message" {
  tab = open_log(text: "03:00:00 a\n03:00:01 a\n03:00:02 a\n03:09:00 a")
  for _ in 0..2 { tab.press("n") }
  expect selected_lines(tab) == "4"
}

test "a click on the strip brings that entry out of its band, and one near a mark goes to it" {
  tab = open_log(text: long_log())
  for (x, expected) in [(0.3, "1 [299] 301 [299] 601 [399]"), (0.604, "1 [599] 601 [399]")] {
    point_along(tab, x)
    tab.pointer_down()
    tab.pointer_up()
    expect outline(tab) == expected
  }

  expect selected_lines(tab) == "601"
  expect tab.texts(css(".readout")) == ["03:10:00, line 601"]
}

test "pointing at a lane names its kind" {
  tab = open_log(text: long_log())
  tab.point_at(css(".lanes"), 100.0, 1.5)
  expect tab.texts(css(".readout .pattern")) == ["ERROR disk is full"]
}

test "the strip frames what's on the screen, and zooming in holds on to the selected entry" {
  tab = open_log(text: long_log())
  expect extents(tab, ".viewport") == ["0-100"]
  tab.click(css(".text", showing: "disk is full"))
  tab.click("Every line")
  wait(200ms)
  expect extents(tab, ".viewport") == ["60-62"]
  tab.scroll_by(css("#listing"), 0.0, -22.0 * 300.0)
  wait(200ms)
  expect extents(tab, ".viewport") == ["30-32"]
}

test "the keys zoom and step, and stop at the ends" {
  tab = open_log()
  for key in ["o", "o", "o", "o", "o", "j", "k", "j", "j"] { tab.press(key) }
  expect outline(tab) == "1 2 3 [2] 6 [2] 9 10 11 [4] 16 17 [3]"
  expect selected_lines(tab) == "3"
  tab.press("i")
  expect tab.attribute("Rare", "aria-pressed") == "true"
  tab.press("?")
  expect tab.has_text(role(:dialog), "Reading the strip")
}

test "folding again takes the selected entry with it" {
  tab = open_log(text: long_log())
  tab.click("Unfold lines 2 to 600")
  select(tab, 5)
  tab.click("Fold again around line 8")
  expect outline(tab) == "1 [599] 601 [399]"
}

test "a shorter log opens with nothing left over from a longer one" {
  tab = open_log(text: long_log())
  tab.press("p")
  tab.click("Unfold lines 602 to 1,000")
  tab.click("Open a log")
  paste_log(tab, "one\ntwo")
  expect (outline(tab), selected_lines(tab)) == ("1 2", "")
}
