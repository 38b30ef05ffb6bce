import test_tabs { css }

import ./steps { long_log, open_log, outline, paste_log, selected_lines, tally }

with test_tabs

test "a match inside a folded trace brings its whole entry into sight" {
  tab = open_log()
  tab.click("Only new")
  tab.type("Search", "cart.SAVE")
  expect outline(tab) == "1 2 [3] 6 [2] 9 10 11 12 13 14 15 16 17 [3]"
  expect tally(tab) == "12 visible + 8 folded = 20 lines"
  expect tab.texts(css(".match-count, mark")) == ["1 found", "Cart.save"]
  expect tab.attribute(css(".found path"), "d") == "M15 0.5h1"
  tab.press("escape")
  expect outline(tab) == "1 2 [3] 6 [2] 9 10 11 [4] 16 17 [3]"
}

test "Enter steps through the matches, and wraps round" {
  tab = open_log(text: long_log())
  tab.type("Search", "0:00 ")
  for expected in ["1", "601", "1"] {
    tab.press("enter")
    expect selected_lines(tab) == expected
  }

  tab.click("Previous match")
  expect selected_lines(tab) == "601"
}

test "a search that finds nothing says so, and is gone when another log opens" {
  tab = open_log()
  tab.type("Search", "banjo")
  tab.press("enter")
  expect tab.is_visible("0 found") and selected_lines(tab) == ""
  tab.click("Open a log")
  paste_log(tab, "one")
  expect tab.value("Search") == ""
}
