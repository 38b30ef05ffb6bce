import test_tabs { css }

import ./steps { long_log, open_log, outline, paste_log, selected_lines, tally }

with test_tabs

test "a match inside a folded trace brings its whole entry into sight" {
  tab = open_log()
  tab.click("Only new")
  tab.type("Search", "cart.SAVE")
  expect outline(tab) == "1 2 [3] 6 [2] 9 10 11 12 13 14 15 16 17 [3]"
  expect tally(tab) == "12 visible + 8 folded = 20 lines"
  expect tab.texts(css(".match-count, mark")) == ["1 found", "Cart.save"]
  tab.click("By time")
  expect tab.attribute(css(".found path"), "d") == "M15 0.5h1"
  tab.press_in("Search", "escape")
  expect outline(tab) == "1 2 [3] 6 [2] 9 10 11 [4] 16 17 [3]"
}

test "Enter steps through the matches, and wraps round" {
  tab = open_log(text: long_log())
  tab.type("Search", "0:00 ")
  for expected in ["1", "601", "1"] {
    tab.press("enter")
    expect selected_lines(tab) == expected
  }

  tab.click("Previous match")
  expect selected_lines(tab) == "601"
}

test "a search that finds nothing says so, and is gone when another log opens" {
  tab = open_log()
  tab.type("Search", "banjo")
  tab.press("enter")
  expect tab.is_visible("0 found") and selected_lines(tab) == ""
  tab.click("Open a log")
  paste_log(tab, "one")
  expect tab.value("Search") == ""
}

test "the kinds are listed as they first appear, and can be sorted by count" {
  tab = open_log()
  expect tab.texts(css("tbody tr:has(.pick)")) == [
    "INFO served order * in * 8 03:00:00",
    "INFO mailed receipt * 3 03:00:01",
    "WARN pool is *% full 2 03:00:05",
    "ERROR order * failed | java.sql.SQLException: no connection 2 03:00:08",
    "INFO started 1 03:02:16",
  ]
  expect not tab.overflows_horizontally(css(".side-content, .kinds-table"))
  tab.click("Count")
  expect tab.texts(css("td:nth-child(2)")) == ["1", "2", "2", "3", "8"]
}

test "picking a kind unfolds all of it, in place of a search, until it's picked again" {
  tab = open_log()
  tab.click("Only new")
  tab.type("Search", "served")
  tab.click("INFO mailed receipt *")
  expect outline(tab) == "1 2 [2] 5 6 7 8 9 10 11 [4] 16 17 [3]"
  expect tab.is_visible("3 found") and tab.value("Search") == "" and selected_lines(tab) == "2"
  tab.click("INFO mailed receipt *")
  expect outline(tab) == "1 2 [3] 6 [2] 9 10 11 [4] 16 17 [3]"
}

test "a letter that's all through a long line is only marked 200 times" {
  tab = open_log(text: "hello there ".repeat(2000))
  tab.type("Search", "e")
  expect tab.count(css("mark")) == 200
}

test "a longer line draws no more elements, and no longer labels" {
  typed = each("", "e", "first")
  sizes = [1000, 2000].map(count => {
    tab = open_log(text: "first\n{"{"hello there ".repeat(count)}\n".repeat(3)}")
    tab.click("Only new")
    tab.type("Search", typed)
    tab.point_at(css(".lanes"), 100.0, 1.5)
    (tab.count(css(".log-row[data-line='1'] *")), tab.texts(css(".pattern")).map(text => text.size))
  })

  expect sizes[0] == sizes[1]
}
