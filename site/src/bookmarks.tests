import test_tabs { BrowserTab, css }

import ./steps {
  begin_drag, bookmark, drag_along, extents, long_log, open_at, open_log, outline, paste_log,
  select, selected_lines,
}

with test_tabs

test "two bookmarks give the elapsed time, and what began and stopped" {
  tab = open_log()
  bookmark(tab, "B", 3)
  expect tab.texts(css(".ends button")) == ["A Not set", "B 03:00:02, line 3"]
  bookmark(tab, "A", 12)
  expect tab.texts(css(".elapsed p")) == ["7 s 12 lines"]
  expect tab.is_visible("2 kinds of message began, and 1 stopped.")
  expect tab.texts(css(".between h3")) == ["Began 2", "Stopped 1"]
  expect tab.texts(css(".finding")) == [
    "WARN pool is *% full First at 03:00:05",
    "ERROR order * failed | java.sql.SQLException: no connection First at 03:00:08",
    "INFO mailed receipt * Last at 03:00:07, never seen again",
  ]
  tab.click("By time")
  expect tab.attribute(css(".findings-stopped path"), "d") == "M1 0.5h1M6 0.5h1M12 0.5h1"

  tab.click(css(".findings-stopped .finding"))
  expect selected_lines(tab) == "8"
  tab.click("Copy summary")
  expect tab.copied()?.starts_with("From 03:00:02, line 3 to 03:00:09, line 12\n7 s, 12 lines")
    == true
}

test "a drag either way sets both bookmarks, which stay in sight until they're cleared" {
  tab = open_log(text: long_log())
  (from, to) = each((0.1, 0.3), (0.3, 0.1))
  drag_along(tab, from, to)
  expect outline(tab) == "1 [99] 101 [199] 301 [299] 601 [399]"
  expect extents(tab, ".bookmarked, .bookmark") == ["10-30", "10-10", "30-30"]
  expect tab.texts(css(".elapsed p")) == ["3 min 20 s 201 lines"]
  expect tab.is_visible("0 kinds of message began, and 0 stopped.")

  // The drag also went to its first entry, and a selected entry is never folded.
  tab.click("Clear bookmarks")
  expect (outline(tab), selected_lines(tab)) == ("1 [99] 101 [499] 601 [399]", "101")
}

test "a drag that leaves the strip stops at the end of the log" {
  tab = open_log(text: long_log())
  drag_along(tab, 0.3, 1.01)
  expect tab.texts(css(".ends button")) == ["A 03:05:00, line 301", "B 03:16:39, line 1,000"]
}

test "Escape abandons a drag, and so does an interrupted touch" {
  tab = open_log(text: long_log())
  begin_drag(tab, 0.1, 0.3)
  expect extents(tab, ".bookmarked") == ["10-30"]
  tab.press("escape")
  tab.pointer_up()
  tab.finger_down(css(".plot"), 100.0, 40.0)
  tab.finger_move(css(".plot"), 300.0, 40.0)
  tab.cancel_touch()
  expect tab.count(css(".bookmarked")) == 0
  expect outline(tab) == "1 [599] 601 [399]"
}

test "the keys bookmark the selected entry, and a second press removes the bookmark" {
  tab = open_log(text: "one\ntwo")
  for key in ["n", "a", "n", "b"] { tab.press(key) }
  expect tab.texts(css(".elapsed p")) == ["No timestamps 2 lines"]
  tab.press("b")
  expect tab.texts(css(".ends button")) == ["A line 1", "B Not set"]
}

test "bookmarks don't carry over to another log" {
  tab = open_log()
  bookmark(tab, "A", 17)
  expect tab.count(css(".bookmark")) == 1
  tab.click("Open a log")
  paste_log(tab, "one")
  expect tab.count(css(".bookmark")) == 0
}

test "a bookmark, a match and the selected entry each stay out of bands, at every zoom" {
  tab = open_log(text: List.filled_by(16, i => "tick {i + 1}.").join("\n"))
  bookmark(tab, "A", 4)
  bookmark(tab, "B", 7)
  select(tab, 10)
  tab.type("Search", "tick 13.")
  for label in ["No repeats", "Problems", "Rare", "Only new"] {
    tab.click(label)
    expect outline(tab) == "1 [2] 4 [2] 7 [2] 10 [2] 13 [3]"
  }

  // Line 7 is now only selected, and line 10 is only the last that was gone to.
  bookmark(tab, "B", 7)
  expect outline(tab) == "1 [2] 4 [2] 7 [2] 10 [2] 13 [3]"
  select(tab, 1)
  expect outline(tab) == "1 [2] 4 [5] 10 [2] 13 [3]"
}

test "a drag from a log's opening banner gives the elapsed time" {
  tab = open_log(text: "Attaching to web\n{long_log()}")
  drag_along(tab, 0.3, -0.005)
  expect tab.texts(css(".ends button")) == ["A line 1", "B 03:05:00, line 302"]
  expect tab.texts(css(".elapsed strong")) == ["5 min"]
}

// Ticks come for a minute, and orders cease for the middle of it.
fn open_lull(a: Int, b: Int) -> BrowserTab {
  seconds = List.filled_by(60, second => {
    time = "2027-01-08 03:00:{second.zero_pad(2)}"
    order = if 15 <= second < 45 { "" } else { "{time} INFO order 1 placed\n" }
    "{time} INFO tick 1\n{order}"
  })

  tab = open_log(text: seconds.join(""))
  tab.resize(1280, 2600)
  tab.click("Every line")
  bookmark(tab, "A", a)
  bookmark(tab, "B", b)
  tab.click("Only new")
  tab
}

test "bookmarks around a whole outage list what paused and came back" {
  (a, b, elapsed) = each((11, 71, "45 s"), (30, 62, "31 s"))
  tab = open_lull(a, b)
  note = "Last at 03:00:14, back at 03:00:45, 31 s"
  expect tab.texts(css(".elapsed strong")) == [elapsed]
  expect tab.is_visible("0 kinds of message began, and 0 stopped. 1 paused and came back.")
  expect tab.texts(css(".between h3")) == ["Paused and came back 1"]
  expect tab.texts(css(".finding")) == ["INFO order * placed {note}"]

  tab.click(css(".finding"))
  expect selected_lines(tab) == "30"
  tab.click("Copy summary")
  expect tab.copied()?.ends_with("Paused and came back:\n- INFO order * placed ({note})\n") == true
}

test "a kind hasn't paused and come back if either side of its pause is outside the bookmarks" {
  (a, b, headings) = each((11, 61, "Stopped 1"), (31, 71, ""))
  tab = open_lull(a, b)
  expect tab.texts(css(".between h3")).join(", ") == headings
  expect not tab.has_text(css(".between"), "came back")
}

test "kinds that aren't overdue when the log ends are too near it to tell" {
  tab = open_log(text: "a\nb\nc\n".repeat(3))
  bookmark(tab, "A", 4)
  bookmark(tab, "B", 9)
  expect tab.is_visible("0 kinds of message began, and 0 stopped.")
  expect tab.texts(css(".between h3")) == ["Too near the log's end to tell 2"]
  expect tab.texts(css(".finding")) == ["a Last at line 7", "b Last at line 8"]
}
