import test_tabs { BrowserTab, css, open_blank_tab, role, wait }

import ./rules/examples { noisy_log, timeouts }
import ./steps { open_at, open_log, outline, paste_log, press_at, select, selected_lines, tally }

with test_tabs

const all_lines = "1 2 3 4 5 6 7 8 9 10 11 12 13 14"
const muted_problems = "1 2 3 [6] 10 [1] 12 [2]"

// The short log, with its warning muted.
fn open_muted(zoom: Str) -> BrowserTab {
  tab = open_log(text: noisy_log)
  press_at(tab, 2, "m")
  tab.click(zoom)
  tab
}

fn mutes(tab: BrowserTab) -> List<Text> { tab.texts(css(".mutes > *")) }

fn muted_rows(tab: BrowserTab) -> List<Text> { tab.texts(css("tr:has(.muted-tag) td:first-child")) }

test "M mutes the selected entry's kind, at every zoom" {
  tab = open_log(text: noisy_log)
  tab.press("m")
  expect outline(tab) == all_lines and mutes(tab).is_empty()

  press_at(tab, 2, "m")
  expect mutes(tab) == ["1 kind muted", "Unmute all"] and selected_lines(tab) == "2"
  expect muted_rows(tab) == ["WARN old api Muted"]
  expect tally(tab) == "10 visible + 4 folded = 14 lines"
  expect tab.texts(css(".unfold"))[0] == "1 line 1 warning all WARN old api"
  expect outline(tab) == "1 2 3 4 5 [1] 7 [2] 10 [1] 12 13 14"
  for (zoom, expected) in [
    ("No repeats", "1 2 3 [2] [1] 7 [2] 10 [1] 12 [2]"),
    ("Problems", muted_problems),
    ("Rare", "1 2 3 [11]"),
    ("Only new", "1 2 3 [11]"),
  ] {
    tab.click(zoom)
    expect outline(tab) == expected
  }
}

test "M unmutes it again, and so does its row's button" {
  tab = open_muted("Problems")
  if each(true, false) { tab.press("m") } else { tab.click("Unmute WARN old api") }
  expect muted_rows(tab).is_empty()
  expect outline(tab) == "1 2 3 [2] 6 7 [2] 10 11 12 [2]" and mutes(tab).is_empty()
}

// Whether each row's bell has the stroke that crosses it out.
fn crossed_bells(tab: BrowserTab) -> List<Bool> {
  ["routine", "warning", "error"].map(level => {
    drawing = tab.attribute(css("tr:has(.level-{level}) button.icon path"), "d")
    (drawing else panic("each row has a bell")).contains("M2 2l20 20")
  })
}

test "only a muted kind's bell is crossed out" {
  tab = open_muted("Problems")
  expect crossed_bells(tab) == [false, true, false]
  tab.click("Unmute WARN old api")
  expect crossed_bells(tab) == [false, false, false]
}

test "a band of one line unfolds, and folds again" {
  tab = open_muted("Problems")
  tab.click("Unfold line 11")
  expect outline(tab) == "1 2 3 [6] 10 11 12 [2]"
  tab.click("Fold again around line 11")
  expect outline(tab) == muted_problems
}

test "searching or picking brings a muted kind out, and leaves it muted" {
  tab = open_muted("Problems")
  if each(true, false) { tab.type("Search", "old") } else { tab.click("WARN old api") }
  expect outline(tab) == "1 2 3 [2] 6 7 8 9 10 11 12 [2]" and tab.is_visible("1 kind muted")
  tab.click("Clear search")
  expect outline(tab) == muted_problems
}

test "an m in the search box is only a letter" {
  tab = open_muted("Problems")
  tab.press_in("Search", "m")
  expect tab.value("Search") == "m" and tab.is_visible("1 kind muted")
}

test "in Every line too, selecting or searching brings a muted entry out" {
  tab = open_muted("Every line")
  press_at(tab, 7, "j")
  expect outline(tab) == "1 2 3 4 5 [1] 7 8 [1] 10 [1] 12 13 14"
  tab.type("Search", "old")
  expect outline(tab) == all_lines
}

test "a bookmarked entry stays out, and the report and the strip don't change" {
  tab = open_log(text: noisy_log)
  press_at(tab, 8, "a")
  press_at(tab, 12, "b")
  seen = [false, true].map(is_muted => {
    if is_muted { press_at(tab, 2, "m") }
    tab.click("Copy summary")
    (tab.copied(), tab.texts(css(".between, .legend")), tab.count(css(".plot *")))
  })

  expect outline(tab) == "1 2 3 4 5 [1] 7 8 [1] 10 [1] 12 13 14"
  expect seen[0] == seen[1] and seen[0].0?.starts_with("From line 8 to line 12") == true
}

test "a muted entry is folded with its whole trace" {
  trace = "timeout\njava.io.IOException: closed\n\tat a.Pay.send(Pay.java:12)"
  tab = open_log(text: noisy_log.replace("timeout", trace))
  press_at(tab, 3, "m")
  expect outline(tab) == "1 2 3 4 5 6 7 8 9 10 11 [3] 15 [3] 19 20"
  tab.click("Problems")
  expect outline(tab) == "1 2 3 4 5 [2] 8 9 [2] [3] 15 [5]"
}

test "a muted kind's surge keeps its note, and a silence keeps its neighbors" {
  tab = open_log(text: timeouts("0:1 10:30 11:30"))
  tab.click("Mute ERROR pay timeout")
  expect outline(tab) == "1 2 [600] 603 [1,258]" and tab.count(css(".surge-note")) == 1

  quiet = open_log(text: "03:00:00 a\n03:00:01 a\n03:00:02 a\n03:09:00 a\n03:09:01 a")
  quiet.click("Mute a")
  expect outline(quiet) == "1 [1] 3 4 [1]" and quiet.is_visible("Silent for 8 min 58 s")
}

test "a rare kind can be muted" {
  tick = "INFO tick 1\n"
  tab = open_at("Rare", tick + "WARN old api\n{tick.repeat(3)}".repeat(2))
  expect outline(tab) == "1 2 [3] 6 [3]"
  press_at(tab, 2, "m")
  expect outline(tab) == "1 2 [7]"
}

test "no zoom says that nothing is folded while a kind is muted" {
  tab = open_muted("Every line")
  for expected in ["Only muted kinds are folded.", "Nothing is folded."] {
    expect tab.texts(css(".meaning")) == [expected]
    expect tab.attribute("Every line", "data-tip") == expected
    tab.press("m")
  }

  tab.click("No repeats")
  expect tab.is_visible("Runs of one kind of message are folded. Muted kinds are folded too.")
}

test "muting doesn't fold another kind's errors that were unfolded or gone to" {
  tab = open_at("Problems", "WARN old api\n{"ERROR pay timeout\n".repeat(4)}WARN old api")
  if each(true, false) { tab.click("Unfold lines 3 to 5") } else { press_at(tab, 2, "j") }
  select(tab, 1)
  shown = outline(tab)
  expect shown.starts_with("1 2 3 ")
  tab.press("m")
  expect outline(tab) == shown.replace("6", "[1]")
}

test "a muted entry that was gone to is folded once another is selected" {
  tab = open_log(text: noisy_log)
  press_at(tab, 5, "j")
  tab.press("m")
  expect outline(tab) == "1 2 3 4 5 6 7 [2] 10 [1] 12 13 14"
  select(tab, 1)
  expect outline(tab) == "1 2 3 4 5 [1] 7 [2] 10 [1] 12 13 14"
}

test "what's unfolded stays so, but unmuting leaves no rail that would fold nothing" {
  tab = open_muted("Problems")
  tab.click("Unfold lines 4 to 9")
  if each(true, false) { tab.press("m") } else { tab.click("Unmute all") }
  expect tab.texts(css(".line:has(.rail) .line-number")) == ["4", "5", "8", "9"]
  tab.press("m")
  expect outline(tab) == "1 2 3 4 5 [2] 8 9 10 [1] 12 [2]"
}

test "muting and unmuting keep the place in the log" {
  set_time_limit(120s)
  tab = open_at("Every line", "WARN a\nWARN a\nINFO b\n".repeat(1000))
  select(tab, 1)
  tab.scroll_by(css("#listing"), 0.0, 22.0 * 1502.0)
  wait(100ms)
  for expected in ["1,001 visible + 1,999 folded", "3,000 visible + 0 folded"] {
    tab.press("m")
    wait(100ms)
    line = tab.bounding_box(css(".line-number", text: "1,503"))
    expect (line.y - tab.bounding_box(css("#listing")).y).abs() < 2.0
    expect tally(tab).starts_with(expected)
  }
}

test "Unmute all shows every line again, and so does opening a log" {
  tab = open_log(text: noisy_log)
  press_at(tab, 3, "a")
  press_at(tab, 2, "m")
  tab.click("Kinds of message")
  tab.click("Mute ERROR pay timeout")
  expect outline(tab) == "1 2 3 4 5 [1] 7 [5] 13 14" and muted_rows(tab).size == 2
  expect mutes(tab) == ["2 kinds muted", "Unmute all"]
  if each(true, false) {
    tab.click("Unmute all")
  } else {
    tab.click("Open a log")
    paste_log(tab, noisy_log)
  }

  expect outline(tab) == all_lines and mutes(tab).is_empty() and muted_rows(tab).is_empty()
}

test "a row's button mutes its own kind, however the table is sorted" {
  tab = open_log(text: noisy_log)
  tab.click("Count")
  tab.click(css("tbody tr:has(.level-error) td:last-child button"))
  expect muted_rows(tab) == ["ERROR pay timeout Muted"] and selected_lines(tab) == ""
  expect outline(tab) == "1 2 3 4 5 6 7 8 9 [1] 11 [1] 13 14"
}

test "the buttons and the count of muted kinds fit a phone" {
  tab = open_blank_tab()
  tab.add_touch_screen()
  tab.resize(360, 800)
  tab.visit("/")
  paste_log(tab, noisy_log.repeat(100))
  tab.tap("Mute INFO tick *")
  expect tab.is_visible("1 kind muted") and tab.is_visible("Unmute all")
  expect not tab.overflows_horizontally(css("html, .workspace, .tally-bar, .kinds-table"))
  cell = tab.bounding_box(css("tr:has(.muted-tag) td:last-child"))
  button = tab.bounding_box("Unmute INFO tick *")
  expect button.x + button.width <= cell.x + cell.width - 8.0
}

test "Help explains muting, and lists its key" {
  tab = open_log()
  tab.resize(390, 700)
  tab.click("Help")
  expect tab.bounding_box(css("h2", text: "Reading the strip")).y > 0.0
  expect tab.has_text(role(:dialog), "Mute a noisy kind")
  expect tab.has_text(role(:dialog), "Mute or unmute the selected entry's kind")
}
