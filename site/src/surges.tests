import test_tabs { BrowserTab, css, role, wait }

import ./rules/examples { Flood, flooded_log, timeouts, traced_timeouts, untimed_timeouts }
import ./steps { drag_along, extents, open_at, open_log, outline, selected_lines }

with test_tabs

const first_note = "From 03:10:00 to 03:11:29, 60 entries, up to 30 a minute, usually at most 1"

fn three_floods() -> Text {
  flooded_log([
    Flood { message: "ERROR pay timeout", plan: "0:1 12:20" },
    Flood { message: "WARN retrying", plan: "0:1 11:30" },
    Flood { message: "INFO cache miss", plan: "0:1 10:60" },
  ])
}

// The lines that Next new selects, until it can go no further.
fn stops(tab: BrowserTab) -> List<Text> {
  var found = List<Text>()
  while not tab.is_disabled("Next new") {
    tab.click("Next new")
    found.push(selected_lines(tab))
  }

  found
}

test "a surge's first entry is in sight, with a tag and a note" {
  tab = open_log(text: timeouts("0:1 10:30 11:30"))
  expect outline(tab) == "1 2 [600] 603 [1,258]"
  expect tab.texts(css(".line:has(.surge) .line-number")) == ["603"]
  expect tab.texts(css(".surge-note")) == [first_note]
  expect tab.has_text(css(".meaning"), "surges")

  for label in ["Rare", "Problems", "No repeats"] {
    tab.click(label)
    expect tab.texts(css(".line:has(.surge) .line-number")) == ["603"]
  }
}

test "the buttons and keys for what's new stop at a surge, both ways" {
  set_time_limit(120s)
  tab = open_at("Every line", timeouts("0:1 10:30 11:30"))
  expect stops(tab) == ["1", "2", "603"]
  expect tab.texts(css(".surge-note")) == [first_note]

  tab.press("j")
  tab.click("Previous new")
  expect selected_lines(tab) == "603"
  for (key, line) in [("p", "2"), ("n", "603")] {
    tab.press(key)
    expect selected_lines(tab) == line
  }
}

test "a flood of a new kind is only new" {
  tab = open_log(text: timeouts("10:40 11:40 12:40"))
  expect tab.texts(css(".line:has(.new) .line-number")) == ["1", "602"]
  expect tab.count(css(".surge, .surge-note, .surge-mark, .surging")) == 0
  expect tab.texts(css(".key")) == ["2 first appearances", "0 silences"]
}

test "kinds of every level can surge" {
  tab = open_log(text: three_floods())
  expect outline(tab) == "1 2 3 4 [600] 605 [119] 725 [89] 815 [1,098]"
}

test "a surge's first entry keeps its trace, and is tagged once" {
  tab = open_log(text: traced_timeouts("0:1 10:20"))
  expect outline(tab) == "1 2 3 4 [600] 605 606 607 [1,256]"
  expect tab.count(css(".surge")) == 1
  expect tab.texts(css(".surge-note"))
    == ["From 03:10:00 to 03:10:19, 20 entries, up to 20 a minute, usually at most 1"]
}

test "a surge can follow a silence" {
  flood = Flood { message: "ERROR pay timeout", plan: "0:1 10:30" }
  tab = open_log(text: flooded_log([flood], quiet: [8, 9]))
  expect outline(tab) == "1 2 [478] 481 482 483 [1,228]"
  expect tab.texts(css(".key")) == ["2 first appearances", "1 silence", "1 surge"]
  expect stops(tab) == ["1", "2", "482", "483"]
}

test "an entry that ends a silence and begins a surge is one stop" {
  tab = open_log(text: "03:00:00 a\n03:00:01 a\n03:00:02 a\n" + "03:09:00 a\n".repeat(20))
  expect (tab.count(css(".silence")), tab.count(css(".surge"))) == (1, 1)
  expect stops(tab) == ["1", "4"]
}

test "with no times, a surge's note goes by lines" {
  tab = open_log(text: untimed_timeouts())
  expect outline(tab) == "1 2 [3,007] 3,010 [1,990]"
  expect tab.texts(css(".surge-note"))
    == ["From line 3,010 to line 4,000, 100 entries, up to 100 per 1,000 lines, usually at most 1"]
}

fn click_at(tab: BrowserTab, selector: Str, x: F64, y: F64) {
  tab.point_at(css(selector), x, y)
  tab.pointer_down()
  tab.pointer_up()
}

test "a surge has a mark to click and a stretch of its lane, on either axis" {
  (axis, place, stretch) =
    each(("By time", "33-34", "M80 1.5h12"), ("By line", "32-33", "M77 1.5h20"))
  tab = open_log(text: timeouts("0:1 10:30 11:30"))
  tab.click(axis)
  expect tab.texts(css(".key")) == ["2 first appearances", "0 silences", "1 surge"]
  expect extents(tab, ".surge-mark.level-error") == [place]
  expect tab.attribute(css(".lanes .surging.level-error"), "d") == stretch

  click_at(tab, ".surge-mark", 3.0, 11.0)
  expect selected_lines(tab) == "603"
}

test "surges have their levels' colors, and share a mark on a strip that's too narrow for them" {
  tab = open_log(text: three_floods())
  expect tab.texts(css(".surge-key")) == ["3 surges"]
  expect ["routine", "warning", "error"].flat_map(
    level => extents(tab, ".surge-mark.level-{level}")
  ) == ["33-34", "36-37", "39-41"]

  tab.resize(390, 800)
  wait(200ms)
  expect tab.texts(css(".surge-mark.level-error")) == ["3"]
  expect tab.texts(css(".surge-key")) == ["3 surges"]
  click_at(tab, ".surge-mark", 22.0, 14.0)
  expect selected_lines(tab) == "605"
}

test "a dot and a surge's mark at the same place can each be seen and clicked, even on a phone" {
  width = each(1280, 320)
  tab = open_log(text: flooded_log([
    Flood { message: "ERROR disk is full", plan: "10:1" },
    Flood { message: "ERROR pay timeout", plan: "0:1 10:30" },
  ]))
  tab.resize(width, 800)
  wait(200ms)
  mark = tab.bounding_box(css(".surge-mark"))
  expect not tab.bounding_boxes(css(".pin, .key, .legend button")).any(box => box.overlaps(mark))
  expect tab.bounding_boxes(css(".legend button")).all(box => box.x + box.width <= F64(width))

  click_at(tab, ".surge-mark", 7.0, 8.0)
  expect selected_lines(tab) == "604"
  click_at(tab, ".pin[data-tip*=disk]", 5.0, 5.0)
  expect selected_lines(tab) == "603"
}

test "bookmarks list a kind that surged once, with its largest surge" {
  tab = open_log(text: timeouts("0:1 10:30 20:40"))
  drag_along(tab, 0.0, 1.01)
  note = "From 03:20:00 to 03:20:39, 40 entries, up to 40 a minute, usually at most 1"
  expect tab.texts(css(".ends button")) == ["A 03:00:00, line 1", "B 03:29:59, line 1,871"]
  expect tab.texts(css(".between h3"))[..2] == ["Began 1", "Surged 1"]
  expect tab.texts(css(".findings-surged .finding")) == ["ERROR pay timeout {note}"]
  expect tab.is_visible("2 kinds of message began, and 1 stopped. 1 surged.")

  tab.click(css(".findings-surged .finding"))
  expect selected_lines(tab) == "1,233"
  tab.click("Copy summary")
  expect tab.copied()?.contains("\nSurged:\n- ERROR pay timeout ({note})\n") == true

  // Both bookmarks go on the tick after the surge's first entry.
  for key in ["j", "a", "b"] { tab.press(key) }
  expect tab.is_visible("0 kinds of message began, and 0 stopped.")
  expect not tab.is_visible(css(".findings-surged"))
}

test "errors that surged are listed first, then warnings, then routine kinds" {
  tab = open_log(text: three_floods())
  drag_along(tab, 0.0, 1.01)
  expect tab.texts(css(".findings-surged .pattern"))
    == ["ERROR pay timeout", "WARN retrying", "INFO cache miss"]
}

test "Help says what a surge is" {
  tab = open_log()
  tab.click("Help")
  expect tab.has_text(role(:dialog), "A triangle marks a surge")
}
