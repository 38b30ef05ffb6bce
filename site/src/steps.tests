// Steps, questions and logs that the page tests share.
import test_tabs { BrowserTab, css, open_tab, wait }

import ./rules/examples { short_outage }

pub fn open_log(text: Str = short_outage) -> BrowserTab {
  tab = open_tab("/")
  paste_log(tab, text)
  tab
}

pub fn open_at(zoom: Str, text: Str) -> BrowserTab {
  tab = open_log(text: text)
  tab.click(zoom)
  tab
}

pub fn paste_log(tab: BrowserTab, text: Str) {
  tab.paste("Log text", text)
  wait(100ms)
}

pub fn visible_text(tab: BrowserTab) -> List<Text> { tab.texts(css(".line .text")) }

// The listing, with each visible line's number and each band's count.
pub fn outline(tab: BrowserTab) -> Text {
  tab.texts(css(".line-number, .band-count"))
    .map(text => {
      if (text.strip_suffix(" lines") else text.strip_suffix(" line")) is some(count) {
        "[{count}]"
      } else {
        text
      }
    })
    .join(" ")
}

pub fn tally(tab: BrowserTab) -> Text { tab.texts(css(".sum")).join("") }

// A thousand lines, a second apart, which are all of one kind but for line 601.
pub fn long_log() -> Text {
  List
    .filled_by(1000, i => {
      message = if i == 600 { "ERROR disk is full" } else { "INFO tick {i + 1}" }
      "2027-01-08 03:{(i / 60).zero_pad(2)}:{(i % 60).zero_pad(2)} {message}"
    })
    .join("\n")
}

pub fn select(tab: BrowserTab, line: Int) {
  tab.click(css(".line-number", text: line.with_commas()))
}

pub fn press_at(tab: BrowserTab, line: Int, key: Str) {
  select(tab, line)
  tab.press(key)
}

// This uses the button beside the line.
pub fn bookmark(tab: BrowserTab, letter: Str, line: Int) {
  select(tab, line)
  tab.click("Bookmark {letter} at line {line.with_commas()}")
}

// The elapsed time that shows once the keys have bookmarked two lines.
pub fn time_between(tab: BrowserTab, first: Int, second: Int) -> List<Text> {
  press_at(tab, first, "a")
  press_at(tab, second, "b")
  tab.texts(css(".elapsed strong"))
}

pub fn selected_lines(tab: BrowserTab) -> Text {
  tab.texts(css(".line.selected .line-number")).join(" ")
}

// Moves the pointer to a share of the way along the strip.
pub fn point_along(tab: BrowserTab, x: F64) {
  tab.point_at(css(".plot"), x * tab.bounding_box(css(".plot")).width, 40.0)
}

pub fn begin_drag(tab: BrowserTab, from: F64, to: F64) {
  point_along(tab, from)
  tab.pointer_down()
  point_along(tab, to)
}

pub fn drag_along(tab: BrowserTab, from: F64, to: F64) {
  begin_drag(tab, from, to)
  tab.pointer_up()
}

// How far along the strip each match begins and ends, as percentages.
pub fn extents(tab: BrowserTab, selector: Str) -> List<Text> {
  plot = tab.bounding_box(css(".plot"))
  tab.bounding_boxes(css(selector)).map(box => {
    [box.x, box.x + box.width].map(x => ((x - plot.x) * 100.0 / plot.width).to_fixed(0)).join("-")
  })
}

// In a line, # is its number, and TIME is that many seconds past three.
pub fn numbered(lines: [Text]) -> Text {
  var text = ""
  for at, line in lines {
    time = "2027-01-08 03:00:{(at + 1).zero_pad(2)}"
    text.add("{line.replace("#", "{at + 1}").replace("TIME", time)}\n")
  }

  text
}

// Some lines for each of the values, which have it in place of the form's $.
pub fn lines_with(form: Str, values: Str, repeats: Size = 1) -> List<Text> {
  values.split(' ').list().flat_map(value => List.filled(repeats, form.replace("$", value)))
}

// Nine lines, of which 2, 5 and 8 are the second. In each, # is its number.
pub fn nine_lines(first: Str, second: Str) -> Text {
  List
    .filled_by(9, at => (if at % 3 == 1 { second } else { first }).replace("#", "{at + 1}"))
    .join("\n")
}

// Each kind's count and level, as the side panel shows them.
pub fn kind_counts(tab: BrowserTab) -> List<Text> {
  ["routine", "warning", "error"].flat_map(level => {
    tab.texts(css("tr:has(.level-{level}) td:nth-child(2)")).map(count => "{count} {level}")
  })
}

// Problems shows the second of `nine_lines` each time, as a kind of this level.
pub fn expect_in_problems(first: Str, second: Str, level: Str = "error") -> BrowserTab {
  tab = open_at("Problems", nine_lines(first, second))
  expect outline(tab) == "1 2 [2] 5 [2] 8 9"
  expect kind_counts(tab) == ["6 routine", "3 {level}"]
  tab
}
