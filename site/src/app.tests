import test_tabs { css, open_tab, role, wait }

import ./rules/examples { short_outage }
import ./steps { open_log, paste_log, time_between, visible_text }

with test_tabs

test "a pasted log is listed in order, with its first appearances and its silence" {
  tab = open_log()
  expect visible_text(tab) == short_outage.lines().map(line => copy line.trim())
  expect tab.texts(css(".line:has(.new) .line-number")) == ["1", "2", "6", "9", "17"]
  expect tab.texts(css(".silence")) == ["Silent for 2 min 5 s"]
  expect tab.texts(css(".silence + .line .line-number")) == ["17"]
}

test "a log can be typed" {
  tab = open_tab("/")
  tab.type("Log text", "<b>up</b>")
  tab.click("Read this log")
  wait(100ms)
  expect visible_text(tab) == ["<b>up</b>"]
}

test "a paste outside the field opens the first log, but doesn't replace it" {
  tab = open_tab("/")
  for text in ["one", "two"] {
    tab.click(css("h1"))
    tab.paste(css("h1"), text)
    wait(100ms)
    expect visible_text(tab) == ["one"]
  }
}

test "a dropped file is read despite a broken byte, but a compressed one is refused" {
  tab = open_tab("/")
  tab.add_file("app.log.gz", "application/gzip", [0x1f, 0x8b, 8, 0])
  tab.drop_files(css(".opener"), ["app.log.gz"])
  wait(100ms)
  expect tab.has_text(role(:alert), "That isn't a text file.")

  tab.add_file("app.log", "text/plain", ['u', 'p', 0xff])
  tab.drop_files(css(".opener"), ["app.log"])
  wait(100ms)
  expect visible_text(tab) == ["up\u{fffd}"]
  expect tab.is_visible("app.log")
}

test "of two dropped files only the first is opened, without its byte order mark" {
  tab = open_tab("/")
  tab.add_file("a.log", "text/plain", "\u{feff}1799377200 up\n1799377260 up\n")
  tab.add_file("b.log", "text/plain", "ERROR down\n")
  tab.drop_files(css(each(".opener", "h1")), ["a.log", "b.log"])
  wait(100ms)
  expect visible_text(tab) == ["1799377200 up", "1799377260 up"]
  expect tab.is_visible("a.log") and tab.is_visible("1 first appearance")
  expect time_between(tab, 1, 2) == ["1 min"]
}

test "a file can be dropped on an open log, which stays if the file is too long" {
  set_time_limit(120s)
  tab = open_log(text: "one")
  tab.add_file("long.log", "text/plain", "a\n".repeat(1_000_001))
  tab.drop_files(css("h1"), ["long.log"])
  wait(100ms)
  expect tab.has_text(role(:alert), "a million lines")
  tab.click("Cancel")
  expect visible_text(tab) == ["one"]

  tab.add_file("short.log", "text/plain", "two")
  tab.drop_files(css("h1"), ["short.log"])
  wait(100ms)
  expect visible_text(tab) == ["two"]
}

test "a blank paste is refused, and the open log stays" {
  tab = open_log(text: "one")
  tab.click("Open a log")
  paste_log(tab, " \n")
  expect tab.has_text(role(:alert), "That has no lines in it.")
  tab.click("Cancel")
  expect visible_text(tab) == ["one"]
}

test "Cancel stops a log that's still being read, and of two pastes the later wins" {
  tab = open_log(text: "one")
  tab.click("Open a log")
  tab.paste("Log text", "two")
  tab.click("Cancel")
  wait(1s)
  expect visible_text(tab) == ["one"]

  tab.click("Open a log")
  tab.paste("Log text", "three")
  paste_log(tab, "four")
  expect visible_text(tab) == ["four"]
  expect tab.count(role(:dialog)) == 0
}

test "both screens fit a phone" {
  tab = open_tab("/")
  tab.resize(390, 800)
  expect not tab.overflows_horizontally(css("html, .welcome"))
  paste_log(tab, short_outage)
  tab.type("Search", "order")
  expect not tab.overflows_horizontally(css("html, .workspace, .toolbar, .listing, .legend"))
}

// The look grays a dialog's paragraph if it's just below a heading, and any other needs the class.
test "all of Help's paragraphs are gray" {
  tab = open_log()
  tab.click("Help")
  expect tab.texts(css(".help-dialog :is(h2 + p, p.muted)")) == tab.texts(css(".help-dialog p"))
  expect tab.count(css(".help-dialog p")) > 0
}
