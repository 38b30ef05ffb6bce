// Which time the page takes for a line's own.
import test_tabs { css }

import ./steps { bookmark, expect_in_problems, open_at, open_log, outline, time_between }

with test_tabs

test "a line whose time comes late is an entry of its own" {
  tab = expect_in_problems(
    "level=info ts=2027-01-08T03:00:0#Z msg=tick",
    "level=error caller=compactor.go:123 component=compactor org_id=acme ts=2027-01-08T03:00:0#Z msg=down",
  )
  expect time_between(tab, 2, 8) == ["6 s"]
}

test "the elapsed time goes by each line's own time, and not one that it mentions" {
  log = each(
    """
      level=info took=00:00:05 ts=2027-01-08T03:00:00Z msg=done
      level=info took=00:00:07 ts=2027-01-08T03:10:00Z msg=done
      """,
    """
      2027-01-08 03:00:00 INFO due time=2027-02-01T00:00:00Z
      2027-01-08 03:10:00 INFO due time=2027-02-01T00:00:00Z
      """,
  )
  expect time_between(open_log(text: log), 1, 2) == ["10 min"]
}

test "midnight makes nothing new, and bookmarks measure across it" {
  text = """
    [Thu Jan 07 23:59:58.100 2027] [core:info] served 1
    [Thu Jan 07 23:59:59.100 2027] [core:info] served 2
    [Fri Jan 08 00:00:00.100 2027] [core:info] served 3
    [Fri Jan 08 00:00:01.100 2027] [core:info] served 4
    """
  tab = open_at("Only new", text)
  expect outline(tab) == "1 [3]"
  expect tab.texts(css(".pick .pattern")) == ["[core:info] served *"]
  tab.click("Every line")
  bookmark(tab, "A", 1)
  bookmark(tab, "B", 4)
  expect tab.texts(css(".elapsed strong")) == ["3 s"]
}

test "journalctl's header makes no silence, and adds no time" {
  header = "-- Logs begin at Mon 2026-12-07 09:00:00 UTC, end at Fri 2027-01-08 03:10:00 UTC. --"
  ticks = List.filled_by(8, second => "Jan 08 03:00:0{second} web app[7]: INFO tick 1")
  tab = open_log(text: "{header}\n{ticks.join("\n")}")
  expect tab.texts(css(".key")) == ["2 first appearances", "0 silences"]
  bookmark(tab, "A", 1)
  bookmark(tab, "B", 9)
  expect tab.texts(css(".elapsed strong")) == ["7 s"]
}

test "a JSON line's time field may be Serilog's, MongoDB's or in capitals" {
  form = each(
    `{"took":"00:00:05","@t":"2027-01-08T03:MM:00Z"}`,
    `{"took":"00:00:05","t":{"$date":"2027-01-08T03:MM:00Z"}}`,
    `{"took":"00:00:05","Timestamp":"2027-01-08T03:MM:00Z"}`,
  )
  tab = open_log(text: "{form.replace("MM", "00")}\n{form.replace("MM", "10")}")
  expect time_between(tab, 1, 2) == ["10 min"]
}

test "the listing dims just a line's own time" {
  (line, time) = each(
    ("level=info took=00:00:05 ts=2027-01-08T03:00:00Z", "2027-01-08T03:00:00Z"),
    ("\u{1b}[32mThu Jan 07 23:59:58\u{1b}[0m served", "Thu Jan 07 23:59:58"),
  )
  expect open_log(text: line).texts(css(".stamp")) == [time]
}
