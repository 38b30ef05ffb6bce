import ../rules/logbook { Logbook }
import ../rules/report { Report }

test "the page finds just the kinds and the silence that the story has" {
  log = Logbook(log_text(10_000))
  expect log.lines.size == 10_000

  messages = story.streams.map(stream => stream.message) + story.events.map(event => event.1)
  expect log.census.kinds.size == Set.of(messages).size
  expect log.follows_silence.count(is_silence => is_silence) == 1

  restart = log.follows_silence.find(true) else panic("there is a silence")
  expect log.census.kind_at(restart - 1).pattern.contains("OutOfMemoryError")
}

test "nine kinds pause and come back in the sample's outage" {
  set_time_limit(120s)
  log = Logbook(log_text(200_000))
  expect not log.surges.begins_at.has(true)  // Its floods are all of new kinds.

  report = Report(log, log.entry_of_line(18_931), log.entry_of_line(191_731))
  expect (report.under(:stopped).size, report.under(:began_and_stopped).size) == (1, 15)

  found = report.under(:came_back)
  expect found.size == 9
  expect found[..2].map(finding => log.census.kinds[finding.kind].pattern)
    == ["INFO [health] all checks passed in *", "INFO [orders] placed order * with * items"]
  expect found[0].note.starts_with("Last at 02:24:48, back at 02:50:07, 25 min")
  expect found[1].note.starts_with("Last at 02:31:59, back at 02:50:00, 18 min")

  restart = log.follows_silence.find(true) else panic("there is a silence")
  for finding in found[2..] {
    expect log.census.kind_of[..restart].find_last_where(kind => kind == finding.kind)
      == finding.entry
  }
}
