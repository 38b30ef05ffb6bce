import ../rules/logbook { Logbook }

test "the page finds just the kinds and the silence that the story has" {
  log = Logbook(log_text(10_000))
  expect log.lines.size == 10_000

  messages = story.streams.map(stream => stream.message) + story.events.map(event => event.1)
  expect log.census.kinds.size == Set.of(messages).size
  expect log.follows_silence.count(is_silence => is_silence) == 1

  restart = log.follows_silence.find(true) else panic("there is a silence")
  expect log.census.kind_at(restart - 1).pattern.contains("OutOfMemoryError")
}
