// What the page takes for a new kind of message, apart from a new level.
import test_tabs

import ./steps { lines_with, numbered, open_at, outline }

with test_tabs

test "a word for failure, or a new event, is never taken for an identifier" {
  states = "queued waiting started running paused resumed retried synced built tested shipped done"
  events = "login logout view click search cart pay ship refund signup reset invite"
  (lines, expected) = each(
    (lines_with("TIME INFO s3_part#_$ id=#", "ok failed", repeats: 3), "1 [2] 4 [2]"),
    (lines_with("TIME INFO job 1 is now $", "{states} failed"), "1 [11] 13"),
    (
      lines_with(`{"event": "$", "level": "info"}`, "{events} disk_full"),
      "1 2 3 4 5 6 7 8 9 10 11 12 13",
    ),
  )
  expect outline(open_at("Only new", numbered(lines))) == expected
}
