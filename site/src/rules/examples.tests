// A short outage, small enough for tests to work out their answers by hand. It has 20 lines and 16
// entries. The kinds first appear at lines 1, 2, 6, 9 and 17, and a silence comes before line 17.
pub const short_outage = """
  2027-01-08 03:00:00 INFO served order 1 in 10ms
  2027-01-08 03:00:01 INFO mailed receipt 1
  2027-01-08 03:00:02 INFO served order 2 in 12ms
  2027-01-08 03:00:03 INFO served order 3 in 9ms
  2027-01-08 03:00:04 INFO mailed receipt 2
  2027-01-08 03:00:05 WARN pool is 90% full
  2027-01-08 03:00:06 INFO served order 4 in 800ms
  2027-01-08 03:00:07 INFO mailed receipt 3
  2027-01-08 03:00:08 ERROR order 5 failed
  java.sql.SQLException: no connection
  \tat shop.Pool.take(Pool.java:12)
  2027-01-08 03:00:09 ERROR order 6 failed
  java.sql.SQLException: no connection
  \tat shop.Cart.save(Cart.java:40)
  2027-01-08 03:00:10 INFO served order 7 in 900ms
  2027-01-08 03:00:11 WARN pool is 100% full
  2027-01-08 03:02:16 INFO started
  2027-01-08 03:02:17 INFO served order 8 in 11ms
  2027-01-08 03:02:18 INFO served order 9 in 10ms
  2027-01-08 03:02:19 INFO served order 10 in 8ms
  """

// Three common kinds and no times. Lines 2, 6, 8, 9 and 11 are warnings, and 3, 10 and 12 errors.
pub const noisy_log = """
  INFO tick 1
  WARN old api
  ERROR pay timeout
  INFO tick 1
  INFO tick 1
  WARN old api
  INFO tick 1
  WARN old api
  WARN old api
  ERROR pay timeout
  WARN old api
  ERROR pay timeout
  INFO tick 1
  INFO tick 1
  """

// A message and how often it comes. A plan such as "0:1 10:30" has one in minute 0 and 30 in
// minute 10, each after one of that minute's first ticks.
pub data Flood { message: Str, plan: Str }

fn Flood.count_in(self, minute: Int) -> Int {
  @plan.split(' ').list().sum(part => part.strip_prefix("{minute}:")?.to_int() else 0)
}

// Half an hour with a tick at each second, but for the `quiet` minutes.
pub fn flooded_log(floods: [Flood], quiet: List<Int> = []) -> Text {
  var text = ""
  for minute in 0..30 {
    if quiet.has(minute) { continue }
    counts = floods.map(flood => flood.count_in(minute))
    for second in 0..60 {
      time = "2027-01-08 03:{minute.zero_pad(2)}:{second.zero_pad(2)}"
      text.add("{time} INFO tick 1\n")
      for at, flood in floods {
        if second < counts[at] { text.add("{time} {flood.message}\n") }
      }
    }
  }

  text
}

pub fn timeouts(plan: Str) -> Text { flooded_log([Flood { message: "ERROR pay timeout", plan }]) }

pub fn traced_timeouts(plan: Str) -> Text {
  message = "ERROR pay timeout\njava.io.IOException: closed\n\tat a.Pay.send(Pay.java:12)"
  flooded_log([Flood { message, plan }])
}

// 5,000 lines with no times. Line 2 and every tenth from 3,010 to 4,000 are timeouts.
pub fn untimed_timeouts() -> Text {
  List
    .filled_by(5000, at => {
      line = at + 1
      is_timeout = line == 2 or (3010 <= line <= 4000 and line % 10 == 0)
      if is_timeout { "ERROR pay timeout" } else { "INFO tick 1" }
    })
    .join("\n")
}
