import ./examples { timeouts, traced_timeouts, untimed_timeouts }
import ./logbook { Logbook }

// Each surge's first and last lines, its size, its highest count and its usual.
fn sketch(text: Str) -> Text {
  log = Logbook(text)
  log.surges.of_kind
    .flat_map(found => found)
    .map(it => {
      "{log.line_number(it.first)}-{log.line_number(it.last)} {it.size} {it.peak} {it.usual}"
    })
    .join(", ")
}

fn surges_of(plan: Str) -> Text { sketch(timeouts(plan)) }

test surges_of {
  "0:1 10:30 11:30"       => "603-751 60 30 1"

  // What's high, and what's usual.
  "0:1 10:19"             => ""
  "0:1 10:20"             => "603-641 20 20 1"
  "0:10 10:30"            => ""
  "0:10 10:31"            => "612-672 31 31 10"
  "0:1 1:40 2:40"         => ""
  "0:1 2:40"              => "123-201 40 40 1"
  "0:1 4:15 10:30"        => ""
  "0:1 5:15 10:30"        => "618-676 30 30 1"
  "0:40 10:40 20:40"      => ""
  "10:40 11:40 12:40"     => ""

  // Where one ends, and a second wave.
  "0:1 10:30 12:5 15:40"  => "603-1016 75 40 1"
  "0:1 10:30 16:40"       => "603-661 30 30 1, 993-1071 40 40 1"
  "0:1 5:30 10:15 25:30"  => "303-361 30 30 1, 1548-1606 30 30 1"
  "0:1 5:30 11:15 25:30"  => "303-361 30 30 1"
  "0:1 10:30 20:40"       => "603-661 30 30 1, 1233-1311 40 40 1"

  // The minutes just before a surge never become usual, but the opening always is.
  "0:1 5:15 10:30 25:30"  => "618-676 30 30 1, 1548-1606 30 30 1"
  "0:1 1:9 2:30 20:27"    => "132-190 30 30 9"

  // A surge keeps its usual, and may run to the log's end.
  "0:1 20:60 25:20 29:20" => "1203-1861 100 60 1"

  // Slow growth isn't a surge.
  "0:5 6:12 12:30 18:60"  => ""
}

test "a trace's lines aren't counted as entries" {
  expect sketch(traced_timeouts("0:1 10:19")) == ""
  expect sketch(traced_timeouts("0:1 10:20")) == "605-681 20 20 1"
}

test "with no time passing, a log is cut every 1,000 lines, by each entry's first line" {
  expect sketch(untimed_timeouts()) == "3010-4000 100 100 1"

  // The last of the twenty begins on line 3,000, or on the next.
  (ticks, expected) = each((2959, "2962-3000 20 20 1"), (2960, ""))
  time = each("", "03:00:00 ")
  error = "{time}ERROR pay\n  at f\n"
  expect sketch(error + "{time}INFO tick\n".repeat(ticks) + error.repeat(20)) == expected
}

test "minutes are counted from the log's first time, and not by the clock" {
  (second, expected) = each((29, "2-21 20 20 1"), (30, ""))
  expect sketch("03:00:30 a\n" + "03:09:59 a\n".repeat(10) + "03:10:{second} a\n".repeat(10))
    == expected
}

test "a late entry is in the minute of the one above, as is one that's alone in the future" {
  late = "03:00:01 a\n".repeat(20)
  expect sketch("03:00:00 a\n03:09:00 b\n03:09:00 b\n{late}") == "4-23 20 20 1"
  expect sketch("03:00:00 a\n03:09:00 b\n{late}") == ""
}

test "a surge can come thousands of years after its kind's opening" {
  expect sketch("2027-01-08 03:00:00 a\n" + "9027-01-08 03:00:00 a\n".repeat(20)) == "2-21 20 20 1"
}

// README.md's rule, followed minute by minute. It gives each surge's first and last minutes, its
// size, its highest count and its usual.
fn model(counts: [Int]) -> List<(Int, Int, Int, Int, Int)> {
  var found = List<(Int, Int, Int, Int, Int)>()
  born = counts.find_where(count => count > 0) else return found
  var minute = born + 2
  while minute < counts.size {
    var usual = max(counts[born], counts[born + 1])
    for other in born + 2..minute {
      is_near_surge = found.any(surge => surge.0 - 5 <= other <= surge.1 + 5)
      if minute - other > 5 and not is_near_surge { usual = max(usual, counts[other]) }
    }

    highs = counts.map(count => count >= 20 and count > 3 * usual)
    if highs[minute] {
      var last = minute
      while highs[last + 1..min(last + 6, highs.size)].has(true) { last += 1 }
      during = counts[minute..last + 1]
      found.push((minute, last, during.sum(), during.max() else 0, usual))
      minute = last
    }

    minute += 1
  }

  found
}

// These counts and waits lie on both sides of the rule's limits.
const some_counts = [1, 1, 2, 6, 7, 10, 19, 20, 21, 22, 30, 31, 64]
const some_waits = [0, 0, 1, 3, 4, 5, 6]

fn counts_from(picks: [(u8, u8)]) -> List<Int> {
  var counts = List<Int>()
  for (wait, count) in picks {
    counts.grow_by(some_waits[Int(wait) % some_waits.size], 0)
    counts.push(some_counts[Int(count) % some_counts.size])
  }

  counts
}

test "two mingled kinds each have the model's surges" (a: List<(u8, u8)>, b: List<(u8, u8)>) {
  plans = [counts_from(a), counts_from(b)]
  var names = List<Text>(), minutes = List<Int>()
  for minute in 0..max(plans[0].size, plans[1].size) {
    for turn in 0..64 {
      for kind, counts in plans {
        if turn >= (counts.get(minute) else 0) { continue }
        names.push("{kind}")
        minutes.push(minute)
      }
    }
  }

  census = Census(names, names.map(_ => :routine))
  surges = Surges(census, minutes)
  for id, found in surges.of_kind {
    name = census.kinds[id].pattern
    expect found.map(it => (it.from, it.to, it.size, it.peak, it.usual))
      == model(plans[if name == "0" { 0 } else { 1 }])
    for surge in found {
      own = List.filled_by(
        names.size,
        at => names[at] == name and surge.from <= minutes[at] <= surge.to,
      )
      expect own.find(true) == surge.first and own.find_last_where(is_own => is_own) == surge.last
      expect surges.begins_at[surge.first]
    }
  }

  expect surges.begins_at.count(begins => begins) == surges.of_kind.sum(found => found.size)
}
