// Writes the sample log, which is the same every time.
import ./story { Stream, crash_second, restart_second }

// The story begins at half past one in the morning.
const first_second = 5400

pub fn log_text(line_count: Int) -> Text {
  traffic = List.filled_by(story.minutes * 60, traffic_at)
  all_traffic = traffic.sum()
  var dice = Dice {}, entries = List<Text>(), lines = 0, traffic_so_far = 0
  for second, amount in traffic {
    traffic_so_far += amount
    due = line_count * traffic_so_far / all_traffic - lines
    messages = messages_at(second, due, edit dice)
    for place, message in messages {
      ms = (place * 1000 + dice.below(1000)) / messages.size
      entries.push("{timestamp(second, ms)} {fill_in(message, edit dice)}\n")
      lines += lines_in(message)
    }
  }

  entries.join("")
}

// A second's events, and then recurring messages until there are enough lines.
fn messages_at(second: Int, due: Int, edit dice: Dice) -> List<Text> {
  var messages = story.events.filter(event => event.0 == second).map(event => event.1)
  var lines = messages.sum(message => lines_in(message))
  streams = streams_at(second)
  while lines < due {
    message = pick(streams, edit dice)
    lines += lines_in(message)
    messages.push(message)
  }

  messages
}

fn streams_at(second: Int) -> List<Stream> {
  if crash_second <= second < restart_second { return [] }
  story.streams.filter(stream => stream.from <= second / 60 < stream.until)
}

// A second's share of the lines, which ripples as real traffic does.
fn traffic_at(second: Int) -> Int {
  ripple = 100.0 + 7.0 * (F64(second) / 310.0).sin() + 4.0 * (F64(second) / 23.0).sin()
  streams_at(second).sum(stream => stream.weight * lines_in(stream.message))
    * ripple.to_int_clamped(0, 200)
}

fn pick(streams: [Stream], edit dice: Dice) -> Text {
  var roll = dice.below(streams.sum(stream => stream.weight))
  for stream in streams {
    if roll < stream.weight { return stream.message }
    roll -= stream.weight
  }

  panic("the roll is below the sum of the weights")
}

fn lines_in(message: Str) -> Int {
  if message.has('\n') { message.lines().size } else { 1 }
}

fn timestamp(second: Int, ms: Int) -> Text {
  at = first_second + second
  clock = "{(at / 3600).zero_pad(2)}:{(at / 60 % 60).zero_pad(2)}:{(at % 60).zero_pad(2)}"
  "2027-01-08 {clock}.{ms.zero_pad(3)}"
}

fn fill_in(message: Str, edit dice: Dice) -> Text {
  (before, some(after)) = message.cut('$') else return message
  value = match after[..1] {
    "n" => "{2 + dice.below(90)}"
    "N" => "{2000 + dice.below(28_000)}"
    "i" => "{10_000 + dice.below(90_000)}"
    else => dice.below(1 << 24).hex(6)
  }

  "{before}{value}{fill_in(after[1..], edit dice)}"
}

// The Park-Miller generator. Stet's own works in 64 bits, which is slow in JavaScript.
type Dice { state: Int = 2027 }

fn Dice.below(edit self, limit: Int) -> Int {
  @state = @state * 48_271 % 2_147_483_647
  @state % limit
}
