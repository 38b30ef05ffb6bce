// A terminal's color codes, which are no part of what a line says.

const escape = 0x1b
const code_bytes = ascii_set("0123456789;:")

// This is none if there's nothing to take out, which saves copying a large log.
pub fn uncolored(lines: [Text]) -> List<Text>? {
  claim (result is none) == every line in lines { not line.has(escape) }

  if not lines.any(line => line.has(escape)) { return none }
  lines.map(line => without_colors(line))
}

fn without_colors(line: Str) -> Text {
  var plain = "", rest: Str = line
  while rest.find(escape) is some(start) {
    end = end_of_color(rest, start)
    plain.add(rest[..if end is none { start + 1 } else { start }])
    rest = rest[(end else (start + 1))..]
  }

  plain.add(rest)
  plain
}

test without_colors {
  "\u{1b}[1;31mERROR\u{1b}[m down" => "ERROR down"
  "\u{1b}[01;31m\u{1b}[KERROR\u{1b}[m\u{1b}[K down" => "ERROR down"
  "\u{1b}[2Kcleared\u{1b}"         => "\u{1b}[2Kcleared\u{1b}"
  ""                               => ""
}

// Where a color code that starts here ends. grep adds [K to each, and tput adds (B to a reset.
fn end_of_color(line: [u8], start: Int) -> Int? {
  if line.slice(start + 1, start + 3) is some("[K" | "(B") { return start + 3 }
  if line.get(start + 1) != '[' { return none }
  end = line.skip(start + 2, code_bytes)
  if line.get(end) == 'm' { end + 1 } else { none }
}
