// Cuts a log's text into its lines.

pub spec fn joined(lines: [Text]) -> [u8] { lines.flat_map(line => line.bytes) }

// Each ends at its first line feed, which only the last may lack.
pub spec fn are_lines(lines: [Text]) -> Bool {
  every at, line in lines {
    line.size > 0
      and (line[line.size - 1] == '\n' or at == lines.size - 1)
      and every i in 0..line.size - 1 { line[i] != '\n' }
  }
}

// Each line keeps its ending, so that nothing of the original is lost.
pub fn split_lines(text: Str) -> List<Text> {
  claim joined(result) == text.bytes
  claim are_lines(result)

  var lines = List<Text>(), rest: Str = text
  while not rest.is_empty() {
    end = (rest.find('\n') else rest.size - 1) + 1
    lines.push(rest[..end])
    rest = rest[end..]
  }

  lines
}
