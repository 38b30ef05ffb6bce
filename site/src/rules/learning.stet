// Some identifiers are spelled like words, as a user's name is. They give themselves away by their
// variety: a great many shapes are the same but for that one word.
import ./levels
import ./shapes { blank_mark }

// With fewer than this, the words may well be states, such as "started" and "stopped".
const least_variants = 12
const least_words = 4
const furthest_word = 24

// JSON and CSV have no spaces between their fields.
const separators = ascii_set(" ,;|")

// Returns each shape's pattern, which has a star for each word that proved to be an identifier.
pub fn patterns_of(shapes: [Text]) -> List<Text> {
  claim result.size == shapes.size

  // Learning never splits a kind.
  claim every a in 0..shapes.size {
    every b in 0..shapes.size { shapes[a] != shapes[b] or result[a] == result[b] }
  }

  var places = Map<Text, Int>()
  var place_of = List<Int>()
  for shape in shapes {
    invariant every done, place in place_of { places.get(shapes[done]) == place }

    place_of.push(places.get_or_insert(shape, places.size))
  }

  var patterns = places.keys()
  for position in 0..furthest_word {
    if may_vary(patterns, position) { blank_varied_word(edit patterns, position) }
  }

  place_of.map(place => patterns[place])
}

// Most positions have too few spellings in the whole log, and this finds that out with no copying.
fn may_vary(patterns: [Text], position: Int) -> Bool {
  var words = List<Str>()
  for pattern in patterns {
    (start, end) = word_at(pattern, position) else continue
    if not words.has(pattern[start..end]) { words.push(pattern[start..end]) }
    if words.size >= least_variants { return true }
  }

  false
}

fn blank_varied_word(edit patterns: [Text], position: Int) {
  cuts = patterns.map(pattern => cut_out(pattern, position))
  var variants = Map<Text, List<Text>>()
  for cut in cuts {
    (rest, word) = cut else continue
    edit words = variants.get_or_insert(rest, [])
    if words.size < least_variants and not words.has(word) { words.push(word) }
  }

  for at, cut in cuts {
    (rest, _) = cut else continue
    if variants[rest].size >= least_variants { patterns[at] = rest }
  }
}

// Returns the pattern with a star in place of one word, and that word. One that names an error or
// a warning is never an identifier, and nor is an event. The star keeps any word for failure.
fn cut_out(pattern: Str, position: Int) -> (Text, Text)? {
  (start, end) = try word_at(pattern, position)
  word: Text = pattern[start..end]
  if pattern.bytes.split_n(' ', least_words).size < least_words { return none }
  if levels.level_of(word) != :routine or shapes.is_in_event(pattern, start, end) { return none }
  ("{pattern[..start]}{blank_mark}{shapes.failures_in(word)}{pattern[end..]}", word)
}

// Where a word starts and ends, counting from 0.
fn word_at(pattern: [u8], position: Int) -> (Int, Int)? {
  var start = 0, end = 0
  for _ in 0..=position {
    start = pattern.skip(end, separators)
    if start == pattern.size { return none }

    // In a browser, this is quicker than `find_in_or_end`.
    end = start
    while end < pattern.size and not separators.has(pattern[end]) { end += 1 }
  }

  (start, end)
}
