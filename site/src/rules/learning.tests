import ./helpers { twelve_names }

fn with_names(count: Int, shape: Str) -> List<Text> {
  twelve_names[..count].map(name => shape.replace("NAME", name))
}

test "a word with twelve spellings is an identifier, and other messages are left alone" {
  shapes = with_names(12, "Invalid user NAME from *") + ["Valid user ann from *"]
  expect patterns_of(shapes)
    == List<Text>.filled(12, "Invalid user * from *") + ["Valid user ann from *"]
}

test "eleven spellings are too few, however often they come" {
  shapes = with_names(11, "Invalid user NAME from *")
  expect patterns_of(shapes + shapes) == shapes + shapes
}

test "short messages and the names of errors are never merged" {
  shapes = with_names(12, each("INFO [db] NAME", "the job failed with NAMEException"))
  expect patterns_of(shapes) == shapes
}

const telling: List<Text> = ["ERROR", "failed", "Timeout", "event=up"]

// README.md's rule, a word at a time.
fn plain_patterns(shapes: [Text]) -> List<Text> {
  var all_words = shapes.map(shape => shape.split(' ').map(word => "{word}"))
  for position in 0..5 {
    before = copy all_words
    for edit words in all_words {
      if words.size < 4 or position >= words.size or telling.has(words[position]) { continue }
      alike = before.filter(other => {
        other.size == words.size
          and not telling.has(other[position])
          and other[..position] == words[..position]
          and other[position + 1..] == words[position + 1..]
      })

      if Set.of(alike.map(other => other[position])).size >= 12 { words[position] = "*" }
    }
  }

  all_words.map(words => words.join(" "))
}

// Up to 14 messages that differ in one word. The first may have a word that's never learned there.
data Family { is_error: Bool, length: u8, varied: u8, spellings: u8, first: u8 }

fn Family.shapes(self) -> List<Text> {
  all_words: List<Text> = [if @is_error { "ERROR" } else { "INFO" }, "z", "zz", "z", "zzz"]
  List.filled_by(14 - Int(@spellings) % 6, spelling => {
    var words = all_words[..5 - Int(@length) % 3].map(word => "{word}")
    words[Int(@varied) % words.size] = "z".repeat(spelling + 1)
    if spelling == 0 and telling.get(Int(@first) % 8) is some(word) {
      words[Int(@varied) % words.size] = word
    }

    words.join(" ")
  })
}

type Families = List<Family> where it.size <= 8

test "learning merges just the messages that the plain rule does" (families: Families) {
  shapes = families.flat_map(family => family.shapes())
  expect patterns_of(shapes) == plain_patterns(shapes)
}

test "only the first 24 words can be learned" {
  (position, kinds) = each((23, 1), (24, 12))
  expect Set.of(patterns_of(with_names(12, "{"so ".repeat(position)}NAME"))).size == kinds
}

test "a customer's name in JSON is learned without the message that's next to it" {
  accepted = with_names(12, `{"msg":"payment for order accepted","customer":"NAME"}`)
  patterns = patterns_of(accepted + [`{"msg":"payment for order declined","customer":"ann"}`])
  expect Set.of(patterns[..12]).size == 1 and patterns[12] != patterns[0]
}

test "learning one field of a message leaves every other as it was" {
  (separator, varied) = (each(" ", ",", ", ", ";", "|", " | "), each(0..3))
  var fields: List<Text> = ["ok", "state=open", "eu"]
  fields[varied] = "NAME"
  shape = "the payment has ended{separator}{fields.join(separator)}"
  expect patterns_of(with_names(12, shape)).all(pattern => pattern == shape.replace("NAME", "*"))
}
