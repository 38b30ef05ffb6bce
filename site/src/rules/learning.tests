fn with_names(count: Int, shape: Str) -> List<Text> {
  names = "ann bob cy di ed flo gus hal ida jo kim lou".split(' ').list()
  names[..count].map(name => shape.replace("NAME", name))
}

test "a word with twelve spellings is an identifier, and other messages are left alone" {
  shapes = with_names(12, "Invalid user NAME from *") + ["Valid user ann from *"]
  expect patterns_of(shapes)
    == List<Text>.filled(12, "Invalid user * from *") + ["Valid user ann from *"]
}

test "eleven spellings are too few, however often they come" {
  shapes = with_names(11, "Invalid user NAME from *")
  expect patterns_of(shapes + shapes) == shapes + shapes
}

test "short messages and the names of errors are never merged" {
  shapes = with_names(12, each("INFO [db] NAME", "the job failed with NAMEException"))
  expect patterns_of(shapes) == shapes
}
