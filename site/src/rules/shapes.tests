test shape_of {
  "GET /orders/8123 took 12.5ms"           => "GET /orders/* took *"
  "job 3f2b8c1e-9d4a-4e0b-a1c2-abcdefabcdef done" => "job * done"
  "commit deadbeef by ann.lee+ci@example.com failed" => "commit * by * failed"
  "from 10.0.0.1:443, fe80::ab:1 or aa:bb:cc:dd:ee:ff" => "from * or *"
  "drift -5 on pod web-7d9f-xkqzp"         => "drift * on pod *"
  "dropped [1, 2, 3]"                      => "dropped [*]"
  "user=alice order_id=xyz state=open"     => "user=* order_id=* state=open"
  `{"traceId":"xyz","msg":"up"}`           => `{"traceId":"*","msg":"up"}`
  "charge ch_fedcba on web-abcdef"         => "charge * on *"
  "version 2.36-9+deb12~rc1"               => "version *"
  "took 850µs, drift +5, load [  7%]"      => "took *, drift *, load [*%]"
  "login user=ann.lee host=db.example.com" => "login user=* host=*"
  "Feed::fetch and Feed::batch"            => "Feed::fetch and Feed::batch"
  "no such user found"                     => "no such user found"
  "org.aws.S3Exception: denied"            => "org.aws.S3Exception: denied"
  "  INFO \t  up\r\n"                      => "INFO up"
  "用户123登录"                            => "用户*登录"
  ""                                       => ""
}

test "numbers and ids never change a shape" (count: Int, id: u64, address: (u8, u8), ms: u32) {
  line =
    "sent {count} rows for {id.hex(8)} to 10.0.{address.0}.{address.1} in {ms / 10}.{ms % 10}ms"
  expect shape_of(line) == "sent * rows for * to * in *"
}

test "any text has a shape that's no longer than it" (line: Text) {
  expect shape_of(line).size <= line.size
}

test "a number is blanked whole, whatever its sign, unit and padding" (number: u16) {
  (sign, unit) = (each("", "-", "+"), each("", "ms", "µs", "μs", ".5s"))
  for before in ["took ", "took=", "[", "("] {
    value = "{sign}{number}{unit}".pad_start(7)
    expect shape_of("{before}{value} of C++ x = 1") == "{before}* of C++ x = *"
  }
}

const syllables: List<Text> = ["ann", "é", "Жан", "7", "a.b", "o-k", "a_b"]

test "a name is blanked whole, and what's around it is kept" (first: u8, more: List<u8>) {
  name = ([first] + more).map(pick => syllables[Int(pick) % syllables.size]).join("")
  for shape in [
    "user=* failed",
    "host=*.",
    "user=*,down",
    "user=*登录失败",
    `{"userId":"*","a":"b"}`,
  ] {
    expect shape_of(shape.replace("*", name)) == shape
  }

  expect shape_of("user=\"{name} {name}\" left") == `user="*" left`
  expect shape_of("发给{name}@example.com failed") == "发给* failed"
}
