// Some words tell kinds apart wherever they stand, however many others have stood there.
import ./helpers { twelve_names }
import ./logbook { Logbook }

// The kinds of a line for each word. The word goes at the form's $, and the line's number at its #.
fn kinds_with(form: Str, words: [Text]) -> List<Size> {
  lines = List.filled_by(words.size, at => form.replace("$", words[at]).replace("#", "{at}"))
  Logbook(lines.join("\n")).census.kind_of
}

test "a word for failure makes one new kind, in any case and in any name" (capitals: u8) {
  lower = each("fail", "failed", "failure", "error", "timeout", "refused", "denied")
  word = List
    .filled_by(lower.size, at => if (capitals >> at) & 1 == 1 {
      lower[at].upper_ascii()
    } else {
      lower[at]
    })
    .utf8_lossy()
  for place in [
    "$",
    "($).",
    "state=$",
    `{"state":"$"}`,
    "upload_$",
    "s3_part#_$",
    "$_job_#",
    "a#_$_b",
    "s3-put_$-#",
    "put_$#",
    "$_abcdef",
  ] {
    expect (place, kinds_with("INFO job # is now {place}", twelve_names + [word, word])[11..])
      == (place, [0, 1, 1])
  }
}

test "what's beside a word for failure, or only looks like one, is still ignored" {
  expect Set.of(
    kinds_with(each("INFO job is now $_failed", "INFO job has timeout=$"), twelve_names)
  ).size == 1
  expect kinds_with(each("user=$", "job_id=s3_$", "s3_$@example.com", "web-#-$", "s3_$over"), [
    "ann", "fail",
  ]) == [0, 0]
  expect kinds_with("$", ["job_1_failed", "job_2_failed_3"]) == [0, 0]
}

test "no word of an event is learned, however the field is written" {
  field = each(
    "event=$",
    "event: $",
    "event = $",
    `event="user $ left"`,
    `{"event":"$"}`,
    `{"event": "a \"b\", $"}`,
    "\{'event': 'the $'}",
    `{\"event\":\"user $ left\"}`,
    `{"event": {"a": [1], "name": "$"}}`,
    "app.event=$",
    "event=s3_$_#",
    "event=aws.s3-$",
  )
  expect kinds_with("INFO job # sent {field} ok", twelve_names + twelve_names)
    == List.filled_by(24, at => at % 12)
}

test "the words outside an event are still learned, and its numbers are still ignored" {
  field = each(
    "event=paid by=$",
    `{"event":"it's paid","by":"$"}`,
    `{"by": "$", "event": "paid"}`,
    "last_event=$",
    `{\"event\":\"paid\",\"by\":\"$\"}`,
    `{"event": {"a": [1]}, "by": "$"}`,
    "event=it's by=$",
    "events=$",
    "the event $",
    "event=job_#",
    `event="pod web-#-$ is up"`,
  )
  expect Set.of(kinds_with("INFO job # sent {field} ok", twelve_names)).size == 1
  expect kinds_with("event=3f2b8c1e-$-4e0b-a1c2-0123456789ab", ["9d4a", "beef"]) == [0, 0]
  expect kinds_with("event=$", ["1", "-2", "3.5", "4-5"]) == [0, 0, 0, 0]
}
