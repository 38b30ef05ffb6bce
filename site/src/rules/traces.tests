import ./lines { examine_all }
import ./spans

// How many lines each entry has.
fn entry_sizes(text: [Str]) -> List<Int> {
  spans.runs(continuations(examine_all(text.map(line => "{line}")))).map(run => run.size())
}

const java: List<Text> = [
  "java.sql.SQLException: expired at 2027-01-08 03:00:00",
  "\tat shop.Pool.take(Pool.java:12)",
  "Caused by: java.io.IOException: closed",
  "\t... 12 more",
]

const python: List<Text> = [
  "Traceback (most recent call last):",
  `  File "app.py", line 3, in main`,
  "    cart[key]",
  "    ~~~~^^^^^",
  "KeyError: 'sku'",
  "",
  "During handling of the above exception, another exception occurred:",
  "",
  "Traceback (most recent call last):",
  `  File "app.py", line 5, in main`,
  "    fail()",
  "ValueError: no",
]

const node: List<Text> = ["TypeError: x is undefined", "    at pay (/app/pay.js:3:9)"]
const go: List<Text> = ["", "goroutine 1 [running]:", "main.pay(0x1)", "\t/app/main.go:12 +0x1d"]

test "a trace joins the message above it, with or without timestamps" {
  trace_lines = each(java, python, node, go)
  stamp = each("", "2027-01-08 07:00:00 ", "[07:00:00] ")
  text = "{stamp}INFO a\n{stamp}ERROR b\n{trace_lines.join("\n")}\n{stamp}INFO c"
  expect entry_sizes(text.lines()) == [1, 1 + trace_lines.size, 1]
}

test "a trace holds together when a collector has put a prefix on each line" {
  trace_lines = each(java, python, node, go)
  prefix = each(
    "web-1  | ",
    "web-1  | 2027-01-08T07:00:00Z ",
    "2027-01-08T07:00:00Z ",
    "Jan  8 07:00:00 web app[7]: ",
    "2027-01-08T07:00:00Z stderr F ",
  )
  text = "INFO a\nERROR b\n{trace_lines.join("\n")}\nINFO c".replace("\n", "\n{prefix}")
  expect entry_sizes("{prefix}{text}".lines()) == [1, 1 + trace_lines.size, 1]
}

test entry_sizes {
  []                                         => []
  ["\tat a.b(C.java:1)", "\tat a.b(C.java:2)", "up"] => [2, 1]
  ["Error: refused", "Error: refused"]       => [1, 1]
  ["Error: a", "  at f (a.js:1)", "Error: a", "  at f (a.js:1)"] => [2, 2]
  ["banner", "07:00:00 query", "SELECT 1", "07:00:01 done"] => [1, 2, 1]
  ["07:00:00 build", "one", "two", "three"]  => [1, 1, 1, 1]
  ["07:00:00  INFO padded", "07:00:00\tINFO\ttabbed", "   07:00:00 indented"] => [1, 1, 1]
  ["ERROR a", " WARN b", " INFO 07:00:00 c"] => [1, 1, 1]
  ["failed", `  File "a.py", line 1`, "KeyboardInterrupt", "up"] => [3, 1]
}
