import ./lines { examine_all }
import ./spans

// How many lines each entry has.
fn entry_sizes(text: [Str]) -> List<Int> {
  spans.runs(continuations(examine_all(text.map(line => "{line}")))).map(run => run.size())
}

const java: List<Text> = [
  "java.sql.SQLException: expired at 2027-01-08 03:00:00",
  "\tat shop.Pool.take(Pool.java:12)",
  "Caused by: java.io.IOException: closed",
  "\t... 12 more",
]

const python: List<Text> = [
  "Traceback (most recent call last):",
  `  File "app.py", line 3, in main`,
  "    cart[key]",
  "    ~~~~^^^^^",
  "KeyError: 'sku'",
  "",
  "During handling of the above exception, another exception occurred:",
  "",
  "Traceback (most recent call last):",
  `  File "app.py", line 5, in main`,
  "    fail()",
  "ValueError: no",
]

const node: List<Text> = ["TypeError: x is undefined", "    at pay (/app/pay.js:3:9)"]
const go: List<Text> = ["", "goroutine 1 [running]:", "main.pay(0x1)", "\t/app/main.go:12 +0x1d"]

test "a trace joins the message above it, with or without timestamps" {
  trace_lines = each(java, python, node, go)
  stamp = each("", "2027-01-08 07:00:00 ", "[07:00:00] ")
  text = "{stamp}INFO a\n{stamp}ERROR b\n{trace_lines.join("\n")}\n{stamp}INFO c"
  expect entry_sizes(text.lines()) == [1, 1 + trace_lines.size, 1]
}

test "a trace holds together when a collector has put a prefix on each line" {
  trace_lines = each(java, python, node, go)
  prefix = each(
    "web-1  | ",
    "web-1  | 2027-01-08T07:00:00Z ",
    "2027-01-08T07:00:00Z ",
    "Jan  8 07:00:00 web app[7]: ",
    "2027-01-08T07:00:00Z stderr F ",
  )
  text = "INFO a\nERROR b\n{trace_lines.join("\n")}\nINFO c".replace("\n", "\n{prefix}")
  expect entry_sizes("{prefix}{text}".lines()) == [1, 1 + trace_lines.size, 1]
}

test entry_sizes {
  []                                         => []
  ["\tat a.b(C.java:1)", "\tat a.b(C.java:2)", "up"] => [2, 1]
  ["Error: refused", "Error: refused"]       => [1, 1]
  ["Error: a", "  at f (a.js:1)", "Error: a", "  at f (a.js:1)"] => [2, 2]
  ["banner", "07:00:00 query", "SELECT 1", "07:00:01 done"] => [1, 2, 1]
  ["07:00:00 build", "one", "two", "three"]  => [1, 1, 1, 1]
  ["07:00:00  INFO padded", "07:00:00\tINFO\ttabbed", "   07:00:00 indented"] => [1, 1, 1]
  ["failed", "at new Cart (a.js:1:2)", "at step 1)"] => [2, 1]
  ["ERROR a", " WARN b", " INFO 07:00:00 c"] => [1, 1, 1]
  ["failed", `  File "a.py", line 1`, "KeyboardInterrupt", "up"] => [3, 1]
}

fn sizes_in(text: Str) -> List<Int> { entry_sizes(text.lines()) }

// The limits that README.md gives.
test sizes_in {
  "ERROR a\n  File \"a.py\"\nValueError: one\ntwo\nINFO b" => [3, 1, 1]
  "ERROR a\n  File \"a.py\"\nserver started"               => [2, 1]
  "up\nError: refused\norder failed\nBoom: x\n  at f"      => [5]
  "up\nError: refused\nERROR failed\nBoom: x\n  at f"      => [1, 1, 3]
  "up\nError: refused\nError: x\n  at f"                   => [1, 3]
  "up\npanic: one\nand two\n\ngoroutine 1 [running]:"      => [1, 4]
  "ERROR a\nerror: duplicate key\n  at f"                  => [3]
  "ERROR a\nBoom: one\nHint: two\nand three\n  at f"       => [5]
  "ERROR a\n  at f\n INFO: b\n  at f\n  c"                 => [2, 3]
  "db: up\nworker: failed\n  at f"                         => [1, 2]
  "INFO a\norder failed\n  at f"                           => [1, 2]
  "Error: a\n  at f \{\n}\n\nError: a\n  at f"             => [4, 2]
  "ERROR a\n  at f\nexit status 1"                         => [2, 1]
  "failed\nRuntimeError (x):\n  from a.rb:1\n#0 a.php(3)"  => [1, 2, 1]
}

test "an exception's text runs on for ten lines, or any number between two labeled messages" {
  run_on = "and so on\n"
  expect sizes_in("failed\nError: x\n{run_on.repeat(10)}  at f\nup") == [13, 1]
  expect sizes_in("failed\nError: x\n{run_on.repeat(11)}  at f\nup").size == 14
  expect sizes_in("ERROR a\nError: x\n{run_on.repeat(11)}  at f\nup").size == 14
  expect sizes_in("ERROR a\nError: x\n{run_on.repeat(500)}  at f\nINFO b") == [503, 1]
}

test "a message whose time is further along isn't an exception's text" {
  expect sizes_in("web 07:00:00 a\nError: refused\nweb 07:00:01 b\n  at f") == [2, 2]
}

test "the times that a trace mentions don't make a log one whose messages have times" {
  expect sizes_in("ERROR a\na.Late: 07:00:00\nnot 07:00:01\n  at f\nINFO b") == [4, 1]
}

test "another program's line doesn't join a trace in the journal" {
  lines = ["app[7]: failed", "app[7]: \tat a.B.c(B.java:1)", "kernel:   indented"]
  expect sizes_in(lines.map(line => "Jan  8 07:00:00 web {line}").join("\n")) == [2, 1]
}

test "a syslog prefix with no pid is known on the log's first line too" {
  lines = ["panic: one", "and two", "goroutine 1 [running]:"]
  expect sizes_in(lines.map(line => "Jan  8 07:00:00 web app: {line}").join("\n")) == [3]
}

test "a level still marks a message when it looks like a syslog prefix" {
  lines = ["up", "Error: refused", "WARN db: slow", "WARN db: down", "  at f"]
  expect sizes_in(lines.map(line => "07:00:00 {line}").join("\n")) == [1, 1, 1, 2]
}

test "the program's own time isn't taken for a syslog host" {
  lines = ["07:00:00 up", "07:00:01 db: slow", "07:00:01 db: down", "  at f", "07:00:02 up"]
  expect sizes_in(lines.map(line => "1799377200 {line}").join("\n")) == [1, 1, 2, 1]
}

test "a level and a logger's name aren't a syslog prefix, unless the line above has them too" {
  (text, sizes) = each(
    ("INFO a\nERROR db:  at most 3 left\nINFO b", [1, 1, 1]),
    ("INFO a\nERROR app[7]: Caused by: x\nINFO b", [1, 1, 1]),
    ("INFO a\nERROR app: Error: x\nERROR app:   at f\nERROR app:   at g\nINFO b", [1, 3, 1]),
    ("INFO a\nERROR app: failed\nERROR app: Boom: x\nERROR app:   at g\nINFO b", [1, 3, 1]),
  )
  expect sizes_in(text.lines().map(line => "07:00:00 {line}").join("\n")) == sizes
}

test "a Java trace is whole when rsyslog has written its tabs as #011" {
  lines = ["ERROR a", "a.BException: x", "#011at a.B.c(B.java:1)", "#011... 2 more", "INFO b"]
  expect sizes_in(lines.map(line => "Jan  8 07:00:00 web app[7]: {line}").join("\n")) == [4, 1]
}

test "Ruby's, PHP's and .NET's traces are whole in a container's log" {
  trace_text = each(
    "\tfrom a.rb:5:in 'g'\n\tfrom a.rb:6:in 'h'\n\tfrom a.rb:7:in '<main>'",
    "Stack trace:\n#0 /a.php(7): f()\n#1 \{main}",
    "   at A.B()\n--- End of stack trace from previous location ---\n   at A.C()",
  )
  lines = "ERROR a\n{trace_text}\nINFO b".lines().map(line => "07:00:00 {line}")
  expect sizes_in(lines.join("\n")) == [4, 1]
}

test "a Ruby frame is known when it's indented no further than its message" {
  expect sizes_in("07:00:00\t WARN slow\n07:00:00\t\tfrom a.rb:5:in 'g'") == [2]
}

test "a trace keeps its indent when every message is padded further" {
  lines = ["   ERROR down", "  + Exception Group Traceback (most recent call last):", "  | Boom: x"]
  expect sizes_in(lines.map(line => "07:00:00 {line}").join("\n")) == [3]
}

test "another process's line isn't an exception's text, behind Heroku or foreman" {
  (own, other) = each(("app[web.1]:", "heroku[router]:"), ("web.1  |", "web.2  |"))
  lines = ["{own} Error: x", "{other} served", "{own}   at f"]
  expect sizes_in(lines.map(line => "07:00:00 {line}").join("\n")) == [1, 2]
}

test "a logger's name on each line of a trace is known behind a collector's time too" {
  prefix = "03:00:00 web.1 | 07:00:00 ERROR app:"
  expect sizes_in("{prefix} Error: x\n{prefix}   at f") == [2]
}
