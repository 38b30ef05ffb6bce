// What Only new shows of logs that have stack traces.
import test_tabs { BrowserTab, css }

import ./rules/helpers { Prefix }
import ./steps { open_at, outline, tally }

with test_tabs

// A prefix that has milliseconds moves on by one with each line.
fn behind(prefix: Prefix, text: Str) -> Text {
  var log = ""
  for at, line in text.lines() {
    log.add("{prefix.text.replace(".000Z", ".{at.zero_pad(3)}Z")}{line}\n")
  }

  log
}

fn new_lines(tab: BrowserTab) -> Text { tab.texts(css(".line:has(.new) .line-number")).join(" ") }

data Case {
  prefix: Prefix,
  first: Text = "ERROR order failed",
  second: Text = "ERROR refund failed",
  stack: Text,
  visible: Int,
}

const python = """
  Traceback (most recent call last):
    File "a.py", line 3, in f
      go()
  requests.exceptions.ReadTimeout: timed out
  """

const java = "\njava.lang.IllegalStateException: pool closed\n\tat a.Pool.take(Pool.java:12)"

const postgres = """
  org.postgresql.util.PSQLException: ERROR: duplicate key
    Detail: Key (id)=(4) already exists.
  \tat a.Store.save(Store.java:8)
  """

const node = """
  Error: connect ECONNREFUSED 10.0.0.1:5432
      at TCP.done (node:net:1555:16) \{
    errno: -111,
    code: 'ECONNREFUSED'
  }
  """

const go = """
  [signal SIGSEGV: segmentation violation code=0x1 addr=0x0 pc=0x4a]

  goroutine 1 [running]:
  main.pay(0x1)
  \t/app/main.go:12 +0x1d
  """

test "two new errors are shown with all of their traces, and no piece of one is a kind" {
  set_time_limit(120s)
  Case { prefix, first, second, stack, visible } = each(
    Case { prefix: :container, first: "ERROR job failed", stack: python, visible: 12 },
    Case { prefix: :container, stack: java, visible: 10 },
    Case { prefix: :journal, stack: postgres, visible: 10 },
    Case { prefix: :bare, stack: postgres, visible: 10 },
    Case { prefix: :container, stack: node, visible: 14 },
    Case {
      prefix: :container,
      first: "panic: nil pointer dereference",
      second: "panic: bad address",
      stack: go,
      visible: 14,
    },
  )
  tick = "INFO tick 1"
  text = "{tick}\n{first}\n{stack}\n{tick}\n{second}\n{stack}\n{tick}\n{tick}"
  tab = open_at("Only new", behind(prefix, text))
  expect tally(tab) == "{visible} visible + 2 folded = {visible + 2} lines"
  expect outline(tab).ends_with(" {visible} [2]")
  expect tab.is_visible("3 first appearances")
  expect new_lines(tab) == "1 2 {visible / 2 + 2}"
  expect tab.texts(css("td:nth-child(2)")) == ["4", "1", "1"]
}

test "an error that follows a trace is a message of its own" {
  refusals = "Error: refused\n".repeat(3)
  text = "INFO tick 1\nERROR order failed\n{node}\n{refusals}"
  tab = open_at("Only new", behind(:container, text))
  expect new_lines(tab) == "1 2 8"
  expect outline(tab) == "1 2 3 4 5 6 7 8 [2]"
}

test "a trace stays with its entry behind Heroku, PM2, foreman and kubectl" {
  set_time_limit(120s)
  prefix = each(
    "2027-01-08T03:00:00.000000+00:00 app[web.1]:",
    "0|api      |",
    "03:00:00 web.1  |",
    "[pod/api-7d9f8b-xk2lp/api]",
    "[pod/api-7d9f8b-xk2lp/api] 2027-01-08T03:00:00.000000000Z",
  )
  (tick, stack) = ("INFO tick 1", "{java}\n\tat a.Shop.buy(Shop.java:7)")
  text = "{tick}\nERROR order failed{stack}\n{tick}\nERROR refund failed{stack}\n{tick}\n{tick}"
  tab = open_at("Only new", text.lines().map(line => "{prefix} {line}\n").join(""))
  expect new_lines(tab) == "1 2 7"
  expect outline(tab) == "1 2 3 4 5 6 7 8 9 10 [2]"
}

test "a trace is whole behind a name from Compose that begins with a capital or a digit" {
  name = each("API", "2fa-1", "Shop_Web.1")
  stack = "java.lang.IllegalStateException: closed\n\tat a.Pool.take(Pool.java:12)"
  lines = "INFO tick\nERROR order failed\n{stack}\nERROR refund failed\n{stack}\nINFO tick".lines()
  tab = open_at("Only new", lines.map(line => "{name}  | {line}").join("\n"))
  expect outline(tab) == "1 2 3 4 5 6 7 8"
  expect tab.is_visible("3 first appearances")
}
