// Traces of each family, as their runtimes print them below a message.

pub table Example  | text: Str {
  java_after_blank | "\njava.lang.IllegalStateException: closed\n\tat a.Pool.take(Pool.java:12)"
  java_any_name    | "com.shop.Cart$Full\n\tat a.Cart.add(Cart.java:3) ~[shop.jar:1.0]\n"
  java_short_name  | "Boom: no stock\n\tat Main.main(Main.java:3)"
  java_unindented  | "java.lang.Throwable: x\nat a.B.c(B.java:1)\nat a.B.d(Native Method)\n... 2 more"
  java_thread      | "Exception in thread \"main\" a.Oops: x\n\tat a.Main.main(Main.java:3)"
  java_detail      | java_detail
  java_run_on      | java_run_on
  python_any_name  | "{python_frames}\nrequests.exceptions.ReadTimeout: timed out"
  python_lowercase | "{python_frames}\nsocket.timeout"
  python_run_on    | "{python_frames}\n__main__.f.<locals>.Bad: why: two reasons\n  one\n  two"
  python_syntax    | "  File \"a.py\", line 1\n    x = (\n        ^\nSyntaxError: never closed"
  python_chain     | python_chain
  python_group     | python_group
  node_details     | node_details
  node_any_name    | "Declined [CardError]: no funds\n    at pay (/app/pay.js:3:9)"
  node_run_on      | node_run_on
  node_json        | "ZodError: [\n  \{\n    \"code\": \"bad\"\n  }\n]\n    at parse (/app/z.js:1:2)"
  node_uncaught    | node_uncaught
  node_top_level   | "/app/a.js:1\nthrow new Error('x');\n^\n\nError: x\n    at /app/a.js:1:7"
  go_signal        | go_signal
  go_recovered     | "\tpanic: again\n\ngoroutine 1 [running]:\nmain.f()\n\tshop/main.go:3 +0x1"
  go_calls         | "main.pay\n\t/app/main.go:12\nruntime.goexit\n\t/go/asm_amd64.s:1650"
  rsyslog_java     | "a.BException: x\n#011at a.B.c(B.java:1)\n#011#011at a.B.d(B.java:2)"
  rsyslog_go       | "main.pay(0x1)\n#011/app/main.go:12 +0x1d"
  dotnet_async     | dotnet_async
  ruby_uncaught    | "\tfrom /app/a.rb:5:in `block in pay'\n\tfrom bin/rails:4:in '<main>'"
  ruby_logged      | "/app/a.rb:5:in 'Till#pay'\n/app/a.rb:9:in `each'"
  php              | php
}

const java_detail = """
  org.postgresql.util.PSQLException: ERROR: duplicate key
    Detail: Key (at)=(2027-01-08 03:00:00) already exists.
  \tat a.Store.save(Store.java:8)
  """

const java_run_on = """
  org.openqa.selenium.NoSuchElementException: no such element

  Build info: version 4
  gave up at 2027-01-08 03:00:00
  Command: find
  \tat a.Page.find(Page.java:8)
  \tSuppressed: java.io.IOException: not closed
  because it was busy
  \t\tat a.Page.close(Page.java:9)
  Caused by: java.util.regex.PatternSyntaxException: Unclosed group near index 4
  (abc
      ^
  \tat a.Page.match(Page.java:10)
  Caused by: a.Gone: first line
  Hint: second line
  \t... 12 more
  """

const python_frames = """
  Traceback (most recent call last):
    File "a.py", line 3, in f
      DEBUG = go(
              ^^^

          cart,
      )
    [Previous line repeated 996 more times]
  """

const python_chain = """
  {python_frames}
  psycopg2.errors.UniqueViolation: duplicate key
  DETAIL:  Key (id)=(4) already exists.


  The above exception was the direct cause of the following exception:

  Traceback (most recent call last):
    File "<stdin>", line 1, in <module>
  KeyboardInterrupt
  """

const python_group = """
    + Exception Group Traceback (most recent call last):
    |   File "a.py", line 1, in <module>
    | ExceptionGroup: jobs (1 sub-exception)
    +-+---------------- 1 ----------------
      | ValueError: 1
      +------------------------------------
  """

const node_details = """
  Error: connect ECONNREFUSED 10.0.0.1:5432
      at TCP.done (node:net:1555:16) \{
    errno: -111,
    fatal: true,
    [cause]: Error: inner
        at f (/app/a.js:1:2) \{
      code: 'X'
    }
  }
  """

const node_run_on = """
  AssertionError [ERR_ASSERTION]: Expected values to be strictly equal:
  + actual - expected

  1 !== 2

      at check (/app/a.js:1:2)
  """

const node_uncaught = """
  node:events:497
        throw er; // Unhandled 'error' event
        ^

  Error: listen EADDRINUSE: address already in use :::80
      at Server.listen (node:net:1872:16)
  Emitted 'error' event on Server instance at:
      at emitErrorNT (node:net:1899:8) \{
    port: 80
  }

  Node.js v22.15.0
  """

const go_signal = """
  [signal SIGSEGV: segmentation violation code=0x1 addr=0x0 pc=0x4a]

  goroutine 7 [running]:
  main.(*Till).pay(0x1, \{0x2, 0x3})
  \t/app/main.go:12 +0x1d
  ...additional frames elided...
  created by main.main in goroutine 1
  \t/app/main.go:5 +0x2

  goroutine 1 [chan receive, 2 minutes]:
  main.main()
  \t_testmain.go:47 +0x1
  exit status 2
  """

const dotnet_async = """
  System.Exception: x
   ---> System.IO.IOException: y
     at Shop.Till.Pay() in /app/Till.cs:line 3
     --- End of inner exception stack trace ---
     at Shop.Cart.Save()
  --- End of stack trace from previous location ---
     at Shop.Main()
  """

const php = """
  Stack trace:
  #0 /app/Till.php(7): Shop\\Till->pay('a')
  #1 [internal function]: run()
  #2 \{main}
    thrown in /app/Till.php on line 3
  """
