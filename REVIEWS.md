# Reviews

## 2027-01-08, at a22892a

I tried the released page in Chromium: muting at every zoom, M in a dialog and with Ctrl, opening
another log, a log twice over, a file cut short, CRLF, a million lines, 100,000 kinds, 8,694 surges, a
200,000-frame trace and a 9 MB line. The counts always added up, and muting took under a second, as a
change of zoom does. Through a native build of rules/, I also read some 40 forms of log, and 800,000
random scraps with no panic.

I found no bug in muting or folding. The five below are in reading a line, and each was seen on the page.

### Bugs, worst first

An outline gives the visible lines' numbers, and each band's count in brackets. In 1 to 3, the log has
nine lines: lines 2, 5 and 8 are the error, the rest are the other line, and `#` is the line's number.
The right answer in *Problems* is then `1 2 [2] 5 [2] 8 9`, with an error kind of 3, since that zoom
says that it leaves errors.

**1. An ERROR after a logger's or a host's dotted name is routine.** The first form is Python's usual
`asctime - name - levelname - message`, and the second is syslog's.

    2027-01-08 03:00:0# - shop.db.pool - INFO - tick
    2027-01-08 03:00:0# - shop.db.pool - ERROR - down

    Jan  8 03:00:0# web.prod.example.com app[7]: INFO tick
    Jan  8 03:00:0# web.prod.example.com app[7]: ERROR down

README.md reads a level in the first five words, and ERROR is the fourth or third after the time. In
both forms the page shows `1 2 [7]`, the error's kind is routine, and the band counts no errors. With
`shop.db` or `web` as the name, it's right.

**2. A line whose time comes late in it is swallowed by the message above.**

    level=info ts=2027-01-08T03:00:0#Z msg=tick
    level=error caller=compactor.go:123 component=compactor org_id=acme ts=2027-01-08T03:00:0#Z msg=down

Every line has an ISO time and no trace, so each is an entry. README.md gives no limit on where a time
may be. The page shows `1 2 3 [6]`, and the band counts no errors. Each error is part of the info line
above it, in a routine kind, so it has no kind, time or mark of its own. Without
`component=compactor org_id=acme`, it's right.

**3. The word "level" in a message hides the line's own level field.**

    {"msg":"tick","level":"info"}
    {"msg":"stock level too low","level":"error"}

README.md says that such a field gives the level. The page shows `1 2 [7]`, the error's kind is routine,
and the band counts no errors. With `stock too low`, it's right.

**4. A trace is cut from its entry if Compose's name begins with a capital or a digit.** `→` is a tab.

    API  | INFO tick
    API  | ERROR order failed
    API  | java.lang.IllegalStateException: closed
    API  | →at a.Pool.take(Pool.java:12)
    API  | ERROR refund failed
    API  | java.lang.IllegalStateException: closed
    API  | →at a.Pool.take(Pool.java:12)
    API  | INFO tick

SPEC.md says that a trace always stays with its entry, and README.md lists Compose's prefix. So *Only
new* should show all 8 lines and 3 first appearances, as it does with `api`. It shows `1 2 3 4 5 [3]`
and 5 first appearances: the frame is marked new, and the refund's trace is folded away from it.
`2fa-1` does the same.

**5. The afternoon is read as the morning with `pm`, or with a narrow space before `PM`.**

    1/8/2027, 11:59:59 am INFO tick
    1/8/2027, 1:00:00 pm INFO tick

Bookmarks on the two lines should give 1 h 1 s, and there should be one kind, since they differ only in
their timestamps. The page gives −10 h 59 min 59 s and 2 first appearances. It's the same with `AM` and
`PM` after U+202F, which newer date formatters write. With a plain space and capitals, it's right.

### For the owner to decide

These follow README.md, or fall in a gap that it names, but could hurt someone on call.

- **Should sentences with no spaces be learned as identifiers?** Take 13 timed lines of
  `[main] INFO shop - `, each with a different Chinese sentence, and the last with `主库已切换为只读`
  (the primary is now read-only). They're one kind, so *Only new* gives `1 [12]`.
- **Should an uncaught trace or an untimed `ERROR` make its entry an error?** Below a timed `INFO tick`,
  a Python traceback or `ERROR disk full` joins it and stays routine. *Problems* folds the repeats, and
  the band counts no errors. Only `FATAL` and `panic:` count.
- **Should more levels be known?** ASP.NET's `fail:` and logrus's `ERRO[0002]` are routine. So is
  `[trace=a1] ERROR down`, where "trace" is the first level that's named.
- **Should a burst of late lines make a silence?** Take a line each second for ten minutes from
  03:00:00, and put 51 lines that are stamped 03:00:10 after the 400th. The page says "Silent for 6 min
  30 s", though no second was missed. With 50, it has no silence.
- **Should search ignore color codes?** With ERROR in red, a search for `ERROR db` finds nothing, though
  the kind's row says `ERROR db down`.
- **Should UTF-16, or a log that begins with NUL bytes, be opened?** PowerShell writes the first, and
  logrotate's copytruncate can leave the second. Both get "That isn't a text file".

These limits, which earlier tickets settled, still do harm too. A first `code=500` is folded with
`code=200`. A trace is cut behind IST, or by another container's line. A first line that mentions a date
next year hides a half-hour silence just after it. A flood in a kind's opening hides the next one like it.
