# Reviews

Each review is of the program as it was then. Since fixed are the first one's bugs 1 to 4, and the
second's bugs 1 and 5 and its nested level. The owner has settled that the rest stay as they are, so no
question here is open. README.md gives them as limits.

## 2027-01-08, at a22892a

I tried the released page in Chromium: muting at every zoom, M in a dialog and with Ctrl, opening
another log, a log twice over, a file cut short, CRLF, a million lines, 100,000 kinds, 8,694 surges, a
200,000-frame trace and a 9 MB line. The counts always added up, and muting took under a second, as a
change of zoom does. Through a native build of rules/, I also read some 40 forms of log, and 800,000
random scraps with no panic.

I found no bug in muting or folding. The five below are in reading a line, and each was seen on the page.

### Bugs, worst first

An outline gives the visible lines' numbers, and each band's count in brackets. In 1 to 3, the log has
nine lines: lines 2, 5 and 8 are the error, the rest are the other line, and `#` is the line's number.
The right answer in *Problems* is then `1 2 [2] 5 [2] 8 9`, with an error kind of 3, since that zoom
says that it leaves errors.

**1. An ERROR after a logger's or a host's dotted name is routine.** The first form is Python's usual
`asctime - name - levelname - message`, and the second is syslog's.

    2027-01-08 03:00:0# - shop.db.pool - INFO - tick
    2027-01-08 03:00:0# - shop.db.pool - ERROR - down

    Jan  8 03:00:0# web.prod.example.com app[7]: INFO tick
    Jan  8 03:00:0# web.prod.example.com app[7]: ERROR down

README.md reads a level in the first five words, and ERROR is the fourth or third after the time. In
both forms the page shows `1 2 [7]`, the error's kind is routine, and the band counts no errors. With
`shop.db` or `web` as the name, it's right.

**2. A line whose time comes late in it is swallowed by the message above.**

    level=info ts=2027-01-08T03:00:0#Z msg=tick
    level=error caller=compactor.go:123 component=compactor org_id=acme ts=2027-01-08T03:00:0#Z msg=down

Every line has an ISO time and no trace, so each is an entry. README.md gives no limit on where a time
may be. The page shows `1 2 3 [6]`, and the band counts no errors. Each error is part of the info line
above it, in a routine kind, so it has no kind, time or mark of its own. Without
`component=compactor org_id=acme`, it's right.

**3. The word "level" in a message hides the line's own level field.**

    {"msg":"tick","level":"info"}
    {"msg":"stock level too low","level":"error"}

README.md says that such a field gives the level. The page shows `1 2 [7]`, the error's kind is routine,
and the band counts no errors. With `stock too low`, it's right.

**4. A trace is cut from its entry if Compose's name begins with a capital or a digit.** `→` is a tab.

    API  | INFO tick
    API  | ERROR order failed
    API  | java.lang.IllegalStateException: closed
    API  | →at a.Pool.take(Pool.java:12)
    API  | ERROR refund failed
    API  | java.lang.IllegalStateException: closed
    API  | →at a.Pool.take(Pool.java:12)
    API  | INFO tick

SPEC.md says that a trace always stays with its entry, and README.md lists Compose's prefix. So *Only
new* should show all 8 lines and 3 first appearances, as it does with `api`. It shows `1 2 3 4 5 [3]`
and 5 first appearances: the frame is marked new, and the refund's trace is folded away from it.
`2fa-1` does the same.

**5. The afternoon is read as the morning with `pm`, or with a narrow space before `PM`.**

    1/8/2027, 11:59:59 am INFO tick
    1/8/2027, 1:00:00 pm INFO tick

Bookmarks on the two lines should give 1 h 1 s, and there should be one kind, since they differ only in
their timestamps. The page gives −10 h 59 min 59 s and 2 first appearances. It's the same with `AM` and
`PM` after U+202F, which newer date formatters write. With a plain space and capitals, it's right.

### For the owner to decide

These follow README.md, or fall in a gap that it names, but could hurt someone on call.

- **Should sentences with no spaces be learned as identifiers?** Take 13 timed lines of
  `[main] INFO shop - `, each with a different Chinese sentence, and the last with `主库已切换为只读`
  (the primary is now read-only). They're one kind, so *Only new* gives `1 [12]`.
- **Should an uncaught trace or an untimed `ERROR` make its entry an error?** Below a timed `INFO tick`,
  a Python traceback or `ERROR disk full` joins it and stays routine. *Problems* folds the repeats, and
  the band counts no errors. Only `FATAL` and `panic:` count.
- **Should more levels be known?** ASP.NET's `fail:` and logrus's `ERRO[0002]` are routine. So is
  `[trace=a1] ERROR down`, where "trace" is the first level that's named.
- **Should a burst of late lines make a silence?** Take a line each second for ten minutes from
  03:00:00, and put 51 lines that are stamped 03:00:10 after the 400th. The page says "Silent for 6 min
  30 s", though no second was missed. With 50, it has no silence.
- **Should search ignore color codes?** With ERROR in red, a search for `ERROR db` finds nothing, though
  the kind's row says `ERROR db down`.
- **Should UTF-16, or a log that begins with NUL bytes, be opened?** PowerShell writes the first, and
  logrotate's copytruncate can leave the second. Both get "That isn't a text file".

These limits, which earlier tickets settled, still do harm too. A first `code=500` is folded with
`code=200`. A trace is cut behind IST, or by another container's line. A first line that mentions a date
next year hides a half-hour silence just after it. A flood in a kind's opening hides the next one like it.

## 2027-01-08, at b381a73

This one looked where the review above didn't, on the released page in Chromium. I tried 2,620 random
clicks, keys, drags and searches while swapping logs, and the counts and the lines' text stayed right.
I also tried search in many scripts, a 98 MB file, the end of a million lines at double pixel density,
a report on 100,000 kinds, 3,846 silences, and the years 1, 1970 and 9999. None gave a panic or a long
wait: the 98 MB file took 10 s to open, and 9 s for its first search. The bugs came from opening some 70
more forms of log. The code hasn't changed since the review above, so its five are still open.

### Bugs, worst first

Outlines are as above. So is the log in 1 to 4: nine lines, of which 2, 5 and 8 are the error, with `#`
for the line's number. The right answer in *Problems* is `1 2 [2] 5 [2] 8 9`, with an error kind of 3.
In each of the four, the page has no error kind, and no band counts an error.

**1. A level between hyphens isn't read, and its error can vanish altogether.** This is Python's
`%(asctime)s-%(name)s-%(levelname)s-%(message)s`.

    2027-01-08 03:00:0#-worker1-INFO-tick
    2027-01-08 03:00:0#-worker1-ERROR-down

SPEC.md says that a kind's first appearance is never folded, and README.md that an error is never of one
kind with a routine message. The page finds one kind and shows `1 [8]`. With `shop` for `worker1`, it
shows `1 2 [7]`. `03:00:0# - ERROR - down` is right.

**2. A lowercase level before a bar is lost, if a time follows.**

    info | 2027-01-08 03:00:0# | tick
    error | 2027-01-08 03:00:0# | down

README.md reads a level in any case, and this is the line's first word. The page shows `1 2 [7]`, and
the error's kind is `| down`. If both lines end in `payment 7`, they're one kind, and it shows `1 [8]`.
In capitals, or with no time, it's right.

**3. A log that's indented throughout loses its errors,** as when it's copied from a ticket's code block.
Each line here begins with four spaces.

        INFO 2027-01-08 03:00:0# tick
        ERROR 2027-01-08 03:00:0# down

Each line has its own level and time and there's no trace, so each is an entry. The page joins each error
to the INFO line above, and shows `1 2 3 [6]`. With `[INFO]` and `[ERROR]`, or a JSON array with an
indented record on each line, the whole log is one routine entry. With no indent, or with the time
first, it's right.

**4. A field named `Level` isn't read.**

    {"Message":"tick","Level":"Info"}
    {"Message":"could not reach db","Level":"Error"}

README.md says that a field such as `level=warn` gives the level. The page shows `1 2 [7]`, as it does
with Python's `"levelname":"ERROR"`. With `"level"`, it's right.

**5. A time that's only mentioned outranks the line's own, if it comes first.**

    level=info took=00:00:05 ts=2027-01-08T03:00:00Z msg=done
    level=info took=00:00:07 ts=2027-01-08T03:10:00Z msg=done

README.md counts a mentioned time "if the line has no other", so bookmarks on the two lines should give
10 min. The page gives 2 s, from 00:00:05 to 00:00:07. With `ts` before `took`, it's right.

**6. A Python trace is cut at a line of source that begins with `INFO`,** in a log with no times.

    ERROR order failed
    Traceback (most recent call last):
      File "a.py", line 3, in <module>
        INFO = load()
    KeyError: 'x'

Put that between two lines of `INFO tick`, followed by a copy that has `refund` for `order`. SPEC.md says
that a trace always stays with its entry, so *Only new* should show all 12 lines and 3 first appearances,
as it does with `DATA = load()`. It shows `1 2 3 4 5 6 7 8 9 [3]` and 5 first appearances, and the
refund's exception is folded away from it.

**7. Seconds since 1970 aren't read in brackets or after `ts=`.** The first is Nagios's form.

    [1799377200] INFO tick
    [1799377800] INFO tick

README.md lists such times, with no limit on their place, so bookmarks should give 10 min. The page says
"No timestamps", and the same for `ts=1799377200`. With no brackets, it's right.

### For the owner to decide

These follow README.md, or fall in a gap that it names, but could hurt someone on call.

- **Should a clock that's set back make a surge, and hide a silence?** Take a line every 10 s from
  03:00:00 to 03:59:50, and then the same hour again, as when summer time ends or two servers' logs are
  joined. The rate never changes, but the page marks a surge, "From 03:59:00 to 03:08:30, 58 entries, up
  to 58 a minute". Put a half-hour gap after the second run's 30th line, and it says "0 silences". After
  the 60th, it's found.
- **Should a log that's newest first have its silences?** With a line each second and a half-hour gap in
  the middle, it says "0 silences". Oldest first, it finds the gap.
- **Should a date in an exception's text cut the trace?** In a timed log, psycopg2's last line,
  `DETAIL:  Key (at)=(2027-01-01 00:00:00) already exists.`, becomes a routine entry with that time, and
  *Only new* folds its repeats away from their traces. With `(7)` as the key, it stays.
- **Should Docker's own JSON files be understood?** With each line wrapped as `{"log":"…\n","time":…}`,
  a Java trace is cut into single lines, and *Only new* folds a repeated trace away from a new error.
  `\tERROR\t` and `\u001b[31mERROR` in such a line are routine, as is rsyslog's `#033[31mERROR`.
- **Should a nested field give a JSON line's time or level?** In
  `{"order":{"time":"2026-03-01T10:00:00Z"},"time":"2027-01-08T03:10:00Z"}` the order's time wins, so
  ten minutes after a line at 03:00:00 reads −312 d 17 h. A nested `"level":"debug"` likewise makes a
  line routine whose own later field says `error`.
- **Should HAProxy's and Gin's 5xx be errors?** They write the status before the request, so a 503 or a
  500 is of one kind with the 200s, and even the first is folded.
- **Should `13/01/2027` settle the order of the other dates?** If the next line is from `01/02/2027`, the
  page gives −11 d, and not 19 d.
- **Should *Next match* go to the line that matches?** Search for the `Caused by:` below 120 frames. The
  page says "1 found" and goes to the entry's first line, with the match 100 lines below the screen.
- **Should dropping two files say that only the first was opened?** It shows just the first one's name.
