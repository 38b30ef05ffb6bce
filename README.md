# Log Overview Strip

A viewer for a huge log. It learns the log's recurring kinds of message, folds the routine ones, and
marks on a minimap where something new begins. It runs in the browser, and sends and saves nothing.

It's written in Stet, whose pages are experimental. This one has only been tried in Chromium.

    stet run --watch    # serves it at http://127.0.0.1:8080, with Node 22.15 or later
    stet test           # runs the tests, which need Chromium
    stet prove          # proves the claims
    stet release        # writes the site to site/dist

## Using it

Paste a log, drop a file, or open the 200,000-line sample. Nothing is saved, so a reload or a dropped
file discards the log and its bookmarks without asking.

- **The strip** is the whole log, by time or by line. A dot is a first appearance, a triangle is a
  surge, and hatching is a silence. Each lane is a kind of message, and is thicker where that surges.
  Click to go there. Surges whose marks would touch share one, which has their count and their worst
  level's color, and goes to the earliest.
- **Zoom** from *Every line* out to *Only new*. Click a band to unfold it, and the gray rail beside
  its lines to fold it again. *Next new* steps through the first appearances, surges and silences.
- **Drag across the strip,** or press A and B beside two lines, to see the time between them and the
  kinds that began, surged, stopped, or paused and came back. You can copy that as text.
- **Search,** or pick a kind in the side panel, to bring those entries out of their bands. The first
  200 matches in a line are marked.
- **Mute** a noisy kind with the bell in its row, or press M on one of its entries, to fold it at every
  zoom. The same again unmutes it, as does *Unmute all* beside the count of lines. Mutes last until
  another log is opened.
- Press **?** for the keys.

## The rules that it keeps

The proofs go by each line's time, level and pattern *as the page reads them*, and that reading is
mostly only tested. So an error that's misread as routine is folded like any routine message, with
every proof still true. "How it reads a log" has the rules, and "Limits" has the known misreadings.

**Visible lines plus folded counts equal the lines in the log, and unfolding restores the original
text and order.** It's proved that the text is cut just at its line feeds, and that the lines join
back into it. At every zoom, it's proved that the counts add up, and that putting each band's lines in
its place gives back all the lines in order.

**A kind's first appearance is never folded away.** It's proved that every folded entry has an earlier
one of its kind, that two entries are of one kind just when they have the same pattern and level, and
that learning an identifier never splits a kind. That different messages get different patterns is only
tested, so a new message can still be taken for a known kind and folded.

**What's read as a warning or an error is never of one kind with a routine message.** It's proved that
each entry's kind has the level that's read from that entry's own lines, whatever is learned. It's also
proved that an entry is an error if a line that joins it starts with `FATAL` or `panic:`, with no prefix
or indent. Reading a level is only tested, as is the rule that no other field's value changes what a
level field gives. So is telling kinds apart by statuses, words for failure and events.

**A stack trace stays with its entry,** but for the cases under "Limits". It's proved that an entry is
folded whole or not at all, and that none of these lines starts an entry, unless it starts the log:

- an indented one that begins with `at `, `... ` or `File "`, or is like `/app/main.go:12`
- an unindented one that begins with `Caused by:` or `Traceback (most recent call last)`

**A trace never swallows the message after it.** It's proved that a line starts an entry if its first
word is TRACE, DEBUG, INFO, WARN, WARNING, ERROR, CRITICAL or FATAL, which may be in brackets or have a
colon. That word has to be in one of two places:

- just after a time, unless the line repeats words such as `ERROR db:` from the one above
- at the start of the line, in a log where nothing looks like a time (no `:12:`, and no ten digits in
  a row)

Those two proofs about traces go by the text itself, once colors are out, so a misread line can't get
past them. Taking out colors is only tested. They allow these prefixes, in this order, and no others:

- Compose's `web-1 |`, `API |` or `2fa |`. The name has just letters, digits and `-_.@`, and is one
  that "How it reads a log" allows.
- A time like `2027-01-08 03:00:00` or `2027-01-08T03:00:00.250Z`, and one space. If a trace's own lines
  have such a time, some line of the log has to begin with one and a level.
- After that time, Kubernetes' `stdout F` or `stderr F`.

With other prefixes, frames and levels, less is proved:

- A line that's read as a frame never starts an entry, unless it starts the log.
- A line that's read as beginning with a level starts an entry. If it seems to have a syslog prefix,
  that's only proved if every line has one.
- In a log where no trace is found, every line starts an entry, unless it's read as blank, indented or
  a row of carets.

The last two need a time to be found in that line, or else in no line of the log.

Joining the rest of a trace, such as the line that names the exception, is only tested, on Java, Python,
Node, Go, .NET, Ruby and PHP. So are other messages after a trace, and the rule that a collector's
prefix, whatever name it has, doesn't change where a trace begins or ends.

**Messages that differ only in their timestamps are of one kind,** if those are in a form that the page
reads. This is only tested.

**The surges are exactly those that the rule gives.** The rule is under "How it reads a log". It's proved
that each kind has just those surges, with the right first and last entries and figures, and that each
entry is counted in the right minute. So after a kind's first two minutes, a minute with 20 or more
entries and over three times as many as any before it is always in a surge. A kind that stays within
three times its first minute's count never has one. It's also proved that no zoom folds a surge's first
entry, and that the counts on the strip's marks add up to the number of surges. The tags, the notes, and
where the marks lie and lead are only tested.

**Muting folds a kind, and in *Problems* it hides no other warning or error.** It's proved that:

- All of the above holds whatever is muted.
- A muted entry is in a band unless a rule keeps it in sight, and *Every line* folds nothing else.
- In *Problems*, muting one kind never changes whether another's warning or error is folded. That isn't
  so in *Rare*, where a common error may join a muted neighbor's band.
- With nothing muted, the bands are just the zoom's own, and each has at least two entries.

It's only tested that the buttons and M mute the right kind, that they don't fold another kind's entries
that you've unfolded or gone to, and that the count of muted kinds is right.

These are proved too, by the rules under "How it reads a log":

| What's proved | What's only tested |
|-|-|
| Selected, bookmarked, matching and unfolded entries stay out of bands. | Finding the matches, and passing on the page's state. For the first three, that's checked after every event in the page tests. |
| The entries on either side of a silence stay out of bands. | |
| Two neighbors that no rule keeps in sight share a band just when the zoom or a mute says so. | Reading a kind's level. |
| The silences are exactly the gaps that the rule picks, and the strip's list has them all. If the times are in order, each gap is the time since the last entry that has one. | Reading the times, and the gaps in a log whose times go backward. |
| The kinds that are reported as begun between two bookmarks are exactly those that first appear there. | The notes, the totals and the copied text. |
| Those reported as stopped are exactly those that paused, or are gone and overdue. None comes again before the later bookmark, and one that has repeated was away for over a step of the clock. | The report's list of kinds that are too near the end to tell. |
| Those reported as paused and came back are exactly those that have a pause with both sides between the bookmarks. Each is found once, with its longest, and in order. | That the report keeps that order, and each one's note and click. |
| Those reported as surged are exactly those that have an entry of a surge between the bookmarks. Each is found once, with its largest such surge, or the earliest of those. | Their order, and each one's note and click. |
| The elapsed time is the difference between the first and last times from one bookmark to the other. | Reading and writing a time. |
| The step behind *Next new* skips no first appearance, surge or silence. | Its button and keys. |

The build refuses code that makes a request, loads an address or uses the browser's storage.

The proofs are about calls that return. Indexes and sums that aren't proved safe are checked at run
time, and that no log fails such a check is only tested. So is all the rest: opening a file, where
things lie on the strip, search, and everything that the page draws from the proved rows and lists.

## How it reads a log

These are judgments that the spec leaves open, and an unusual log can fool them.

- **Times** can be in ISO, syslog or Apache form, a bare `07:12:36`, or seconds or milliseconds since
  1970. Those last two have to begin the line, after any prefix, or be in a JSON line's time field.
  Times are shown in the first zone that the log names. Lines are never sorted, so "first" means first
  in the text. A weekday, a month's name, AM or PM, and a common zone's name are part of the
  timestamp that they're written in, and ordinary words anywhere else. With a date, AM or PM, the hour
  may have one digit. CST is Chicago's and BST is London's, unless an offset is written too. An unknown
  zone such as IST is an ordinary word, so a trace is cut into single lines behind a prefix with one.
- **A time that's only mentioned** counts if it's the line's first and no time field outranks it, and
  `+1000` just after a time is read as its zone. But a line that begins with `-- ` and ends with ` --`,
  as journalctl's header does, has no time.
- **Times that run backward** are left so. A log that's newest first has negative elapsed times, and
  there "first" means latest. With no date that's read (a bare time, klog's `I0108`, a two-digit year),
  a gap of over 12 hours is taken as a step back.
- **Dates** may also be like `Jan 7, 2027`, `7 Jan 2027` or `07.01.2027`, and after a weekday the year
  may follow the time. Those like `01/07/2027` are all read in the order that makes the log's times jump
  least. A missing year or date is the one that's nearest to the line above, or at the top of a log,
  to the first date that it gives.
- **A JSON line's time** is in its first field that has one and is named `ts`, `time`, `timestamp`,
  `@timestamp`, `asctime`, `@t` or `$date`, even in a nested object. If there's none, it's the first
  time in the line.
- **A line that begins with `name=value`,** after any collector's prefix, has its own time in its first
  field that has one and is named `ts`, `time` or `timestamp`, however late that comes.
- **Any other line's time** is the first in it, and its hour has to be within 71 bytes of the line's
  start, or of a collector's prefix. A line whose time comes later has none, so it may join the entry
  above.
- **Behind a collector's time,** that's the entry's time. The line's own, in a field or not, only shows
  where entries begin.
- **A collector's prefix** is a time, Compose's `web-1 |`, Kubernetes' `stderr F`, syslog's
  `host program[pid]:`, Heroku's `app[web.1]:`, PM2's `0|api |`, foreman's `03:00:00 web.1 |` or
  kubectl's `[pod/api-7d9f/api]`. The program's own timestamp may follow it. In the last four, the name
  can be anything. It's part of the kind, but for its numbers, and is never read as a level. But
  `app[WARN]:` is a level and not Heroku's, and a name from Compose or syslog can be read as one if
  the line has no level field. Syslog's can even then, if there's no pid.
- **Compose's name** begins with a small letter, or else with a capital or a digit. Then it needs a
  letter, has no punctuation but `-_.@`, and isn't a level, so `ERROR | down` is a message. Before a
  time, the name is no part of the kind, even if it's really a word such as `PASS` or `FAIL`.
- **A terminal's color codes** are set aside before a line is read, but not by search.
- **An entry** is a line and its trace. If at least half of the messages have a time, a later line
  with none also joins the entry above it, even if it has a level. The lines of several containers or
  processes aren't untangled, so a trace is cut where another's line comes in the middle of it.
- **A crash** is an unindented line that begins with `FATAL` or `panic:`. If it joins the entry above
  it, it makes that an error. An indented one doesn't, and deep below a trace it isn't marked at all.
- **A kind** ignores words that have a digit, hashes, most addresses, and values such as `user=ann`. A
  word that has 12 or more spellings in otherwise equal messages is learned as an identifier, if they
  have at least four words, it's among the first 24, and it names no error or warning. Such a word ends
  at a space, a comma, a semicolon or a bar.
- **These tell kinds apart** all the same. They're the whole rule, so a failure that only shows in some
  other number or identifier, such as a 404, `code=500` or `web-1-failed`, is still folded away.
  - Whether a message is routine, a warning or an error.
  - An HTTP status from 500 to 599, after an access log's quoted request or in a field named `status`,
    `status_code` or `statusCode`. A field has `=` or `:` after its name, and a status in an address's
    query doesn't count. Such a message is an error whatever level it names, and its pattern has `5xx`.
  - The words fail, failed, failure, error, timeout, refused and denied, in any case. They're never
    learned as identifiers, nor lost from a name that underscores join. The rest of such a name is
    ignored if it has a digit, so `s3_put_failed` and `s3_get_failed` are both `*_failed`. A value
    such as `user=failed` is ignored whole.
  - The value of a field named `event`, no word of which is learned as an identifier. Its numbers are
    still ignored. If it's one name, that only loses the parts with a digit, so `s3_put` is `*_put`.
- **An entry's kind** goes by all its lines above the trace, and by the names and messages of the
  exceptions, even nested ones. The trace's other indented lines don't count.
- **A kind's level** is the first that's named in its first five words. Routine messages, warnings and
  errors are never of one kind. These are all the levels, and a message with none of them is routine:

  | | Words, in any case | As written | pino's `"level":` | klog's letter |
  |-|-|-|-|-|
  | Routine | trace, debug, info, notice | | 10, 20, 30 | `I0108` |
  | Warning | warn, warning, wrn | | 40 | `W` |
  | Error | err, error, severe, crit, critical, fatal, panic, emerg, `[alert]` | `FTL`, and a name that ends in `Error` or `Exception` | 50, 60 | `E`, `F` |

  pino's number has to be in the outermost JSON object, and klog's letter has to begin the message.
  The copied summary puts a kind's level in brackets if its pattern doesn't show it.
  - A name that dots join is one word. If it ends with a level, as `production.ERROR` does, it has the
    worst that its parts name. If not, as in `shop.debug.pool`, they only count when no other word does.
  - The first level in capitals between two hyphens, as in `worker2-ERROR-down`, is read as if they had
    spaces around them, for the kind too. That's only if it's then the level that the line names, and
    never in the name of a container, a process, or syslog's `host program[pid]:`.
  - A line's own `level`, `lvl` or `severity` field gives its level, whatever a quoted value, a nested
    object, or a name from Compose or in syslog's `host program[pid]:` says. In JSON, its own is the
    outermost object's. If it has several, it's the first that holds a level.
  - Only a 5xx status outranks that, or the message's own level before all the fields. They begin with
    the first word that has `=`, `{` or `"`.
  - With no such field, or one that holds none of these levels, the word after the first `level`, `lvl`
    or `severity` stands in for it, as in `log.level=warn`. It may be only a mention.
- **A rare kind** has at most a thousandth of the entries. Two always count as rare, and 21 never do.
- **A silence** is a gap of at least 5 seconds. It's five times as long as all but two of the last 500
  gaps, and as most of them. The first 20 gaps of a log have too little before them, so they're judged
  against each other: each is compared with the others among the first 19.
- **A surge** is a flood of a kind that's already known, even a routine one. The log is cut into
  minutes from its first time, as *By time* lays it out, so a late or untimed entry is in the minute of
  the one above. If no time passes, it's cut every 1,000 lines, by each entry's first line. Each kind's
  entries are counted in each minute, and the axis makes no difference.
  - A kind's *opening* is the minute of its first appearance, and the next. No surge begins there.
  - Its *usual*, at a later minute, is its highest count in its opening or in any other earlier minute.
    Those others leave out the five just before, and each of its earlier surges with the five minutes
    on either side.
  - A minute is *high* if its count is at least 20, and over three times the usual.
  - A surge begins at a high minute and keeps that usual. It goes on until five minutes in a row aren't
    high, or the log ends, and finishes with its last high minute. Its entries are all of that kind's
    from its first minute to its last.
- **Slow growth isn't marked as a surge,** since the usual grows with it. Nor is a flood in a kind's
  opening, which also sets the usual for the rest of the log.
- **Between two bookmarks** includes both. A kind that appears there has *stopped* if it's never seen
  again, or if it only comes back afterward, following a pause. The later bookmark's own kind hasn't.
- **Surged** lists each kind that has an entry of a surge between the bookmarks. It's there once, even
  if it's also under another heading, with the largest such surge, or the earliest of those. The note
  is the whole surge's, and a click goes to its first entry. Errors come first, then warnings, then
  routine kinds, each by that entry. The totals count them if there are any.
- **A pause** needs ten earlier appearances, and is over three times the longest gap between them.
  Gaps are in time, or in lines if no time passes in the log. An earlier pause is one of those gaps, so
  a second that's no longer than the first, or up to three times as long, isn't a pause.
- **Paused and came back** lists each kind that has a pause whose entries on both sides are between the
  bookmarks. It's there once, even if it's also under another heading, with its longest such pause. The
  longest come first, and then the earliest. The totals count them if there are any, and a click
  goes to the entry before the pause.
- **A kind is overdue** once it's been away for twice its longest gap, or for over 20 times its mean
  gap. If the log ends before that, the page doesn't say that it stopped, but that it can't tell, or
  only that it began. A kind that appears just once is overdue straight away.
- **An absence** only counts if it's over one step of the log's clock, which is a second if its times
  are all whole seconds apart.
- **A band** has at least two entries, or else one that's muted. Selected, bookmarked and matching
  entries stay out of bands, and so do a surge's first entry and those on either side of a silence.
- **A muted kind's entries** go into bands at every zoom, however rare or severe the kind is. One shares
  its band with a neighbor that's muted too, or whose kind the zoom folds among other kinds: a common
  routine one in *Problems*, any common one in *Rare*, and any in *Only new*.
  - What stays out of bands still does. That's the kind's first appearance, a surge's first entry, those
    on either side of a silence, and any that are selected, bookmarked, matching or unfolded by hand.
  - Muting leaves what's been unfolded as it is. Unmuting takes away the rail from a line that would no
    longer fold.
  - The strip, the legend and the report between bookmarks take no notice of mutes.

## Where a trace begins and ends

A trace from Java, Python, Node, Go, .NET, Ruby or PHP is found by its frames, even if rsyslog has
written their tabs as `#011`. It belongs to the message above it. It has the blank and indented lines
around it, the exception's name and text, its causes, and what the runtime prints last, such as Node's
`{ errno: -111 }` or Go's `exit status 2`. Go's `panic:` line is a message, as is the line where Ruby
or PHP names its exception. So is an error that has no frames, or that comes straight after another
trace.

**Where the text can't settle it,** the rule is that an unindented line is an exception's text only
if it's below the exception's name and more of the trace follows it. A line that begins with a time of
its own or a level (`INFO`, `[warn]`), or that syslog, Heroku or foreman has from another program, is a
message. So:

- If the last exception of a Python trace runs on to an unindented line, that starts an entry.
- A message with no level or time is taken for an exception's text if it comes between a line such as
  `Error: refused` and frames that have no such name of their own. To limit the harm, the text above
  the first frame has at most 10 unindented lines, unless the exception is between two of those sure
  messages.
- A name is one word. One that's neither like `TypeError` nor like `com.shop.Gone` has to be next to
  the frames, or just below one of those sure messages. Outside Python, one in lowercase has to be both.

There's one exception for levels. After a time, words such as `ERROR db:` are read as a prefix if the
line above has them too, since some loggers put them on each line of a trace. With no time before them,
from the program or a collector, each such line is a message.

If at least half of the messages have a time of their own, that settles it instead, with or without a
prefix. But behind a collector's time, a line that begins with a level is still a message.

**Traces of other families** are only recognized where their lines look like these. The rest, such as
Elixir's, are whole if only the messages have times. With no times, just their blank and indented lines
join, and with a time on every line, each line is an entry.

## Limits

A log can have 100 MB and a million lines. Bytes that aren't UTF-8 are replaced as a file is read, but
one in UTF-16, or that begins with NUL bytes, is refused. If several files are dropped, only the first is
opened. These misreadings are known too, and REVIEWS.md has examples of most.

**An error can be hidden.**

- These are routine:
  - ASP.NET's `fail:`, logrus's `ERRO[0002]`, and a field named `Level` or `levelname`
  - `[trace=a1] ERROR down`, since "trace" comes first
  - `12|ERROR | down`, and `error | 03:00:00 | down` in lowercase, where the level is taken for a name
  - a level just after an escape, as in `\tERROR` in Docker's JSON files, or rsyslog's `#033[31mERROR`
  - a 404, `code=500`, or a 5xx that comes before its request, as HAProxy's and Gin's do
- In a timed log, an uncaught trace or an `ERROR` with no time joins the entry above, which stays routine.
- In a log that's indented throughout, a line that doesn't begin with its time may join the one above.
- Different messages can be one kind. `feed::add` and `feed::dead` look like addresses, and 12 sentences
  with no spaces, as in Chinese, may be learned as an identifier. The other way round, `.5` and `::1`
  aren't of a kind with `0.5` and `10.0.0.1`.
- Search misses words that have a color code between them. *Next match* goes to an entry's first line,
  so a match deep in a trace may be off the screen.

**A trace can be cut:**

- by another container's or process's line, or behind a prefix with an unknown zone such as IST
- in a log with no times, at a line of Python source such as `INFO = load()`
- in a timed log, at an exception's last line if that mentions a time, as psycopg2's `DETAIL:` may
- at every line of Docker's JSON files, which aren't unwrapped

**A time can be wrong.**

- `pm` in lowercase, or `PM` after a narrow space, is read as the morning, and is part of the kind.
- Seconds since 1970 aren't read in brackets or after `ts=`.
- A time that's mentioned, or is in a nested JSON object, can be taken for the line's. One that's far
  ahead can hide a silence just after it.
- `13/01/2027` doesn't settle which way round the log's other dates are.
- A clock that's set back, as when summer time ends or two logs are joined, can make a false surge and
  hide a silence. Over 50 late lines in a row can make a false silence, and a log that's newest first
  shows none.

## The code

It's all in site/src. rules/ has the plain functions and their claims, and folding.stet and
logbook.stet are the places to start. spelling.stet says which lines the proofs about entries cover,
and surge_rule.stet what a surge is. state/ has the page's vars, views/ draws them, and sample/ writes
the sample. The page tests are beside app.stet.

The page uses Stet's look, icons, uploads, data_table, panes, dialog, tabs, toasts, tooltips and
shortcuts. It leaves out three parts that might seem to fit:

- code_view draws one unbroken text, with no place for bands or bookmarks among its lines.
- zoomable magnifies a picture, and zooming here changes what's folded.
- range_slider always has both ends, in order, and a bookmark may be unset or on either side.
