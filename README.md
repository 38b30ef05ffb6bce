# Log Overview Strip

This page helps the person on call to find what changed in a huge log. It learns which messages
recur, folds them away, and marks on a minimap where something new begins. It runs in the browser,
and it sends and saves nothing.

- An **entry** is one message, with any stack trace below it.
- A **kind** is all the entries that differ only in their times, numbers and identifiers.
  `served order 1` and `served order 2` are of one kind, and the page calls it by its *pattern*,
  `served order *`.
- A **band** is one row that stands for a run of folded entries, and counts their lines.
- An entry's **level** says whether it's routine, a warning or an error.
- A **surge** is a flood of a kind that's already known, and a **silence** is a sudden gap in the
  whole log.

## Running it

The page is written in Stet, whose pages are experimental. It has only been tried in Chromium.

    stet run --watch    # serves it at http://127.0.0.1:8080, with Node 22.15 or later
    stet test           # runs the tests, which need Chromium
    stet prove          # proves the claims
    stet release        # writes the site to site/dist

## An example

Open the page, and paste this log.

```
03:00:00 INFO served order 1
03:00:01 INFO mailed receipt 1
03:00:02 INFO served order 2
03:00:03 INFO mailed receipt 2
03:00:04 INFO served order 3
03:00:05 ERROR order 4 failed
java.sql.SQLException: no connection
    at shop.Pool.take(Pool.java:12)
03:00:06 INFO served order 5
03:00:07 ERROR order 6 failed
java.sql.SQLException: no connection
    at shop.Cart.save(Cart.java:40)
03:00:08 INFO served order 7
```

Press *Only new*. The first entry of each of the three kinds stays in sight, and the rest go into
two bands. Below them, the page says "5 visible + 8 folded = 13 lines".

```
1  new  03:00:00 INFO served order 1
2  new  03:00:01 INFO mailed receipt 1
        3 lines over 2 s   2 kinds, led by INFO served order *
6  new  03:00:05 ERROR order 4 failed
7       java.sql.SQLException: no connection
8           at shop.Pool.take(Pool.java:12)
        5 lines over 2 s   1 error   2 kinds, led by INFO served order *
```

Now press *Every line*. Point at line 3 and press the A beside it, and then press the B beside line
13. The side panel says "1 kind of message began, and 1 stopped." Its *Copy summary* button gives
you this:

```
From 03:00:02, line 3 to 03:00:08, line 13
6 s, 11 lines

Began:
- ERROR order * failed | java.sql.SQLException: no connection (First at 03:00:05)

Stopped:
- INFO mailed receipt * (Last at 03:00:03, never seen again)
```

## Using it

Paste a log, drop a file, or open the 200,000-line sample. A reload or a dropped file discards the
open log and its bookmarks without asking.

**Zoom out to fold more.** A log of up to 200 lines opens in *Every line*, and a longer one in *Only
new*. Click a band to unfold it, and click the gray rail beside its lines to fold it again. A band
of over 40 entries can also unfold just its *First 20* or *Last 20*.

| Zoom | What it folds |
|-|-|
| *Every line* | It folds nothing, unless a kind is muted. |
| *No repeats* | It folds each run of entries of one kind. |
| *Problems* | It also folds common routine kinds together, which leaves warnings, errors and rare kinds. |
| *Rare* | It also folds common warnings and errors with those, which leaves rare kinds. |
| *Only new* | It folds all kinds together, which leaves first appearances, surges and silences. |

- **The strip** at the top is the whole log, by time or by line, and a click on it goes there. A dot
  is a kind's first appearance, a triangle is a surge, and hatching is a silence. Each lane is a
  kind, and is thicker where that surges. Surges whose marks would touch share one, which has their
  count and their worst level's color, and goes to the earliest.
- ***Next new*** steps through the first appearances, surges and silences.
- **Two bookmarks** give the time between them, and the kinds that began, surged, stopped, or paused
  and came back. To set them, drag across the strip, or press A and B beside two lines.
- **Search,** or pick a kind in the side panel, to bring those entries out of their bands. The first
  200 matches in a line are marked.
- **Mute** a noisy kind to fold it at every zoom. Press the bell in its row, or press M on one of
  its entries. The same again unmutes it, as does *Unmute all* beside the count of lines.
- Press **?** for the keys.

## What's proved, and what's only tested

These are proved, at every zoom and whatever is muted:

- The visible lines plus the folded counts equal the lines in the log, and unfolding restores the
  original text and order.
- A kind's first appearance is never folded away.
- An entry is folded whole or not at all, and the common forms of a stack frame never start an
  entry.
- What's read as a warning or an error is never of one kind with a routine message.
- The surges, the silences, and the kinds that began, surged, stopped or paused between two
  bookmarks are exactly those that the rules below give.

The proofs go by each line's time, level and pattern *as the page reads them*, and that reading is
mostly only tested. So an error that's misread as routine is folded like any routine message, with
every proof still true. Opening a file, search, and all that the page draws are only tested too.
[Limits](#limits) has the known misreadings, and [The proofs' fine print](#the-proofs-fine-print)
has the details.

## The rules

These are judgments that SPEC.md leaves open, and an unusual log can fool them.

### Opening a log

- A log can have 100 MB and a million lines.
- Bytes that aren't UTF-8 are replaced as a file is read, and a byte order mark is dropped. A file
  in UTF-16, or one that begins with NUL bytes, is refused.
- If several files are dropped, only the first is opened, and the page doesn't mention the others.
- Lines are never sorted, so "first" always means first in the text.
- A terminal's color codes are set aside before a line is read.

### Collectors' prefixes

A collector, such as Docker or syslog, may put a *prefix* on every line. That can be a time, or any
of the forms below, and the program's own timestamp may follow it. What a prefix names is the line's
*sender*.

| Collector | Prefix |
|-|-|
| Compose | `web-1 \|` |
| Kubernetes | `stderr F` |
| syslog | `host program[pid]:` |
| Heroku | `app[web.1]:` |
| PM2 | `0\|api \|` |
| foreman | `03:00:00 web.1 \|` |
| kubectl | `[pod/api-7d9f/api]` |

- In the last four, the sender's name can be anything, and it's part of the kind, but for its
  numbers. The one exception is that a level isn't taken for Heroku's name, so `app[WARN]:` is no
  prefix.
- Compose's name begins with a small letter, or else with a capital or a digit. In that case it
  needs a letter, has no punctuation but `-_.@`, and isn't a level, so `ERROR | down` is a message.
  Before a time, the name is no part of the kind, even if it's really a word such as `PASS` or
  `FAIL`.

### Times

A time can be in ISO, syslog or Apache form, a bare `07:12:36`, or seconds or milliseconds since
1970. A count since 1970 has to begin the line, after any prefix, or be in a JSON line's time field.

- A date may also be like `Jan 7, 2027`, `7 Jan 2027` or `07.01.2027`, and after a weekday the year
  may follow the time. Dates like `01/07/2027` are all read in the order that makes the log's times
  jump least.
- A missing year or date is the one that's nearest to the line above, or at the top of a log, to the
  first date that it gives.
- A weekday, a month's name, AM or PM, and a common zone's name are part of the timestamp that
  they're written in, and are ordinary words anywhere else. With a date, AM or PM, the hour may have
  one digit.
- Times are shown in the first zone that the log names. CST is Chicago's and BST is London's, unless
  an offset is written too.

**A line's own time** is the first of these that applies:

1. A line that begins with `-- ` and ends with ` --`, as journalctl's header does, has no time.
2. Behind a collector's time, that's the entry's time. The line's own, in a field or not, then only
   shows where entries begin.
3. In a JSON line, it's in the first field that has one and is named `ts`, `time`, `timestamp`,
   `@timestamp`, `asctime`, `@t` or `$date`, in any case and even in a nested object. If there's no
   such field, it's the first time in the line.
4. In a line that begins with `name=value`, after any prefix, it's in the first field that has one
   and is named `ts`, `time` or `timestamp`, however late that comes.
5. Otherwise it's the first time in the line, whose hour has to be within 71 bytes of the line's
   start, or of a prefix. A line whose time comes later has none.

### Entries and stack traces

If at least half of a log's messages have a time, a later line with none joins the entry above it,
even if it has a level. That also settles where a trace ends, if the times are the program's own,
with or without a prefix. But behind a collector's time, a line that begins with a level is still a
message.

A trace from Java, Python, Node, Go, .NET, Ruby or PHP is found by its frames, even if rsyslog has
written their tabs as `#011`. It belongs to the message above it. It has the blank and indented
lines around it, the exception's name and text, its causes, and what the runtime prints last, such
as Node's `{ errno: -111 }` or Go's `exit status 2`. Go's `panic:` line is a message, as is the line
where Ruby or PHP names its exception. So is an error that has no frames, or that comes straight
after another trace.

**Some lines are surely messages.** Those begin with a time of their own or a level (`INFO`,
`[warn]`), or else syslog, Heroku or foreman has them from another sender. There's one exception.
After a time, words such as `ERROR db:` are read as a prefix if the line above has them too, since
some loggers put them on each line of a trace. With no time before them, from the program or a
collector, each such line is a message.

**Where the text can't settle it,** an unindented line is an exception's text only if it's below the
exception's name and more of the trace follows it. So:

- If the last exception of a Python trace runs on to an unindented line, that starts an entry.
- A message with no level or time is taken for an exception's text if it comes between a line such
  as `Error: refused` and frames that have no such name of their own. To limit the harm, the text
  above the first frame has at most 10 unindented lines, unless the exception is between two sure
  messages.
- An exception's name is one word. One that's neither like `TypeError` nor like `com.shop.Gone` has
  to be next to the frames, or just below a sure message. Outside Python, one in lowercase has to be
  both.

**Traces of other families** are only recognized where their lines look like these. The rest, such
as Elixir's, are whole if only the messages have times. With no times, just their blank and indented
lines join, and with a time on every line, each line is an entry.

### Levels

These are all the ways to write a level:

| | Words, in any case | As written | pino's `"level":` | klog's letter |
|-|-|-|-|-|
| Routine | trace, debug, info, notice | | 10, 20, 30 | `I0108` |
| Warning | warn, warning, wrn | | 40 | `W` |
| Error | err, error, severe, crit, critical, fatal, panic, emerg, `[alert]` | `FTL`, and a name that ends in `Error` or `Exception` | 50, 60 | `E`, `F` |

**An entry's level** is given by the first of these that it has. With none of them, it's routine.

1. A crash that has joined the entry makes it an error. A crash is an unindented line that begins
   with `FATAL` or `panic:`. An indented one doesn't count, and deep below a trace it isn't marked
   at all.
2. An HTTP status from 500 to 599 makes it an error. The status has to be after an access log's
   quoted request, or in a field named `status`, `status_code` or `statusCode`. A field has `=` or
   `:` after its name, and a status in an address's query doesn't count.
3. klog's letter counts if it begins the message.
4. The first level in the first five words counts if it's before all the fields. They begin with the
   first word that has `=`, `{` or `"`.
5. The line's own `level`, `lvl` or `severity` field comes next, or the first of those that holds a
   level. A field in a quoted value or a nested object isn't its own, so in JSON it's the outermost
   object's.
6. pino's number also counts in an outermost object that's another field's value, as in
   `tank={"level":50}`, unless an earlier word gives a level by the next rule.
7. The word after the first `level`, `lvl` or `severity` stands in for a field, as in
   `log.level=warn`. It may be only a mention.
8. The first level in the first five words counts even among the fields.
9. Last comes the worst level inside a dotted name in the first five words, as in `shop.debug.pool`.

Three things bear on which words those rules see:

- A name that dots join is one word. If it ends with a level, as `production.ERROR` does, it's a
  level itself, and is the worst that its parts name.
- The first level in capitals between two hyphens, as in `worker2-ERROR-down`, is read as if they
  had spaces around them, for the kind too. That's only if it's then the level that the line names,
  and never in a sender's name, unless that's syslog's with no pid.
- A sender's name from Heroku, PM2, foreman or kubectl is never read as a level. One from Compose or
  syslog can be, if the line has no level field of its own. Syslog's can even then, if there's no
  pid.

### Kinds

An entry's kind goes by all its lines above the trace, and by the names and messages of the
exceptions, even nested ones. The trace's other indented lines don't count.

A kind ignores timestamps, words that have a digit, hashes, most addresses, and values such as
`user=ann`. A word that has 12 or more spellings in otherwise equal messages is learned as an
identifier, and is then ignored too. For that, the messages need at least four words, and the word
has to be among the first 24 and name no error or warning. Such a word ends at a space, a comma, a
semicolon or a bar.

**These tell kinds apart** all the same. They're the whole rule, so a failure that only shows in
some other number or identifier, such as a 404, `code=500` or `web-1-failed`, is still folded away.

- Entries of different levels are never of one kind.
- An HTTP status that makes its entry an error stays in the pattern, as `5xx`.
- The words fail, failed, failure, error, timeout, refused and denied count in any case. They're
  never learned as identifiers, nor lost from a name that underscores join. The rest of such a name
  is ignored if it has a digit, so `s3_put_failed` and `s3_get_failed` are both `*_failed`. A value
  such as `user=failed` is ignored whole.
- No word in the value of a field named `event` is learned as an identifier, though its numbers are
  still ignored. If the value is one name, that only loses the parts with a digit, so `s3_put` is
  `*_put`.

### Silences

A silence is a gap of at least 5 seconds. It's five times as long as all but two of the last 500
gaps, and as most of them. The first 20 gaps of a log have too little before them, so they're judged
against each other: each is compared with the others among the first 19.

### Surges

Any kind can surge, even a routine one. The log is cut into minutes from its first time, as *By
time* lays it out, so a late or untimed entry is in the minute of the one above. If no time passes,
it's cut every 1,000 lines, by each entry's first line. Each kind's entries are counted in each
minute, and the strip's axis makes no difference.

- A kind's *opening* is the minute of its first appearance, and the next. No surge begins there.
- Its *usual*, at a later minute, is its highest count in its opening or in any other earlier
  minute. Those others leave out the five just before, and each of its earlier surges with the five
  minutes on either side.
- A minute is *high* if its count is at least 20, and over three times the usual.
- A surge begins at a high minute and keeps that usual. It goes on until five minutes in a row
  aren't high, or the log ends, and finishes with its last high minute. Its entries are all of that
  kind's from its first minute to its last.

So slow growth isn't marked, since the usual grows with it. Nor is a flood in a kind's opening,
which also sets the usual for the rest of the log, and hides the next flood like it.

### Bands and mutes

- A band has at least two entries, or else one that's muted.
- Some entries stay out of bands at every zoom, even if they're muted. They are a kind's first
  appearance, a surge's first entry, those on either side of a silence, and any that are selected,
  bookmarked, matching or unfolded by hand.
- A kind is *rare* if it has at most a thousandth of the entries, and otherwise it's *common*. Two
  entries always count as rare, and 21 never do.
- A muted kind's entries go into bands however rare or severe the kind is. One shares its band with
  a neighbor that's muted too, or whose kind the zoom folds among other kinds. That's a common
  routine one in *Problems*, any common one in *Rare*, and any in *Only new*.
- Muting leaves what's been unfolded as it is. Unmuting takes away the rail from a line that would
  no longer fold.
- Mutes last until another log is opened. The strip, the legend and the report between bookmarks
  take no notice of them.

### Between two bookmarks

The stretch between two bookmarks includes both of them. The report goes by three ideas:

- A kind's *absence* only counts if it's over one step of the log's clock, which is a second if its
  times are all whole seconds apart.
- A *pause* needs ten earlier appearances, and is over three times the longest gap between them.
  Gaps are in time, or in lines if no time passes in the log. An earlier pause is one of those gaps,
  so a second that's up to three times as long as the first isn't a pause.
- A kind is *overdue* once it's been away for twice its longest gap, or for over 20 times its mean
  gap. One that appears just once is overdue straight away.

It has these headings:

- **Began** lists each kind that first appears in the stretch.
- **Surged** lists each kind that has an entry of a surge there, with the largest such surge, or the
  earliest of those. The note is the whole surge's, and a click goes to its first entry. Errors come
  first, then warnings, then routine kinds, each in the order of that entry.
- **Stopped** lists each kind that appears there and is then overdue and never seen again, or only
  comes back after the stretch, following a pause. The later bookmark's own kind hasn't stopped.
- **Paused and came back** lists each kind that has a pause whose entries on both sides are in the
  stretch, with its longest such pause. The longest come first, and then the earliest. A click goes
  to the entry before the pause.
- **Began and stopped** lists a kind that did both, in place of those two headings.
- **Too near the log's end to tell** lists a kind that appears there and is never seen again, if the
  log ends before it's overdue. If that kind began in the stretch, the page only says that it began.

A kind that surged, or paused and came back, is listed as such just once, and may be under another
heading too. The totals count those kinds if there are any. The copied summary puts a kind's level
in brackets if its pattern doesn't show it.

## Limits

These misreadings are known.

### An error can be hidden

- The page takes each of these for routine:
  - ASP.NET's `fail:`, logrus's `ERRO[0002]`, and a field named `Level` or `levelname`
  - `[trace=a1] ERROR down`, since "trace" comes first
  - `12|ERROR | down`, and `error | 03:00:00 | down` in lowercase, where the level is taken for a
    sender
  - a level just after an escape, as in `\tERROR` in Docker's JSON files, or rsyslog's
    `#033[31mERROR`
  - a 5xx that comes before its request, as HAProxy's and Gin's do
- In a timed log, an uncaught trace or an `ERROR` with no time leaves the entry that it joins
  routine.
- In a log that's indented throughout, a line that doesn't begin with its time may join the one
  above. So the records of an indented JSON array can all be one entry.
- Different messages can be one kind. `feed::add` and `feed::dead` look like addresses, and 12
  sentences with no spaces, as in Chinese, may be learned as an identifier. The other way round,
  `.5` and `::1` aren't of a kind with `0.5` and `10.0.0.1`.
- Search misses words that have a color code between them. *Next match* goes to an entry's first
  line, so a match deep in a trace may be off the screen.

### A trace can be cut

- The lines of several senders aren't untangled, so a trace is cut where another's line comes in the
  middle.
- An unknown zone such as IST is an ordinary word, so a trace is cut into single lines behind a
  prefix that has one.
- In a log with no times, it's cut at a line of Python source such as `INFO = load()`.
- In a timed log, it's cut at an exception's last line if that mentions a time, as psycopg2's
  `DETAIL:` may.
- Docker's JSON files aren't unwrapped, so there it's cut at every line.

### A time can be wrong

- `pm` in lowercase, or `PM` after a narrow space, is read as the morning, and is part of the kind.
- Seconds since 1970 aren't read in brackets or after `ts=`.
- `+1000` just after a time is read as its zone.
- `13/01/2027` doesn't settle which way round the log's other dates are.
- A time that's only mentioned is taken for the line's, if it comes first and no time field outranks
  it. So is one in a nested JSON object's time field. One that's far ahead can hide a silence just
  after it.
- Times that run backward are left so.
  - A log that's newest first has negative elapsed times and shows no silences, and there "first"
    means latest.
  - A clock that's set back, as when summer time ends or two logs are joined, can make a false surge
    and hide a silence. Over 50 late lines in a row can make a false silence.
  - With no date that's read (a bare time, klog's `I0108`, a two-digit year), a gap of over 12 hours
    is taken as a step back.

## The proofs' fine print

The proofs are about calls that return. Indexes and sums that aren't proved safe are checked at run
time, and it's only tested that no log fails such a check. The build refuses code that makes a
request, loads an address or uses the browser's storage.

**Counts and unfolding.** It's proved that the text is cut just at its line feeds, and that the
lines join back into it. At every zoom, it's proved that the counts add up, and that putting each
band's lines in its place gives back all the lines in order.

**First appearances.** It's proved that every folded entry has an earlier one of its kind, that two
entries are of one kind just when they have the same pattern and level, and that learning an
identifier never splits a kind. It's only tested that different messages get different patterns, so
a new message can still be taken for a known kind and folded. It's also only tested that messages
which differ just in their timestamps are of one kind, if those are in a form that the page reads.

**Levels.** It's proved that each entry's kind has the level that's read from that entry's own
lines, whatever is learned. It's also proved that an entry is an error if a line that joins it
starts with `FATAL` or `panic:`, with no prefix or indent. Reading a level is only tested, as are
the rest of the order in which its clues count and the rule that no other field's value changes what
a level field gives. So is telling kinds apart by statuses, words for failure and events.

To save time, some clues that are already outranked aren't read. It's proved that an entry with a
given shape has the level that it would have if they were, and that no level field is looked for in
a log whose lines all have klog's letter. It's only tested that the shape is right where there's a
level between hyphens, and no proof limits how long a log takes to open.

**Traces.** It's proved that none of these lines starts an entry, unless it starts the log:

- an indented one that begins with `at `, `... ` or `File "`, or is like `/app/main.go:12`
- an unindented one that begins with `Caused by:` or `Traceback (most recent call last)`

It's also proved that a trace doesn't swallow a line whose first word is TRACE, DEBUG, INFO, WARN,
WARNING, ERROR, CRITICAL or FATAL, which may be in brackets or have a colon. That word has to be in
one of two places:

- just after a time, unless the line repeats words such as `ERROR db:` from the one above
- at the start of the line, in a log where nothing looks like a time (no `:12:`, and no ten digits
  in a row)

Those two proofs go by the text itself, once colors are out, so a misread line can't get past them.
Taking out colors is only tested. They allow these prefixes, in this order, and no others:

- Compose's may come first, as in `web-1 |`, `API |` or `2fa |`. Its name has just letters, digits
  and `-_.@`, and is one that the rules allow.
- A time like `2027-01-08 03:00:00` or `2027-01-08T03:00:00.250Z` may follow, with one space. If a
  trace's own lines have such a time, some line of the log has to begin with one and a level.
- Kubernetes' `stdout F` or `stderr F` may follow that time.

With other prefixes, frames and levels, less is proved. The last two of these need a time to be
found in that line, or else in no line of the log.

- A line that's read as a frame never starts an entry, unless it starts the log.
- A line that's read as beginning with a level starts an entry. If it seems to have a syslog prefix,
  that's only proved if every line has one.
- In a log where no trace is found, every line starts an entry, unless it's read as blank, indented
  or a row of carets.

Joining the rest of a trace, such as the line that names the exception, is only tested, on Java,
Python, Node, Go, .NET, Ruby and PHP. So are other messages after a trace, and the rule that a
prefix, whatever its sender's name, doesn't change where a trace begins or ends.

**Surges.** It's proved that each kind has just the surges that the rule gives, with the right first
and last entries and figures, and that each entry is counted in the right minute. So after a kind's
first two minutes, a minute with 20 or more entries and over three times as many as any before it is
always in a surge. A kind that stays within three times its first minute's count never has one. It's
also proved that no zoom folds a surge's first entry, and that the counts on the strip's marks add
up to the number of surges. The tags, the notes, and where things lie on the strip and lead are only
tested.

**Mutes.** It's proved that:

- A muted entry is in a band unless a rule keeps it in sight, and *Every line* folds nothing else.
- In *Problems*, muting one kind never changes whether another's warning or error is folded. That
  isn't so in *Rare*, where a common error may join a muted neighbor's band.
- With nothing muted, the bands are just the zoom's own, and each has at least two entries.

It's only tested that the buttons and M mute the right kind, that they don't fold another kind's
entries that you've unfolded or gone to, and that the count of muted kinds is right.

**The rest** is in this table.

| What's proved | What's only tested |
|-|-|
| Selected, bookmarked, matching and unfolded entries stay out of bands. | Finding the matches, and passing on the page's state. For the first three, that's checked after every event in the page tests. |
| The entries on either side of a silence stay out of bands. | |
| Two neighbors that no rule keeps in sight share a band just when the zoom or a mute says so. | Reading a kind's level. |
| The silences are exactly the gaps that the rule picks, and the strip's list has them all. If the times are in order, each gap is the time since the last entry that has one. | Reading the times, and the gaps in a log whose times go backward. |
| The kinds that are reported as begun between two bookmarks are exactly those that first appear there. | The notes, the totals and the copied text. |
| Those reported as stopped are exactly those that paused, or are gone and overdue. None comes again before the later bookmark, and one that has repeated was away for over a step of the clock. | The report's list of kinds that are too near the end to tell. |
| Those reported as paused and came back are exactly those that have a pause with both sides between the bookmarks. Each is found once, with its longest, and in order. | That the report keeps that order, and each one's note and click. |
| Those reported as surged are exactly those that have an entry of a surge between the bookmarks. Each is found once, with its largest such surge, or the earliest of those. | Their order, and each one's note and click. |
| The elapsed time is the difference between the first and last times from one bookmark to the other. | Reading and writing a time. |
| The step behind *Next new* skips no first appearance, surge or silence. | Its button and keys. |

## The code

It's all in site/src. state/ has the page's vars, views/ draws them, and sample/ writes the sample.
rules/ has the plain functions and their claims. There, start with logbook.stet, which reads a log,
and folding.stet, which folds it.

| Job | Files in rules/ |
|-|-|
| Cutting the text into lines | splitting, colors |
| Reading one line | lines, which calls prefixes, line_times and roles |
| Finding a time | stamps, dates, date_words, log_clock |
| Finding a field | field_search, field_values |
| Joining lines into entries | traces |
| Giving an entry its level | levels, which has the order, then level_clues and level_words |
| Sorting entries into kinds | entry_shapes, shapes, learning, kinds |
| Finding silences and surges | pace, surges |
| Folding | zoom, attention, folding, bands |
| Laying out the strip, and stepping | scale, overview, stepping |
| Comparing two bookmarks | comparison, with a file in comparison/ for each question, then rhythm and report |

In the code, an entry's *shape* is its pattern before any identifier has been learned.

spelling.stet says which lines the proofs about entries cover, and surge_rule.stet says what a surge
is. They, the other spec functions and the tests' slow models look like copies of the code on
purpose. Don't merge them with it, or one slip would change both.

The page tests are beside app.stet, with a file for each subject, and share steps.tests. The rules'
tests share rules/helpers.tests, and the logs in examples.tests and trace_examples.tests.
readme.tests runs the example above. At the project's top, test/wasted_work.sh counts the work of
reading pairs of logs that should cost the same, and `stet test --scripts` runs it.

The page uses Stet's look, icons, uploads, data_table, panes, dialog, tabs, toasts, tooltips and
shortcuts. It leaves out three parts that might seem to fit:

- code_view draws one unbroken text, with no place for bands or bookmarks among its lines.
- zoomable magnifies a picture, and zooming here changes what's folded.
- range_slider always has both ends, in order, and a bookmark may be unset or on either side.
