# Log Overview Strip

A viewer for a huge log. It learns the log's recurring kinds of message, folds the routine ones, and
marks on a minimap where something new begins. It runs in the browser, and sends and saves nothing.

It's written in Stet, whose pages are experimental. This one has only been tried in Chromium.

    stet run --watch    # serves it at http://127.0.0.1:8080, with Node 22.15 or later
    stet test           # runs the tests, which need Chromium
    stet prove          # proves the claims
    stet release        # writes the site to site/dist

## Using it

Paste a log, drop a file, or open the 200,000-line sample.

- **The strip** is the whole log, by time or by line. A dot is a first appearance, hatching is a
  silence, and each lane is a kind of message. Click to go there.
- **Zoom** from *Every line* out to *Only new*. Click a band to unfold it, and the gray rail beside
  its lines to fold it again. *Next new* steps through the first appearances and silences.
- **Drag across the strip,** or press A and B beside two lines, to see the time between them and the
  kinds that began or stopped. You can copy that as text.
- **Search,** or pick a kind in the side panel, to bring those entries out of their bands.
- Press **?** for the keys.

## The rules that it keeps

**Visible lines plus folded counts equal the lines in the log, and unfolding restores the original
text and order.** It's proved that the lines join back into the text that was read, that the counts
add up however the log is folded, and that putting each band's lines in its place gives back all the
lines in order.

**A kind's first appearance is never folded away.** It's proved that every folded entry has an earlier
one of its kind, and that two entries are of one kind just when they have the same pattern. Working
out an entry's pattern is only tested.

**A stack trace stays with its entry.** It's proved that an entry is folded whole or not at all, and
that a line that's recognized as a frame never starts an entry, unless it starts the log. Recognizing
frames, and joining the other lines of a trace, are only tested, on Java, Python, Node and Go. So is
the rule that a collector's prefix doesn't change where a trace begins or ends.

**A trace never swallows the message after it.** It's proved that a line that's recognized as
beginning with a level never joins the line above it, if it has a time or no line does. For a
line that seems to have a syslog prefix, that's only proved if every line has one. Other messages are
only tested.

**Messages that differ only in their timestamps are of one kind.** This is only tested.

These are proved too:

- No band hides a silence that was found. Finding them is only tested.
- The kinds that began between two entries are exactly those that first appear there.
- A kind that's found to have stopped doesn't come again before the later entry. That every kind that
  stopped is found, and what's said of it afterward, are only tested.

All the rest is only tested: timestamps and elapsed times, what each zoom asks to fold, the strip,
search, and everything that the page draws from the proved rows and lists.

## How it reads a log

These are judgments that the spec leaves open, and an unusual log can fool them.

- **Times** can be in ISO, syslog or Apache form, a bare `07:12:36`, or seconds or milliseconds since
  1970. They're shown in the first zone that the log names. Lines are never sorted, so "first" means
  first in the text. A weekday, a month's name, AM or PM, and a common zone's name are part of the
  timestamp that they're written in, and ordinary words anywhere else. With AM or PM, the hour may
  have one digit. A zone's name, and a year that comes after the time, don't change the time that's read.
- **A collector's prefix** is a time, Compose's `web-1 |`, Kubernetes' `stderr F` or syslog's
  `host program[pid]:`. The program's own timestamp may follow it.
- **A terminal's color codes** are set aside before a line is read.
- **An entry** is a line and its trace. If most messages have a time, a line with none also joins the
  entry above it. Traces from several processes that are mixed line by line aren't untangled.
- **A kind** ignores words that have a digit, hashes, addresses, and values such as `user=ann`. So an
  HTTP 200 and an HTTP 500 are one kind, unless their words differ too. A word that has 12 or more
  spellings in otherwise equal messages is learned as an identifier. An exception's name and message
  are part of its entry's kind, and its indented frames aren't.
- **A rare kind** has at most a thousandth of the entries. Two always count as rare, and 21 never do.
- **A silence** is a gap of at least 5 seconds. It's five times as long as all but two of the last 500
  gaps, and as most of them. The first 20 gaps of a log have too little before them, so they're judged
  against each other, though none is judged against the 20th.
- **Between two bookmarks** includes both. A kind that appears there has *stopped* if it's never seen
  again, or if it only comes back afterward, following a pause. The later bookmark's own kind hasn't.
- **A pause** needs ten earlier appearances, and is over three times the longest gap between them.
  Gaps are in time, or in lines if no time passes in the log.
- **A kind is overdue** once it's been away for twice its longest gap, or for over 20 times its mean
  gap. If the log ends before that, the page doesn't say that it stopped, but that it can't tell, or
  only that it began.
- **A band** has at least two entries. Selected, bookmarked and matching entries stay out of bands,
  and so do those on either side of a silence.
- **The limits** are 100 MB and a million lines. Bytes that aren't UTF-8 are replaced as a file is read.

## Where a trace begins and ends

A Java, Python, Node or Go trace is found by its frames, and belongs to the message above it. It has
the blank and indented lines around it, the exception's name and text, its causes, and what the
runtime prints last, such as Node's `{ errno: -111 }` or Go's `exit status 2`. Go's `panic:` line is a
message, and so is an error that has no frames, or that comes straight after another trace.

**Where the text can't settle it,** the rule is that an unindented line is an exception's text only
if it's below the exception's name and more of the trace follows it. A line that begins with a time of
its own or a level (`INFO`, `[warn]`), or that syslog has from another program, is a message. So:

- If the last exception of a Python trace runs on to an unindented line, that starts an entry.
- A message with no level or time is taken for an exception's text if it comes between a line such as
  `Error: refused` and frames that have no such name of their own. To limit the harm, the text above
  the first frame has at most 10 unindented lines, unless the exception is between two of those sure
  messages.
- A name is one word. One that's neither like `TypeError` nor like `com.shop.Gone` has to be next to
  the frames, or just below one of those sure messages. Outside Python, one in lowercase has to be both.

There's one exception for levels. After a time, words such as `ERROR db:` are read as a prefix if the
line above has them too, since some loggers put them on each line of a trace.

If most messages have a time of their own, that settles it instead, with or without a prefix. But
behind a collector's time, a line that begins with a level is still a message.

**Traces of other families** are only recognized where their lines look like these, as .NET's frames
do. The rest, such as Ruby's and PHP's, are whole if only the messages have times. With no times, just
their blank and indented lines join, and with a time on every line, each line is an entry.

## The code

It's all in site/src. rules/ has the plain functions and their claims, and folding.stet and
logbook.stet are the places to start. state/ has the page's vars, views/ draws them, and sample/
writes the sample. The page tests are beside app.stet.

The page uses Stet's look, icons, uploads, data_table, panes, dialog, tabs, toasts, tooltips and
shortcuts. It leaves out three parts that might seem to fit:

- code_view draws one unbroken text, with no place for bands or bookmarks among its lines.
- zoomable magnifies a picture, and zooming here changes what's folded.
- range_slider always has both ends, in order, and a bookmark may be unset or on either side.
