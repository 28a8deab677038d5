# previews

A Linux daemon that gives proofreaders' viewers the pages of a textbook, over a Unix socket. It
watches whether each reader is going forward, backward or from figure to figure, and has spare
helpers render the likely next pages at low priority. Those guesses give up their helpers to real
requests at once, and their processors within a second. They're rendered again after edits until the
reader leaves. A viewer that knows where its reader is going can name that page.

## Trying it

`stet build` writes the program to tmp/main. Put it on your PATH as `previews`, and run this in an
empty folder:

```sh
cat > outline.txt <<'END'
# NAME PAGES [figures PAGE...], in the book's order
optics 24 figures 3 7 19
waves 31
END

cat > typeset <<'END'
#!/bin/sh
sleep 2
echo "page $2 of $1"
END
chmod +x typeset

previews -s book.sock serve --outline outline.txt --helper ./typeset &
sleep 1

previews -s book.sock page ann optics 1   # takes two seconds
sleep 3
previews -s book.sock page ann optics 2   # was guessed, so it comes at once
previews -s book.sock edit optics 2       # drops page 2 and the rest, and guesses 2 and 3
sleep 3
previews -s book.sock page ann optics 2   # the corrected page comes at once too
previews -s book.sock leave ann
previews -s book.sock report
kill $!
```

```text
pages sent: 3
  guessed in time: 2 (67%)
  guess was under way: 0 (0%)
  rendered for an earlier request: 0 (0%)
  rendered on demand: 1 (33%)
guesses started: 4
  paid off: 2 (50%)
  still open: 1 (25%)
  spoiled by edits: 1 (25%)
  wasted: 0 (0%)
reader ann: forward, used 2 of the last 2 guesses, away
```

Each start of a guess counts in `guesses started`, and the four lines below it add up to that. A
guess is `spoiled by edits` if it was still open when an edit threw it away.

`serve` also takes `--helpers` (one for each processor by default), `--cache-mib` (256), `--timeout`
(2m for a page) and `--away-after` (10m). SIGTERM or Ctrl-C stops it. It saves nothing.

**The helper** is your typesetter, or a script around it. It's run as `HELPER CHAPTER PAGE`, prints
the preview in any format, and exits with 0. Pages count from 1 in each chapter. Several helpers
run at once, and one that's no longer needed gets SIGKILL, along with all that it started. So they
mustn't share files that they write.

**Guesses give way.** A request for a page that's being guessed takes over that work, which stays at
low priority. If other guesses keep a request's helper waiting for processors, they're killed, and
begun again once its page is done. That isn't held against their readers, though the report counts
the lost starts as wasted. Where there are processors for all, they carry on. If other programs
starve a guess that was taken over, its page starts again at full priority.

**Guessing stops** for a reader when five of their last eight guesses went unused. The daemon goes
on guessing on paper, with no helper, and starts again when those guesses come right. So where real
guesses keep being lost, guessing stops and starts. That happens on a busy machine, where they're
starved of processor time, and with too small a cache, where they're pushed out.

**Glancing back** isn't held against a reader for long. If a guess was judged unused while its page
was cached, and they ask for that page before it leaves the cache, the verdict turns to used, in its
place among the last eight. That adds no verdict, and can start their guessing again at once.

**An edit** kills the work on its page and the rest of that chapter, and drops those pages. Each of
a reader's likely pages among them is guessed again at once, even one that had failed or was cached.
That isn't held against the reader, and doesn't change how far ahead the daemon looks. However often
a guess is rendered, it's judged once at most, and never by an edit.

**A second look.** An edit is a *correction* if it names exactly the page of a reader's latest
request, while no request for that page is waiting. That page is then guessed too, as their nearest
guess, on top of the usual one to three. If their next request is for another page, they get no more
second looks until their next request after a correction is for the corrected page.

**Naming the next page.** Nothing can guess a list of marked pages, so a viewer that has one can
send `next ann optics 19`, or run `previews -s book.sock next ann optics 19`, once ann has asked for
a page. The reply comes at once. The page is then one more of her likely pages, after any second
look and ahead of those from her pattern, until she asks for it or another `next` replaces it.
Unless it's cached or was already likely, a spare helper begins it at once. It's a guess like any
other: it has low priority, counts in the report, is begun again after an edit that affects it, and
is only made on paper while she's away or guessing has stopped.

If she asks for that page and its guess is used, her other guesses that are no longer likely end
with no verdict, so working through a list isn't held against her. If another page is named in its
place, its guess is unused, unless it's still likely for another reason. A `next` never changes her
pattern, or anyone else's verdicts.

**A reader is away** once their viewer sends `leave`, or `--away-after` has passed since their
latest page request took its turn. Their running guesses are killed, unless a request or another
reader's guess needs them, and from then on are only made on paper. Their waiting requests are still
answered, and their cached pages, pattern and verdicts are kept. Only their own next page request
brings them back.

**Size the cache** by your pages and your readers. One reader going forward needed room for five
pages: with room for four, 47% of the guesses were wasted. Each further reader at the same pace
needed six more. **A reader who corrects needs room for six pages,** and each further one for seven,
since a second look keeps that page in the cache for longer. With room for five, one who corrected
every third page had to wait for 5 pages of 20, and not just the first. Allow extra if some read
faster than others or name pages, and look at `wasted` in the report. A page that stays named for
long can be pushed out, and is then guessed again at its reader's next request. Pages that are being
rendered or sent need memory beyond `--cache-mib`.

## The protocol

A request is one line. The reply is the line `ok SIZE` and then that many bytes, or the line
`error MESSAGE`. A connection can carry any number of requests, and answers them in order.

| Request | Reply |
|-|-|
| `page READER CHAPTER PAGE` | The preview |
| `next READER CHAPTER PAGE` | Nothing, without waiting for the page. It ignores an unknown reader |
| `edit CHAPTER PAGE` | Nothing. Send it after saving, with the first page that changed |
| `leave READER` | Nothing, even if they're unknown or already away. Send it before closing |
| `report` | The text above |

Names are letters, digits, `-` and `_`, and don't begin with `-`. Closing a connection, or just its
sending side, withdraws the request that it's waiting for. Anyone who may write to the socket may do
all of this, so set the daemon's umask or the folder's permissions to suit.

**To get several pages at once, open a connection for each.** A request only joins the queue at its
turn on its connection. With four helpers, four scattered pages of 1 s each took 4 s on one
connection, and 1 s on four.

`page`, `next`, `leave` and `report` take their turns, but an edit is announced as soon as the
daemon reads its whole line, even while an earlier request is waiting or an earlier reply is unread.
Only its reply waits for its turn. A batch is read and announced in one go, with no page sent
partway, and nothing else happens meanwhile: 20,000 edits with 1,000 readers took 3 s. Closing a
connection, or its sending side, never loses an edit or a leave that was sent whole.

**An edit that reaches the daemon before a request does is announced before that page is sent,**
wherever it is in its batch, and even if its connection hasn't been accepted yet. These are the
gaps, in which an edit has reached the daemon and an old page can still go out:
- The edit came after the request, and the reply begins before the daemon next looks at its sockets.
- The edit is behind **256 KiB of unanswered requests** on its own connection, and waits until it's
  nearer or that connection closes. That's more than a socket holds by default, so it's more than
  any one write that doesn't block.
- More than 4,096 other connections were waiting to be accepted ahead of the edit's, which takes a
  raised `net.core.somaxconn`.
- The daemon had no room for the edit's connection. It's then read as it's turned away, which is
  about 5 ms later, or longer if others are being turned away too.

**A save script should wait for `ok 0`, and send the edit again if it doesn't come.** An edit can be
lost if it arrives just as the daemon ends its connection. It's safe to send one twice.
`previews edit` does the waiting, and only exits with 0 once it has that reply.

A line that isn't a request gets `error bad request` in its turn and ends the connection, and
nothing after it counts. A line without its newline is no request.

## What to avoid

**In a helper:**
- **A lock that helpers share,** as in `flock lock ./typeset`. A request then waits behind guesses
  that hold it, and on a busy machine that can last until they time out. Give each run its own
  files.
- **A process that's left running,** such as the `tee` in `exec 2> >(tee -a log >&2)`. The page
  fails with `the helper's output was cut off`, even if all of it was printed. Wait for all that you
  start.
- **`setsid`, and other sessions.** Where the kernel has autogroups on, niceness only counts within
  a session. So guesses take an equal share from programs in other sessions, and a helper that
  starts its own session slows requests too, until the daemon sees that and guesses give way.
- **Very many threads.** Together they can get over a quarter of a processor on a busy machine, so a
  guess that's taken over isn't seen to be starved. With 32 threads, a page of 2.4 s took 22 s.
- **`sudo` and other set-id programs.** Helpers run with `NoNewPrivs` set, so those gain no rights.

**In an editor:**
- **Edits that come faster than a page renders.** Each one starts the affected pages again, so a
  request for one of them waits until the edits pause, whatever `--timeout` is. Don't send an edit
  for each keystroke.
- **Replies that are never read.** They fill the socket, and later edits then queue behind them.
  Once 256 KiB are queued, further edits are ignored, and old pages are sent, until the editor is
  cut off a minute after its socket filled. Read each `ok 0`, or close after sending.

## What's proved

These rules hold for any order of events. They're proved of the daemon's own records: its requests,
its readers and its *jobs*, each of which is one run of a helper on one page. What ties those
records to real viewers and processes is only tested, and is listed after the rules.

**No old or wrong page is sent.** A request is only answered with its own page, from a job that
began after every announced edit to that page or an earlier page of its chapter. No edit can be
announced between choosing that answer and sending its first byte. The viewer then gets the whole
reply, unless the connection ends first. Once the daemon is shutting down, it doesn't begin to send
a page.

**Each edit that's read is announced once,** in order, however the viewer's bytes are split, unless
it follows a bad line. A connection announces the edits that it has read before it waits for its
viewer or for a page. Once it has begun, it goes on through all that its socket holds, and no other
task runs meanwhile. Both hold unless it counts 256 KiB of queued requests and hasn't seen the
viewer close. If a reply fails, it reads on until the viewer closes or goes silent. How soon it
begins isn't proved, and a shutdown can leave edits unannounced. So wait for `ok 0`.

**Requests come first.** From its turn on its connection, a request only waits without a helper if
every helper is working on a page that's been asked for. No job is begun ahead of an older request.

**Requests are answered,** at once if the page is cached, and otherwise when its job ends. If that
job was a guess and it fails or is starved, the request waits for a new one. Apart from that, only
an edit that affects the page takes away a waiting request's running job or its answer. There's no
limit on the wait, since each such edit starts the page again.

**Guesses have low priority.** Each job is started once. It's given niceness 19 if nobody is waiting
for its page at that moment, and otherwise the daemon's own. There are never more jobs than helpers,
though a killed helper's process can take a while to go.

**Spare helpers guess.** A request makes a guess of each of its reader's likely pages that isn't
cached. Those include any named page and the next one in their pattern. An edit makes a guess of
each likely page that it affects. A correction puts the corrected page first, unless the reader
passed over their last one. A page is never more than one of a reader's guesses. No helper is idle
while a guess is waiting, unless its reader is away, guessing has stopped for them, or guesses are
giving way.

**Guesses give way** from when the daemon notes that they crowd a job, for as long as a request
waits on that job. Meanwhile every job is for a request. Giving way loses no work for a request, and
changes nobody's verdicts or guesses.

**A named page is likely** until its reader asks for it, names another or is forgotten. A `next`
makes a guess of it, unless it's cached or was already likely, and makes no other guess. It changes
nobody's pattern and nobody else's verdicts, and doesn't bring a reader back. A request that uses
that guess gets one used verdict, and none for any other page. A named page that was cached may have
no guess, and then the reader's other guesses are judged as usual.

**Guessing stops** for a reader when five of their last eight guesses went unused, **and while
they're away.** Any job that nobody is waiting for is a guess for a reader who is present and has
fewer than five unused, however many edits arrive. A reader becomes away only by `leave` or
`--away-after`, and only their own next page request brings them back.

**Guesses are judged in just these ways,** so never by an edit, or because their reader is away.
That holds for as long as the reader is among the latest 1,000.
- A guess is used if its reader asks for the page while it's cached or still to be rendered. That
  turns to unused if a helper was guessing the page then, and goes on to fail.
- It's unused if they ask for the page after the guess failed or left the cache.
- It's unused if their request or their `next` leaves the page no longer likely, unless that request
  uses the guess of their named page. That turns to used if the page was cached then, and they ask
  for it while that same rendering is still cached.

**The cached pages fit** in the cache's size.

**These parts are only tested:**
- **Viewers.** All that a viewer sends is read, and new input or a finished page ends a wait. Each
  `page`, `next` and `leave` takes effect in its turn, with the reader and the page that were sent.
  A request is only withdrawn when its connection ends or its viewer stops sending. A write fails
  once the daemon has cut its viewer off. Edits that came before a request are read before its page
  is sent.
- **Helpers.** Real processes are started and killed to match the jobs, and killing one holds nobody
  up. Each one ends or runs out of time, and is seen to have failed if it exits with an error, runs
  out of time or is starved. A job is found to be starved or crowded just when it is, and soon
  enough. A guess that gave way is finished afterward.
- **The cache.** A finished page is kept, with the bytes that its helper printed, until an edit
  affects it or room is needed. The least recently used page goes first.
- **Patterns.** The right one is found, it leads to the right pages and looks far enough ahead, and
  nearer guesses get helpers first.
- **The rest.** The report, the outline, the commands and their options, and the timers, including
  the one for `--away-after`.

The tests include models of the book's text, of a reader and of every reader's verdicts, simulated
races, generated viewers that read, name pages, edit and leave at the same time, a model of Linux's
scheduler, and real processes and sockets under load. slow/idle.py times real helpers, and has to be
run by hand on an idle machine.

The proofs assume that a read of a socket only adds to its buffer, and that all tasks share one
core. The code that changes the daemon's records is proved not to panic, except that five 64-bit
counters are checked for overflow at run time. Elsewhere, indexes and sums that aren't proved safe
are checked at run time too.

## The files

| In src/ | What it has |
|-|-|
| desk.stet | The shared state, and the claims on requests and jobs |
| pool.stet, cache.stet | Which pages the helpers work on, and which are kept |
| reader.stet, readers.stet | Patterns, named pages, guesses, when guessing stops, and who is away |
| book.stet, outline.stet | Pages, and their order |
| runner.stet, helper.stet | The helpers' processes, and the away timer |
| watch.stet, starvation.stet | Whether a request's helper is kept from the processors, and by what |
| inbox.stet | A viewer's lines, and the edits among them |
| link.stet, arrivals.stet | A viewer's socket, which is read ahead for edits, and waiting for the others to be read |
| talk.stet, report.stet, client.stet, main.stet | The protocol and the commands |
