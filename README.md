# previews

A textbook's proofreaders can wait several seconds for each page to be typeset. `previews` is a
Linux daemon that cuts that wait. Their viewers ask it for pages over a Unix socket, and it has
spare typesetting helpers render the pages that each reader will probably want next. Real requests
come ahead of those guesses, and an edit throws away the pages that it could have changed.

## Trying it

Run this from the project's top. It builds the program, and serves a small book from a new folder.

```sh
stet build
mkdir -p tmp/demo && cp tmp/main tmp/demo/previews && cd tmp/demo

cat > outline.txt <<'END'
# NAME PAGES [figures PAGE...], in the book's order
optics 24 figures 3 7 19
waves 31
END

cat > typeset <<'END'
#!/bin/sh
sleep 2
echo "page $2 of $1"
END
chmod +x typeset

./previews -s book.sock serve --outline outline.txt --helper ./typeset --helpers 4 &
sleep 1

./previews -s book.sock page ann optics 1   # This takes two seconds.
sleep 3
./previews -s book.sock page ann optics 2   # This was guessed, so it comes at once.
./previews -s book.sock edit optics 2       # Pages 2 and 3 are rendered again.
sleep 3
./previews -s book.sock page ann optics 2   # The corrected page comes at once too.
./previews -s book.sock leave ann
./previews -s book.sock report
kill $!
```

It prints the three pages, and then this report:

```text
pages sent: 3
  guessed in time: 2 (67%)
  guess was under way: 0 (0%)
  rendered for an earlier request: 0 (0%)
  rendered on demand: 1 (33%)
guesses started: 4
  paid off: 2 (50%)
  still open: 1 (25%)
  spoiled by edits: 1 (25%)
  wasted: 0 (0%)
reader ann: forward, used 2 of the last 2 guesses, away
```

Each start of a guess counts in `guesses started`, and the four lines below it add up to that.

## Serving your own book

The outline lists your chapters, and is read again when it changes. Pages count from 1 in each one.

The helper is your typesetter, or a script around it. It's run as `HELPER CHAPTER PAGE`, prints the
preview in any format, and exits with 0. Several helpers run at once, and one that's no longer
needed gets SIGKILL, along with all that it started. So they mustn't share files that they write.

`serve` also takes `--helpers` (one for each processor by default), `--cache-mib` (256), `--timeout`
(2m for a page) and `--away-after` (10m). SIGTERM or Ctrl-C stops it. It saves nothing.

**Size the cache** for five pages for the first reader, and six for each further one. Readers who
correct pages need one more each. With one page too few, 47% of a reader's guesses were wasted.
Allow extra if some read faster than others or name pages, and look at `wasted` in the report. Pages
that are being rendered or sent need memory beyond `--cache-mib`.

## How it guesses

A reader has these *likely pages*, with the nearest first:
1. Their current page is likely once an edit has corrected it, since they may want a second look.
   The daemon leaves this out if they passed over their last correction.
2. The page that their viewer named with `next` is likely. That suits a list of marked pages, which
   nothing could guess.
3. The next page in their pattern is likely, whether they're going forward, backward or from figure
   to figure. As the pattern holds, the daemon looks up to three pages ahead.

A request for a page that's being guessed *takes over* that work, which stays at low priority. If
other programs starve it of processor time, the page starts again at full priority. If other guesses
keep a request's helper waiting for processors, they *give way*: they're killed, and begun again
afterward. They usually add under a second to that page, but see the warning on brief processes.

Each guess gets a *verdict* of used or unused, and guessing stops for a reader whose guesses mostly
go unused. The daemon then guesses *on paper*, with no helper, and starts again when those guesses
come right. So guessing stops and starts where real guesses keep being lost, as on a busy machine or
with too small a cache.

A reader is *away* once their viewer sends `leave`, or `--away-after` has passed since their latest
page request took its turn. Their guesses are then only made on paper too. Their waiting requests
are still answered, and their cached pages, pattern and verdicts are kept.

## The protocol

A request is one line. The reply is the line `ok SIZE` and then that many bytes, or the line
`error MESSAGE`. A connection can carry any number of requests, and answers them in order. Each
request is also a command, as in the example.

| Request | Reply |
|-|-|
| `page READER CHAPTER PAGE` | The preview |
| `next READER CHAPTER PAGE` | Nothing, without waiting for the page. It ignores an unknown reader |
| `edit CHAPTER PAGE` | Nothing. Send it after saving, with the first page that changed |
| `leave READER` | Nothing, even if they're unknown or already away. Send it before closing |
| `report` | The text above |

Names are letters, digits, `-` and `_`, and don't begin with `-`. A line that isn't a request gets
`error bad request` in its turn and ends the connection, and nothing after it counts. A line without
its newline is no request. Anyone who may write to the socket may send any request, so set the
daemon's umask or the folder's permissions to suit.

Closing a connection, or just its sending side, withdraws the request that it's waiting for. It
never loses an edit or a leave that was sent whole.

**To get several pages at once, open a connection for each,** since requests on one connection take
effect in turn. Only an edit is *announced* as soon as it's read, even while an earlier request is
waiting or an earlier reply is unread. It affects its page and the rest of that chapter. Nothing
else happens during a batch of edits, and 20,000 of them with 1,000 readers took 3 s.

**An edit that reaches the daemon before a request does is announced before that page is sent,**
even if its connection hasn't been accepted yet. An old page can still go out in these cases:
- The edit came after the request, and the reply begins before the daemon next looks at its sockets.
- The edit is behind 256 KiB of unanswered requests on its own connection, which is more than a
  socket holds by default. It waits until it's nearer or that connection closes.
- More than 4,096 other connections were waiting to be accepted ahead of the edit's, which takes a
  raised `net.core.somaxconn`.
- The daemon had no room for the edit's connection. It's then read as it's turned away, which is
  about 5 ms later, or longer if others are being turned away too.

**A save script should wait for `ok 0`, and send the edit again if it doesn't come.** An edit can be
lost if it arrives just as the daemon ends its connection or shuts down. It's safe to send one
twice. `previews edit` does the waiting, and only exits with 0 once it has that reply.

## What to avoid

**In a helper:**
- **Don't share a lock,** as `flock lock ./typeset` does. A request then waits behind guesses that
  hold it, and on a busy machine that can last until they time out.
- **Don't leave a process running,** such as the `tee` in `exec 2> >(tee -a log >&2)`. The page
  fails with `the helper's output was cut off`, even if all of it was printed.
- **Avoid many brief processes.** The daemon misses their waits, so guesses are slow to give way.
  With two helpers on one processor, and a typesetter that ran 1,000 processes of 3 ms in turn,
  guesses added 1 to 3 s to a page of 3 s. With processes of 11 ms or more, they added under 0.8 s.
- **Avoid very many threads.** Together they can get over a quarter of a processor on a busy
  machine, and so not be seen to be starved. With 32 threads, a page of 2.4 s took 22 s.
- **Avoid `setsid`.** Where the kernel has autogroups on, niceness only counts within a session. So
  guesses take an equal share from programs in other sessions, and a helper that starts its own
  session slows requests too, until guesses give way.
- **Don't rely on `sudo` or other set-id programs.** Helpers run with `NoNewPrivs` set.

**In an editor:**
- **Don't send edits faster than a page renders,** as for each keystroke. Each one starts the
  affected pages again, so a request for one waits until the edits pause, whatever `--timeout` is.
- **Read each reply, or close after sending.** Unread replies fill the socket, and later edits queue
  behind them. Once 256 KiB are queued, further edits are ignored, and old pages are sent, until the
  editor is cut off a minute after its socket filled.

## What's proved

These rules hold for any order of events. They're proved of the daemon's own records: its requests,
its latest 1,000 readers and its *jobs*, each of which is one run of a helper on one page.

- **No old or wrong page is sent.** A request is only answered with its own page, from a job that
  began after every edit that affects it and was announced before the reply's first byte. The viewer
  gets the whole reply unless the connection ends. No page begins once the daemon is shutting down.
- **Each edit that's read is announced once,** in order, unless it follows a bad line or a shutdown
  intervenes. A connection does that before it waits for its viewer or a page, and goes through all
  that its socket holds while no other task runs. Both hold up to the limit of 256 KiB above. If a
  reply fails, it reads on until the viewer closes or goes silent.
- **Requests come first.** From its turn, a request only waits without a helper if every helper is
  working on a page that's been asked for. No job is begun ahead of an older request.
- **Requests are answered,** at once if the page is cached, and otherwise when its job ends. A
  request only loses its job or its answer to an edit that affects the page, or if that job was a
  guess that failed or was starved. It then waits for a new one.
- **Guesses have low priority.** Each job is started once, at niceness 19 if nobody is waiting for
  its page, and otherwise at the daemon's own. There are never more jobs than helpers.
- **Spare helpers guess.** A request makes a guess of each of its reader's likely pages that isn't
  cached, and an edit makes one of each likely page that it affects. A page is never more than one
  of a reader's guesses. No helper is idle while a guess is waiting, unless that guess is on paper
  or guesses are giving way.
- **Guesses give way** from when the daemon finds that they hold up a job, for as long as a request
  waits on it. That loses no work for a request, and changes nobody's verdicts or guesses.
- **A named page is likely** until its reader asks for it or names another. A `next` makes a guess
  of it, unless it's cached or was already likely, and makes no other guess. It changes nobody's
  pattern and nobody else's verdicts.
- **No helper guesses for a reader** while five or more of their last eight verdicts are unused, or
  while they're away. Only their own next page request brings them back.
- **Guesses are judged in just these ways,** so never by an edit, or because their reader is away:
  - A guess is used if its reader asks for the page while it's cached or still to be rendered. That
    turns to unused if they took over a job that goes on to fail.
  - It's unused if they ask for the page after the guess failed or left the cache.
  - It's unused if their request or their `next` leaves the page no longer likely, unless that
    request uses a guess of their named page. That turns to used if the page was cached then, and
    they ask for it while that same rendering is still cached.
- **The cached pages fit** in the cache's size.

The proofs assume that a read of a socket only adds to its buffer, and that all tasks share one
core. The code that changes the records is proved not to panic, except that five 64-bit counters are
checked for overflow at run time. Elsewhere, unproved indexes and sums are checked at run time too.

## What's only tested

- **Viewers.** All that a viewer sends is read, and new input or a finished page ends a wait. Each
  request takes effect in its turn, as it was sent, and is only withdrawn by closing. Edits that
  came before a request are read before its page is sent. A write fails once its viewer is cut off.
- **Helpers.** Real processes are started and killed to match the jobs, and killing one holds nobody
  up. The daemon notices when one fails, runs out of time, is starved or is held up by guesses. A
  guess that gave way is finished afterward.
- **The cache.** A page is kept as its helper printed it, until an edit affects it or room is
  needed. The least recently used page goes first.
- **Patterns.** The right one is found, it leads to the right pages and looks far enough ahead, and
  nearer guesses get helpers first.
- **The rest.** The report, the outline, the commands, their options and the timers are only tested.

## Working on it

`stet prove --thorough` checks the proofs, and `stet test --thorough --scripts` runs the tests. On
an idle machine, also run `PROGRAM=tmp/main slow/idle.py`, which times real helpers. NOTES.md has the
rules that must always hold, and the finer ones that this page leaves out.

| In src/ | What it has |
|-|-|
| desk.stet | The shared state, and the claims on requests and jobs |
| pool.stet, cache.stet | Which pages the helpers work on, and which are kept |
| reader.stet, readers.stet | Patterns, named pages, guesses, verdicts, and who is away |
| book.stet, outline.stet | Pages, and their order |
| runner.stet, helper.stet | The helpers' processes, and the away timer |
| watch.stet, procfs.stet, contention.stet | Watching helpers, reading their times, and judging what holds them up |
| inbox.stet | A viewer's lines, and the edits among them |
| link.stet, arrivals.stet | A viewer's socket, which is read ahead for edits, and waiting for the others to be read |
| talk.stet, report.stet, client.stet, main.stet | The protocol and the commands |
| scenes/ | Tests of the whole daemon on a simulated machine, by subject, with their helpers in support/ |

The scripts in test/ try the built program with real processes and sockets, through test/harness.py.
