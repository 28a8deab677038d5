# previews

A Linux daemon that gives proofreaders' viewers the pages of a textbook, over a Unix socket. It
watches whether each reader is going forward, backward or from figure to figure, and has spare
helpers render the likely next pages at low priority. Those guesses give way at once to real
requests and to edits.

## Trying it

`stet build` writes the program to tmp/main. Put it on your PATH as `previews`, and run this in an
empty folder:

```sh
cat > outline.txt <<'END'
# NAME PAGES [figures PAGE...], in the book's order
optics 24 figures 3 7 19
waves 31
END

cat > typeset <<'END'
#!/bin/sh
sleep 2
echo "page $2 of $1"
END
chmod +x typeset

previews -s book.sock serve --outline outline.txt --helper ./typeset &
sleep 1

previews -s book.sock page ann optics 1   # takes two seconds
sleep 3
previews -s book.sock page ann optics 2   # was guessed, so it comes at once
previews -s book.sock edit optics 2       # drops page 2 and the rest of optics
previews -s book.sock report
kill $!
```

```text
pages sent: 2
  guessed in time: 1 (50%)
  guess was under way: 0 (0%)
  rendered for an earlier request: 0 (0%)
  rendered on demand: 1 (50%)
guesses started: 2
  paid off: 1 (50%)
  still open: 0 (0%)
  wasted: 1 (50%)
reader ann: forward, used 1 of the last 2 guesses
```

`serve` also takes `--helpers` (one for each processor by default), `--cache-mib` (256) and
`--timeout` (2m for a page). SIGTERM or Ctrl-C stops it. It saves nothing.

**The helper** is your typesetter, or a script around it. It's run as `HELPER CHAPTER PAGE`, prints
the preview in any format, and exits with 0. Pages count from 1 in each chapter. Several helpers
run at once, and one that's no longer needed gets SIGKILL, along with all that it started. So they
mustn't share files that they write.

## The protocol

A request is one line. The reply is the line `ok SIZE` and then that many bytes, or the line
`error MESSAGE`. A connection can carry any number of requests, and answers them in order.

| Request | Reply |
|-|-|
| `page READER CHAPTER PAGE` | The preview |
| `edit CHAPTER PAGE` | Nothing. Send it after saving, with the first page that changed |
| `report` | The text above |

Names are letters, digits, `-` and `_`, and don't begin with `-`. Closing a connection, or just its
sending side, withdraws the request that it's waiting for. Anyone who may write to the socket may do
all of this, so set the daemon's umask or the folder's permissions to suit.

Page requests and reports take their turns, but an edit is announced as soon as its whole line
reaches the daemon, even while an earlier request is waiting or an earlier reply is unread. Only its
reply waits for its turn. That holds with **up to 100 unanswered requests ahead of it**, and further
back it may wait until it's that near. Closing a connection, or its sending side, never loses an
edit that was sent whole, however far back it is. NOTES.md says what happens if the daemon has no
room for another connection.

A line that isn't a request gets `error bad request` in its turn and ends the connection, and
nothing after it counts. A line without its newline is no request.

## What's proved

These are proved of the state that decides what to render and what to send, for any order of events:

- A request is only answered with its own page, from work that began after every announced edit to
  that page or an earlier page of its chapter.
- A request only waits without a helper if every helper is working on a page that's been asked for.
- A request stays in the queue until it's withdrawn or its reply begins. It's answered at once if its
  page is cached, or else when a helper finishes that page or, unless it was a guess, fails at it.
  Only an edit that affects the page stops that helper or takes the answer back.
- A free helper never goes to a request while an older one is left without.
- Work that nobody is waiting for is marked as a guess, and is for a reader who has fewer than five
  unused guesses among their last eight.
- Each guess is judged: used if its reader asks for it, and unused if an edit affects it or their
  next request leaves it no longer likely. Nothing else changes a remembered reader's last eight.
- A helper is started at low priority exactly when nobody was waiting for its page at its launch.
- A request makes guesses of its reader's likely pages that aren't cached, starting with the next in
  their pattern. No helper is idle while such a guess waits, unless guessing has stopped for them.
- There are never more jobs than helpers, and the cached pages fit in the cache's size.

However a viewer's bytes are split, the edits that have been announced are just those on the lines
that have been taken, once each and in order. A connection doesn't wait or end with a whole line
that it has read still to be taken, unless it follows a bad line or 100 queued requests.

No edit can come between getting a page from that state and sending its first byte. What's written
to the socket is that whole page behind its size, or the error, unless the connection ends first.

The rest is only tested: that requests are answered at all, the patterns, the report, the protocol,
that each edit that's sent is announced in time,
and that real processes are started, given low priority and killed to match those jobs. The
tests include a model of the book's text, simulated races, generated viewers that edit and leave,
and real processes and sockets under load.

## The files

| In src/ | What it has |
|-|-|
| desk.stet | The shared state, and the claims above |
| pool.stet, cache.stet | Which pages the helpers work on, and which are kept |
| reader.stet, readers.stet | Patterns, guesses, and when guessing stops |
| book.stet, outline.stet | Pages, and their order |
| runner.stet, helper.stet, starvation.stet | The helpers' processes |
| inbox.stet | A viewer's lines, and the edits among them |
| link.stet | A viewer's socket, which is read ahead for edits |
| talk.stet, report.stet, client.stet, main.stet | The protocol and the commands |
