# Reviews

Bugs 1 to 4 below have been fixed, and so has the case of glancing back. README.md warns of the
other cases that a helper or an editor can still meet.

## 2027-01-07, of f10e285

### Bugs

**1. A request can wait two minutes on a starved guess, if the helper's typesetter outlives the
process that launched it.**

Input: the outline is `a 200`, and `typeset` uses 2 s of processor time and then prints. The helper
waits for all of its output, and leaves nothing running:

```sh
#!/bin/sh
( ./typeset & ) | cat
```

Run the daemon with `--helpers 1` under `taskset -c 0`, beside a busy loop on the same processor.
Send `page ann a 1`, which takes 4 s. Half a second after its reply, send `page ann a 2`.

Right answer: page 2 in about 4.3 s, as it is when the helper is `./typeset | cat`. NOTES.md says
that a guess which is taken over starts again at full priority if it gets under a quarter of a
processor for 250 ms, and README.md allows a script around the typesetter.

Seen: page 2 took 123.6 s. It stayed at niceness 19 until `--timeout` ran out. With a page that
needs 0.5 s, it took 35 s in place of 1.3 s.

**2. An old page is sent for some milliseconds after its edit has reached the daemon, if the edit
is in a batch.**

Input: the outline is `c1 50` to `c100 50`, there are four helpers, and the helper prints the book's
text, which is `old`. 199 readers each read a page of `c1` to `c99`, and bo reads `c100 50` and
stays connected. Change the text to `new`. Another connection sends `edit c1 1` to `edit c100 1` in
one write, and closes. Once it has closed, bo asks for `c100 50`.

Right answer: `new`. The edit's whole line had reached the daemon before bo asked, with 99 requests
ahead of it. README.md says that it's announced then, and rule 1 in NOTES.md rules out the old page
from then on.

Seen: `old`, in 20 tries of 20. It was the same with ten readers, 4,400 small pages cached and edits
to each chapter's page 45. With 1,000 readers it was still `old` in 20 of 20 when bo waited 5 ms,
and in 4 of 20 after 20 ms. With one reader and 50 edits ahead, it was 1 or 2 in 300. It was never
seen after 100 ms, or after the edit's `ok 0`.

### For the owner to decide

Each of these was seen, and follows from README.md, NOTES.md or the ticket.

- **A list whose pages are cached can stop its reader's guessing.** Bo reads 1, 11 and so on up to
  131 without naming any. Ann reads 61, and then names and reads 71, 81 and so on. Those that are
  cached have no guess to excuse the others, so her guessing stops at 111. She then waits for 141,
  151, 161 and 171, though she named each in good time.
- **A page that's cached when it's named can be pushed out a moment later, and isn't guessed.** With
  `--cache-mib 2` and pages of 100 kB, ann reads 31 to 50. She reads 7, and at once names 35. The
  guess of 8 pushes 35 out, and she waits for it a second later, though the helpers were idle.
- **Naming a page again doesn't retry its failed guess.** Only a page request or an edit does.
- **A `next` is lost without warning if its sender closes with any reply ahead of it,** even one to
  an edit. A script that writes `edit a 100` and `next ann a 41` and closes gets the edit and no
  guess, though the `next` alone works. This bears on the open question in NOTES.md.
- **Steady edits keep a request waiting, with no limit.** With pages of 1 s and `--timeout 3s`, an
  `edit a 3` every 0.7 s held up `page ann a 150` for the whole 10 s that they lasted. An editor
  that saves as someone types could do that to the rest of a chapter.
- **Some ordinary helper scripts fail nearly every page.** One that begins with bash's
  `exec 2> >(tee -a log >&2)` failed 99 pages of 100, though it printed each whole and exited with
  0. The error, `the helper's output was cut off`, doesn't say that a process was left running, and
  only NOTES.md gives that rule.

### What else was tried, and was right

- 12,000 random `page`, `next`, `edit` and `leave` requests from two readers, on the built daemon,
  beside a new model of the rules. Helpers finished between requests, and some failed. Every page,
  helper start, niceness and reader's line agreed.
- Delays while guesses start and are killed, beside up to 32 busy loops, and 1,500 edits or `next`s
  in a row. Starved guesses under a plain script, a pipe and `timeout`.
- 9,000 connections that each ask for a page and name another (14 s). Memory with pages from 70 kB
  to 33 MiB. As few as 64 open files. With 200 helpers and 1,024 open files, requests get an error
  that says why.
- A restart while busy, SIGKILL, a second daemon, and a plain file at the socket's path.
- An outline that's emptied, removed, replaced or reached through a link that's swapped. A helper
  that's removed, can't be run, or fails after printing.
- Odd names, spacing and page numbers, and huge or tiny options.

## 2027-01-07, of abf2300

The code is the same as in the review above, so its two bugs are still open.

### Bugs

**3. A request shares the processors equally with guesses that nobody has asked for, and takes four
times as long on an idle machine.**

Input: four processors with nothing else to do, the default options, and the outline `a 200`. The
typesetter has four threads that each compute for 2 s, so a page takes 2 s. Ann reads pages 1 to 4,
and the helpers finish. Send `edit a 4`, and 0.1 s later `page ann a 4`.

Right answer: the page in about 2 s, as with `--helpers 1`, where it took 1.9 s. Hers is the only
request. SPEC.md has guesses abandoned when real requests arrive, and README.md says that they "give
way at once to real requests". NOTES.md lets her page stay at low priority once she takes it over,
but here all that it yields to is the daemon's own guessing.

Seen: 7.9 s, in 3 tries of 3, while the guesses of 5, 6 and 7 ran on beside it. It needs no edit:
reading 1 to 4 with no pause, she waited 7.5 to 8 s for page 4. It needs no threads either: with one
thread, one processor and `--helpers 3`, it took 6 s in place of 2 s.

**4. On an idle machine, a guess that's taken over is killed as starved, and guessing stops for a
reader whose guesses were all right.**

Input: the outline is `a 200`, with `--helpers 1`. The helper takes 4 s, and spends most of that
waiting, as it would for a disk or a server. Ann reads 1 to 15, with half a second between them.

```python
#!/usr/bin/env python3
import random, time
for _ in range(160):
    until = time.process_time() + 0.005
    while time.process_time() < until: pass
    time.sleep(random.uniform(0, 0.04))
print("page")
```

Right answer: about 3.5 s for each page after the first, with nothing wasted and
`used 8 of the last 8 guesses`. NOTES.md says that a request keeps the guess's work, unless the
helper wants a processor for 250 ms and gets under a quarter of one. This one gets all that it asks
for.

Seen: in three runs, 23 of the 37 guesses that she took over were thrown away and begun again. Pages
took up to 7.3 s, and her line said `guessing stopped` at some point in every run. With the default
four helpers, five guesses were thrown away in three runs of 12 pages. By /proc/PID/schedstat, each
of those had waited under 1 ms for a processor in its whole life.

### For the owner to decide

Each of these was seen, and follows from README.md or NOTES.md, or from how Linux works.

- **Glancing back a page stops guessing, though no guess is wasted.** Ann reads 1 to 40, and after
  every fifth page looks at the one before and returns. The report has `paid off: 27 (90%)` and
  `wasted: 0 (0%)`, but also `used 2 of the last 8 guesses, guessing stopped`. She waited for 13
  pages. Each glance makes three guesses unused, and reading them a moment later earns nothing.
- **A helper that takes a lock makes a request wait behind guesses.** README.md says that helpers
  mustn't share files that they write, and `flock lock ./typeset` is a natural way to obey. With
  pages of 2 s, a request then took 7.9 s behind three guesses. Beside a busy loop on one processor,
  the guess that held the lock was starved, and another reader's request took 120 s in place of 4 s.
- **An editor that stays connected and never reads its replies has its 380th edit ignored for a
  minute.** It sent one edit at a time, every write succeeded, and a reader got the old page for
  59 s. That's the limit of 100 unanswered requests, once 278 or so replies have filled the socket.
- **Niceness 19 only counts within the daemon's session,** where the kernel has autogroups on, as
  this one does. A job of 2 s in another session took 4 s beside a guess on its processor. And if
  the helper is `setsid -w ./typeset`, guesses slow real requests too: 3.9 s in place of 2 s.
- **A starved guess with many threads isn't started again,** since together they get over a quarter
  of one processor. With 32 threads and four busy processors, a page that was taken over took
  21.6 s, against 2.4 s on demand.
- **A viewer that reads slowly is cut off as if it were stuck.** One that took 2 kB every second got
  223 kB of a 5 MB page.
- **Helpers run with `NoNewPrivs` set,** which no page mentions. That rules out `sudo` and other
  set-id programs in a helper. Only the flag was seen, and no such helper was tried.

### What else was tried, and was right

- 24,000 pages for seven viewers, while two editors sent 1,200 edits and helpers were running,
  failing and being taken over, with `next`, `leave` and withdrawn requests. No page was wrong, cut
  short or older than an edit that had its `ok 0`, and no request hung.
- 45,000 short connections. Memory stayed under 5 MB, and no file or process was left behind.
- Pages of 1 byte, around 4,096 bytes and around 256 MiB, through `previews page`, and a full disk.
- Up to 3,000 save scripts that connect, send an edit and close while the daemon is suspended, even
  with 128 open files. No edit was lost.
- A line split after 75 s of silence or behind a page of 70 s, and a stream that's always mid-line.
- A helper that stops itself, kills its group, closes its output and then fails, or fills a standard
  error that nobody reads. Helper paths with spaces or through a link that's swapped, the book's
  whole folder replaced, an outline with a byte-order mark and CR LF, and the socket's permissions.
