# Reviews

## 2027-01-07, of f10e285

### Bugs

**1. A request can wait two minutes on a starved guess, if the helper's typesetter outlives the
process that launched it.**

Input: the outline is `a 200`, and `typeset` uses 2 s of processor time and then prints. The helper
waits for all of its output, and leaves nothing running:

```sh
#!/bin/sh
( ./typeset & ) | cat
```

Run the daemon with `--helpers 1` under `taskset -c 0`, beside a busy loop on the same processor.
Send `page ann a 1`, which takes 4 s. Half a second after its reply, send `page ann a 2`.

Right answer: page 2 in about 4.3 s, as it is when the helper is `./typeset | cat`. NOTES.md says
that a guess which is taken over starts again at full priority if it gets under a quarter of a
processor for 250 ms, and README.md allows a script around the typesetter.

Seen: page 2 took 123.6 s. It stayed at niceness 19 until `--timeout` ran out. With a page that
needs 0.5 s, it took 35 s in place of 1.3 s.

**2. An old page is sent for some milliseconds after its edit has reached the daemon, if the edit
is in a batch.**

Input: the outline is `c1 50` to `c100 50`, there are four helpers, and the helper prints the book's
text, which is `old`. 199 readers each read a page of `c1` to `c99`, and bo reads `c100 50` and
stays connected. Change the text to `new`. Another connection sends `edit c1 1` to `edit c100 1` in
one write, and closes. Once it has closed, bo asks for `c100 50`.

Right answer: `new`. The edit's whole line had reached the daemon before bo asked, with 99 requests
ahead of it. README.md says that it's announced then, and rule 1 in NOTES.md rules out the old page
from then on.

Seen: `old`, in 20 tries of 20. It was the same with ten readers, 4,400 small pages cached and edits
to each chapter's page 45. With 1,000 readers it was still `old` in 20 of 20 when bo waited 5 ms,
and in 4 of 20 after 20 ms. With one reader and 50 edits ahead, it was 1 or 2 in 300. It was never
seen after 100 ms, or after the edit's `ok 0`.

### For the owner to decide

Each of these was seen, and follows from README.md, NOTES.md or the ticket.

- **A list whose pages are cached can stop its reader's guessing.** Bo reads 1, 11 and so on up to
  131 without naming any. Ann reads 61, and then names and reads 71, 81 and so on. Those that are
  cached have no guess to excuse the others, so her guessing stops at 111. She then waits for 141,
  151, 161 and 171, though she named each in good time.
- **A page that's cached when it's named can be pushed out a moment later, and isn't guessed.** With
  `--cache-mib 2` and pages of 100 kB, ann reads 31 to 50. She reads 7, and at once names 35. The
  guess of 8 pushes 35 out, and she waits for it a second later, though the helpers were idle.
- **Naming a page again doesn't retry its failed guess.** Only a page request or an edit does.
- **A `next` is lost without warning if its sender closes with any reply ahead of it,** even one to
  an edit. A script that writes `edit a 100` and `next ann a 41` and closes gets the edit and no
  guess, though the `next` alone works. This bears on the open question in NOTES.md.
- **Steady edits keep a request waiting, with no limit.** With pages of 1 s and `--timeout 3s`, an
  `edit a 3` every 0.7 s held up `page ann a 150` for the whole 10 s that they lasted. An editor
  that saves as someone types could do that to the rest of a chapter.
- **Some ordinary helper scripts fail nearly every page.** One that begins with bash's
  `exec 2> >(tee -a log >&2)` failed 99 pages of 100, though it printed each whole and exited with
  0. The error, `the helper's output was cut off`, doesn't say that a process was left running, and
  only NOTES.md gives that rule.

### What else was tried, and was right

- 12,000 random `page`, `next`, `edit` and `leave` requests from two readers, on the built daemon,
  beside a new model of the rules. Helpers finished between requests, and some failed. Every page,
  helper start, niceness and reader's line agreed.
- Delays while guesses start and are killed, beside up to 32 busy loops, and 1,500 edits or `next`s
  in a row. Starved guesses under a plain script, a pipe and `timeout`.
- 9,000 connections that each ask for a page and name another (14 s). Memory with pages from 70 kB
  to 33 MiB. As few as 64 open files. With 200 helpers and 1,024 open files, requests get an error
  that says why.
- A restart while busy, SIGKILL, a second daemon, and a plain file at the socket's path.
- An outline that's emptied, removed, replaced or reached through a link that's swapped. A helper
  that's removed, can't be run, or fails after printing.
- Odd names, spacing and page numbers, and huge or tiny options.
