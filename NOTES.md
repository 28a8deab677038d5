# Notes

## Rules that must always hold
1. I'm never sent a page that was rendered before an edit to it, or to an earlier page of its
   chapter, was announced, whichever connection the edit came on and wherever it came in its batch.
   A reply counts from its first byte, so one that has begun is finished, and a request that's still
   waiting gets a new rendering.
2. My request never waits in the queue while a helper works on a guess. It joins the queue at its
   turn on its connection, so that one viewer's long list doesn't hold up the others.
3. If five or more of my last eight guesses went unused, no helper guesses for me.
4. I get the page that I asked for, whole, or else an error.
5. Guesses run at low priority, a helper that's started for my request doesn't, and no more pages
   are worked on at once than there are helpers.
6. Once I've sent an edit, it takes effect, whatever I then do with my connection. On a connection
   that the daemon ends, an edit counts for as long as it's read, so only `ok 0` tells me for sure.
7. Unless I'm away or guessing has stopped for me, no helper is idle while one of my guesses waits
   for one, including those that an edit spoiled, except while guesses are giving way to a request.
8. A guess that fails or is starved while I wait for it never stays counted as used.
9. While I'm away, no helper guesses for me, however many edits arrive.
10. An edit never changes my last eight verdicts.
11. A request that uses the guess of my named page gives me no unused verdict for another page.
12. A `next` never changes my pattern, or anyone else's verdicts.
13. If my guess was judged unused while its page was cached, it doesn't stay counted against me once
    I'm sent that same preview.
14. My request never waits long on a guess: neither on others that compete with it, nor on its own
    once that's starved.

## Other rules

### Likely pages
- One turn of the page sets a reader's pattern. A new reader, or one who jumps, is taken to read
  forward, unless they were following figures and landed on another. The pattern's pages are worked
  out at their request, from the outline as it is then.
- A page that's likely for several reasons takes the nearest of its places.
- A correction is an edit that names exactly the page of a reader's latest request, while nobody's
  request for that page is between its turn and the start of its reply. Their next request turns
  their second looks on if it's for that page, and otherwise off, even if they were away or guessing
  had stopped.
- A page stays named even if its reader leaves or its chapter leaves the outline. A `next` is only a
  hint: it gives its reader no more time, doesn't settle their second looks, takes no helper from a
  running guess, and doesn't count if its viewer closes before its turn.

### Guesses
- Everyone's nearest guess gets a helper before anyone's second, and the latest reader to ask comes
  first. When a request needs a helper, the newest guess gives it up, and is rendered later.
- A guess that fails or falls out of the cache isn't rendered again until its reader asks for a page
  or an edit affects it. The cache's size doesn't limit how far ahead the daemon guesses, so a
  farther guess can push a nearer one out.
- A guess whose helper hasn't been started isn't taken over or counted in the report. A request for
  its page gets a helper at full priority.
- A guess that's taken over is starved if, over 250 ms, its helper waits for a processor for more
  than half of the time, and gets under a quarter of one. That covers all that it started, even
  orphans, and needs a kernel with `children` in /proc/PID/task/TID. Without `schedstat` there,
  waits are only roughly known.
- Guesses crowd a request's helper, whether or not it was a guess, once it has waited 300 ms for
  processors and they've had that much, or as soon as they're all that starves it. All those that
  nobody waits for then give way, even any that were asleep.

### Verdicts and the report
- However often a guess is rendered, it gets one verdict at most, and a guess on paper is judged
  like any other. A verdict that turns keeps its place among the last eight, and can stop or start
  guessing at once.
- An unused verdict stays unused if its page was only cached afterward. One that has turned to used
  stays used if an edit then takes the answer back.
- If a guess that was taken over fails, runs out of time or is starved, the verdict turns to unused
  for each reader who got a used one by taking it over, even if they've since stopped waiting. It
  stays used if an edit or a withdrawn request kills the helper. Guesses that were let off by rule
  11 get no verdict either way.
- The report counts a guess as still open while it's running, even if it has been taken over, or is
  cached and hasn't been asked for. Just those count as spoiled when an edit throws them away. One
  that's killed to give way, or because its reader is away, is wasted.

### The outline and the helper
- A changed outline, which is also read at SIGHUP, doesn't count as an edit. A broken one is logged
  and ignored.
- A chapter that isn't in the outline is an error, even in a `next` for an unknown reader. Such a
  page request changes nothing for its reader, but such an edit still takes effect. A page past its
  chapter's listed end goes to the helper, since an edit may have added it.
- A helper gets the daemon's environment and standard error, and has failed if it prints nothing. A
  reader is never sent a guess's error, and errors aren't cached.
- A request doesn't wait for a killed helper to be gone, so there can be more processes than
  `--helpers`, for some seconds on a busy machine.

### Connections, limits and exit codes
- A full daemon turns new connections away, and never ends a silent one to make room. One that's
  turned away is told `error too many connections`, and is read for edits and leaves until it has
  been silent for 100 ms, for 2 s at most.
- A viewer is cut off if it leaves a reply stuck for 60 s. Its edits and leaves still count until it
  has been silent for 2 s. A line that stays unfinished for 60 s after the last reply also ends a
  connection. Once the daemon has ended a connection, a write to it fails.
- After a viewer closes its sending side, it's still sent its replies up to the first page that
  isn't ready. That request and the later ones get none, and any `leave` among them takes effect
  then.
- From SIGTERM or Ctrl-C on, a page request gets `error the daemon is shutting down`, or its
  connection ends within 4 s. A reply that has begun has about 3 s to finish.
- A page can be up to 256 MiB, and a request line 1,024 bytes. `--cache-mib` isn't checked against
  any memory limit.
- A command exits with 1 if the daemon reports an error or can't be reached, and with 2 for a bad
  option. `serve` exits with 2 for a bad outline or helper, and with 1 if it can't listen.
