# Notes

## Open questions about the spec
- A guess can be judged unused while its helper carries on for another reader. Should it turn to
  used if I then ask for the page that the helper made? The page wasn't cached when the guess was
  judged, so for now it stays unused.

## Rules that must always hold
1. I'm never sent a page that was rendered before an edit to it, or to an earlier page of its
   chapter, was announced, whichever connection the edit came on and wherever it came in its batch.
   A reply counts from its first byte, so one that has begun is finished, and a request that's still
   waiting gets a new rendering.
2. My request never waits in the queue while a helper works on a guess. It joins the queue at its
   turn on its connection, so that one viewer's long list doesn't hold up the others.
3. If five or more of my last eight guesses went unused, no helper guesses for me.
4. I get the page that I asked for, whole, or else an error.
5. Guesses run at low priority, a helper that's started for my request doesn't, and no more pages
   are worked on at once than there are helpers.
6. Once I've sent an edit, it takes effect, whatever I then do with my connection. On a connection
   that the daemon ends, an edit counts for as long as it's read, so only `ok 0` tells me for sure.
7. Unless I'm away or guessing has stopped for me, no helper is idle while one of my guesses waits
   for one, including those that an edit spoiled, except while guesses are giving way to a request.
8. A guess that fails or is starved while I wait for it never stays counted as used.
9. While I'm away, no helper guesses for me, however many edits arrive.
10. An edit never changes my last eight verdicts.
11. A request that uses the guess of my named page gives me no unused verdict for another page.
12. A `next` never changes my pattern, or anyone else's verdicts.
13. A guess doesn't stay counted against me if I go on to be sent the preview that it left in the
    cache.
14. My request never waits long on a guess: neither on others that compete with it, nor on its own
    once that's starved.

## Other rules
- One turn of the page sets a reader's pattern. A new reader, or one who jumps, is taken to read
  forward, unless they were following figures and landed on another.
- One page is guessed at first, and up to three as the pattern holds, whatever is edited.
- A reader's likely pages are any second look, then any page that `next` has named, then those from
  their pattern, which are worked out at their request, from the outline as it is then. A page
  that's likely for several reasons takes the nearest of its places, and is one guess at most.
- An edit has the likely pages that it affects guessed again at once, even one that had failed or
  was cached.
- A guess is unused once the reader asks for another page and it's no longer among the likely ones.
  So is one that has failed or has left the cache by the time that it's asked for. However often
  it's rendered, it gets one verdict at most.
- An unused verdict turns to used at its reader's request for the page, if the rendering that was
  cached when it was judged is still there. That goes for a guess on paper and for a named page too.
  It stays used if an edit then takes the answer back.
- A named page stays likely until its reader asks for it or names another, even if they leave or its
  chapter leaves the outline. Its guess is unused if another is named and it's no longer likely.
- If a request uses the guess of the named page, the reader's other guesses that are no longer
  likely end with no verdict. They get none later, even if that guess was taken over and then fails.
  If the named page had no guess, as when it was already cached, they're judged as usual.
- Naming a page that's already likely begins nothing, even if its guess has failed or it has left
  the cache. A named page doesn't take a helper from a guess that's running.
- A `next` isn't a page request: it doesn't bring a reader back, give them more time or settle their
  second looks. While they're away or guessing has stopped, their named page is guessed on paper.
- A `next` doesn't count if its viewer closes before its turn, since it's only a hint.
- A `next` is refused for its chapter even if its reader is unknown.
- A correction is an edit that names exactly the page of a reader's latest request, while nobody's
  request for that page is waiting. A request waits from its turn until its reply begins.
- A correction adds that page as the reader's nearest guess, the second look. Until their next
  request, any edit that affects it has it guessed again, like their other likely pages.
- A reader's next request after a correction turns their second looks on if it's for the corrected
  page, and otherwise off. That holds even if they were away or guessing had stopped.
- A reader is away from `leave`, or once `--away-after` has passed since their latest page request
  took its turn, and until their next one. Their guesses go on, on paper. A request that's refused
  for its chapter doesn't count as one here.
- A `leave` takes its turn on its connection. If the requests ahead of it will get no replies, as
  when the viewer has closed, its turn comes then, and it takes effect with no reply.
- When guessing has stopped for a reader, the daemon goes on guessing on paper, with no helper. It
  starts again once no more than four of the last eight were unused, even if the real guesses were
  right but were lost.
- How far ahead it guesses doesn't depend on the cache's size, so a farther guess can push a nearer
  one out. `--cache-mib` isn't checked against any memory limit.
- A guess that fails or falls out of the cache isn't rendered again until its reader asks for a page
  or an edit affects it.
- The report counts a guess as still open while it's running, even if it has been taken over, or is
  cached and hasn't been asked for. Just those count as spoiled when an edit throws them away. One
  that's killed because its reader is away is wasted.
- The newest guess gives way to a request first. It's rendered later, and that doesn't count against
  its reader, though the report counts the lost start as wasted.
- A request for the page that's being guessed takes over the guess, and keeps its work. Linux won't
  let an ordinary user raise a priority again, so the page starts again at full priority if that
  helper is starved: over 250 ms, it waits for a processor for more than half of the time, and gets
  under a quarter of one. That covers all that it started, even orphans, and needs a kernel with
  `children` in /proc/PID/task/TID. Without `schedstat` there, waits are only roughly known.
- Guesses compete with a request's helper once it has waited 300 ms for processors and they've had
  that much, or as soon as they're all that starves it. That's so whether or not it was a guess.
  Then all the guesses that nobody waits for are killed, even any that were asleep, and none begins
  until that helper ends or nobody waits for it. The report counts the lost starts as wasted.
- A guess that's taken over counts as used from the time of the request. If that helper then fails,
  runs out of time or is starved, the verdict turns to unused, in its place among the last eight.
  That goes for each reader who got a used verdict by taking it over, even from a guess on paper or
  if they've since stopped waiting. It can stop their guessing at once, but they still get the page.
- That verdict stays used if the helper finishes, or is killed because of an edit or a withdrawn
  request. No other helper's failure changes a verdict, and nor does that of a helper that was
  started for a request.
- A guess whose helper hasn't been started isn't taken over or counted in the report. A request for
  its page gets a helper at full priority.
- A reader is never sent a guess's error, and errors aren't cached.
- A request doesn't wait for a killed helper to be gone, so there can be more processes than
  `--helpers`, for some seconds on a busy machine.
- The outline is read again when it changes, or at SIGHUP, and a broken one is logged and ignored.
  That doesn't count as an edit.
- A chapter that isn't in the outline is an error. A page past its chapter's listed end goes to the
  helper, since an edit may have added it.
- A full daemon turns new connections away, and never ends a silent one to make room. One that's
  turned away is told `error too many connections`, and is read for edits and leaves until it has
  been silent for 100 ms, for 2 s at most.
- Once the daemon has ended a connection, a write to it fails.
- From SIGTERM or Ctrl-C on, no page is begun, since an edit may go unread or to the next daemon. A
  request gets `error the daemon is shutting down`, or its connection ends within 4 s. A reply that
  has begun has about 3 s to finish.
- A viewer is cut off if it leaves a reply stuck for 60 s. Its edits still count until it has been
  silent for 2 s. A line that stays unfinished for 60 s after the last reply also ends a connection.
- After a viewer closes its sending side, it's still sent its replies up to the first page that
  isn't ready. That request and the later ones get none, though their edits and leaves count.
- A page can be up to 256 MiB, and a request line 1,024 bytes. The latest 1,000 readers are
  remembered.
- A helper gets the daemon's environment and standard error. One that prints nothing, or exits while
  something that it started is still running, has failed.
- A command exits with 1 if the daemon reports an error or can't be reached, and with 2 for a bad
  option. `serve` exits with 2 for a bad outline or helper, and with 1 if it can't listen.
