// Tells from a helper's samples whether guesses or other work are keeping it off the processors.
import ./procfs { Sample, Thread, tick }

// Starving is judged over this long. That's many of the scheduler's turns, so missing a few doesn't
// cost a helper its work, and it's still a short time for a reader to lose.
pub const starving_window = 250ms

const brief_wait = 2ms   // Taking a sample can cause a shorter wait, even on an idle machine.
const max_delay = 300ms  // This leaves the guesses time to go before they've added a second.

// What a helper did between two samples.
pub data Usage {
  elapsed: Duration = 0s,
  ran: Duration = 0s,
  waited: Duration = 0s,  // It wanted a processor in vain for this long.
}

// A helper that's waiting for a disk or a server wouldn't be any quicker at a higher priority.
fn Usage.is_starved(self) -> Bool { @waited > @elapsed / 2 and @ran < @elapsed / 4 }

// A helper's rivals are the guesses that nobody has asked for.
data Totals { own: Usage = Usage {}, rivals_ran: Duration = 0s }

fn Totals.add(edit self, latest: Usage, rivals_ran: Duration) {
  @own.elapsed += latest.elapsed
  @own.ran += latest.ran
  @own.waited += latest.waited
  @rivals_ran += rivals_ran
}

// How a helper has fared since its page was asked for, and in the current window.
pub type Progress { whole: Totals = Totals {}, window: Totals = Totals {} }

pub fn Progress.new() -> Progress { Progress {} }

// A crowded helper is held up by its rivals, and a starved one by other work.
pub type Finding = fine | crowded | starved

pub fn Progress.add(edit self, latest: Usage, rivals_ran: Duration) -> Finding {
  @whole.add(latest, rivals_ran)
  @window.add(latest, rivals_ran)
  if @window.own.elapsed >= starving_window {
    ended = replace(edit @window, Totals {})

    // It's only given up on if its rivals' share wouldn't have saved it.
    if Usage { ..ended.own, ran: ended.own.ran + ended.rivals_ran }.is_starved() { return :starved }
    if ended.own.is_starved() { return :crowded }
  }

  // Its rivals can't have delayed it by more than it waited, or by more than they ran.
  if min(@whole.own.waited, @whole.rivals_ran) >= max_delay { :crowded } else { :fine }
}

// Threads wait side by side, so it's the longest of their waits that holds up the page.
pub fn Usage.between(earlier: Sample, latest: Sample) -> Usage {
  elapsed = latest.at - earlier.at
  ticked = tick * max(latest.ticks - earlier.ticks, 0)  // The ticks fall when the helper ends.
  var ran = 0s, waited = 0s
  for id, thread in latest.threads {
    before = earlier.threads.get(id) else Thread {}
    ran += nanoseconds(thread.ran_ns - before.ran_ns)
    waited = max(waited, wait_between(before, thread, elapsed))
  }

  if waited < brief_wait { waited = 0s }

  // Threads that come and go take their waits with them. If a helper that has those is seen to be
  // held up, it's taken to have waited whenever it didn't run.
  has_new_threads = latest.threads.any((id, _) => not earlier.threads.has(id))
  is_held_up =
    waited > 0s or latest.threads.any((_, thread) => thread.wants_processor and thread.turns == 0)
  if has_new_threads and is_held_up and earlier.wants_processor() and latest.wants_processor() {
    waited = max(waited, elapsed - ticked)
  }

  // Ticks are coarse, but they include the threads that have ended.
  Usage { elapsed, ran: max(ran, ticked), waited }
}

fn wait_between(earlier: Thread, latest: Thread, elapsed: Duration) -> Duration {
  is_still_waiting = latest.wants_processor and latest == earlier
  if is_still_waiting { return elapsed }

  // A wait that has just ended may have begun before the earlier sample.
  min(nanoseconds(latest.waited_ns - earlier.waited_ns), elapsed)
}

fn nanoseconds(count: Int) -> Duration { 1us * (count / 1000) }
