// Tells, from /proc, whether guesses or other work are keeping a helper off the processor.
import io

// The time between looks, which is short since a thread's record ends with it.
pub const step = 50ms
pub const interval = 250ms
const brief_wait = 2ms   // One of these looks can cause a shorter wait, even on an idle machine.
const max_delay = 300ms  // With the time that they take to go, guesses add under a second.
const tick = 10ms        // The unit of the times in a stat file.

// A look at a helper and all that it has started, since it may be a script.
pub data Sample { at: MonotonicTime, ticks: Int = 0, threads: Map<Int, Thread> = Map() }

// Linux only adds a wait to `waited_ns` once the thread gets a processor, as one of its `turns`.
data Thread { wants_processor: Bool = false, ran_ns: Int = 0, waited_ns: Int = 0, turns: Int = 0 }

// What a helper did between two looks.
pub data Usage {
  elapsed: Duration = 0s,
  ran: Duration = 0s,
  waited: Duration = 0s,      // It wanted a processor in vain for this long.
  rivals_ran: Duration = 0s,  // Meanwhile, the guesses that nobody has asked for got this much.
}

fn Usage.plus(self, more: Usage) -> Usage {
  Usage {
    elapsed: @elapsed + more.elapsed,
    ran: @ran + more.ran,
    waited: @waited + more.waited,
    rivals_ran: @rivals_ran + more.rivals_ran,
  }
}

// A helper that's waiting for a disk or a server wouldn't be any quicker at a higher priority.
fn Usage.is_starved(self) -> Bool { @waited > @elapsed / 2 and @ran < @elapsed / 4 }

// How a helper has fared since its page was asked for.
pub data Progress { whole: Usage = Usage {}, recent: Usage = Usage {} }

pub type Finding = fine | crowded | starved

pub fn Progress.add(edit self, latest: Usage) -> Finding {
  @whole = @whole.plus(latest)
  @recent = @recent.plus(latest)
  if @recent.elapsed >= interval {
    recent = replace(edit @recent, Usage {})

    // It's only given up on if the other guesses' share wouldn't have saved it.
    if Usage { ..recent, ran: recent.ran + recent.rivals_ran }.is_starved() { return :starved }
    if recent.is_starved() { return :crowded }
  }

  // Guesses can't have delayed it by more than it waited, or by more than they ran.
  if min(@whole.waited, @whole.rivals_ran) >= max_delay { :crowded } else { :fine }
}

// Threads wait side by side, so it's the longest of their waits that holds up the page.
pub fn Sample.since(self, earlier: Sample) -> Usage {
  elapsed = @at - earlier.at
  ticked = tick * max(@ticks - earlier.ticks, 0)  // The ticks fall when the helper ends.
  var ran = 0s, waited = 0s
  for id, thread in @threads {
    before = earlier.threads.get(id) else Thread {}
    ran += nanoseconds(thread.ran_ns - before.ran_ns)
    waited = max(waited, thread.waited_since(before, elapsed))
  }

  if waited < brief_wait { waited = 0s }

  // Threads that come and go take their waits with them. If a helper that has those is seen to be
  // held up, it's taken to have waited whenever it didn't run.
  has_new_threads = @threads.any((id, _) => not earlier.threads.has(id))
  is_held_up =
    waited > 0s or @threads.any((_, thread) => thread.wants_processor and thread.turns == 0)
  if has_new_threads and is_held_up and earlier.wants_processor() and @wants_processor() {
    waited = max(waited, elapsed - ticked)
  }

  // Ticks are coarse, but they include the threads that have ended.
  Usage { elapsed, ran: max(ran, ticked), waited }
}

fn Sample.wants_processor(self) -> Bool { @threads.any((_, thread) => thread.wants_processor) }

fn Thread.waited_since(self, earlier: Thread, elapsed: Duration) -> Duration {
  is_still_waiting = @wants_processor and self == earlier
  if is_still_waiting { return elapsed }

  // A wait that has just ended may have begun before the earlier look.
  min(nanoseconds(@waited_ns - earlier.waited_ns), elapsed)
}

fn nanoseconds(count: Int) -> Duration { 1us * (count / 1000) }

// Each helper has a parent of its own, which tracks its tree and adopts the orphans in it.
pub fn sample(pid: Int) -> Sample {
  var total = Sample { at: Clock.monotonic() }
  tracker = read_stat("/proc/{pid}/stat").parent catch io.Error(_) { return total }
  var unvisited: List<Int> = [tracker]
  while unvisited.pop() is some(next) {
    // A process or a thread can exit between any two reads. Its time then shows in its parent's.
    visit(next, edit total, edit unvisited) catch io.Error(_) {}
  }

  total
}

fn visit(pid: Int, edit total: Sample, edit unvisited: List<Int>) {
  total.ticks += read_stat("/proc/{pid}/stat").ticks
  for id in io.list_names("/proc/{pid}/task").filter_map(name => name.to_int()) {
    total.threads[id] = read_thread(pid, id) catch io.Error(_) { continue }
    children = io.read("/proc/{pid}/task/{id}/children") catch io.Error(_) { continue }
    unvisited.append(children.words().filter_map(word => word.to_int()))
  }
}

fn read_thread(pid: Int, id: Int) -> Thread {
  wants_processor = read_stat("/proc/{pid}/task/{id}/stat").wants_processor
  file: Path = "/proc/{pid}/task/{id}/schedstat"

  // On a kernel without this file, a thread that wants a processor at two looks counts as waiting.
  times = io.read(file) catch io.Error { reason: :missing, .. } {
    return Thread { wants_processor }
  }

  numbers = times.words().filter_map(word => word.to_int())
  [ran_ns, waited_ns, turns] = numbers else fail io.error(file, :invalid)
  Thread { wants_processor, ran_ns, waited_ns, turns }
}

data Stat { parent: Int, ticks: Int, wants_processor: Bool }

fn read_stat(file: Path) -> Stat { parse_stat(io.read(file)) else fail io.error(file, :invalid) }

// See proc_pid_stat(5). The fields follow the program's name, which can hold any byte.
fn parse_stat(line: [u8]) -> Stat? {
  fields = (try line.cut_last(')').1).words().list()
  var ticks = 0
  for at in 11..=14 { ticks += try (try fields.get(at)).to_int() }  // utime to cstime
  Stat { parent: try fields[1].to_int(), ticks, wants_processor: fields[0] == "R" }
}
