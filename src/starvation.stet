// Tells, from /proc, whether other work is keeping a low-priority helper off the processor.
import io

// The time between looks, which is short since a thread's record ends with it.
pub const step = 50ms
pub const interval = 250ms
const tick = 10ms  // The unit of the times in a stat file.

// A look at a helper and all that it has started, since it may be a script.
pub data Sample { at: MonotonicTime, ticks: Int = 0, threads: Map<Int, Thread> = Map() }

// Linux only adds a wait to `waited_ns` once the thread gets a processor, as one of its `turns`.
data Thread { wants_processor: Bool = false, ran_ns: Int = 0, waited_ns: Int = 0, turns: Int = 0 }

// What a helper did between two looks. `waited` is the time that it wanted a processor in vain.
pub data Usage { elapsed: Duration = 0s, ran: Duration = 0s, waited: Duration = 0s }

pub fn Usage.plus(self, more: Usage) -> Usage {
  Usage { elapsed: @elapsed + more.elapsed, ran: @ran + more.ran, waited: @waited + more.waited }
}

// A helper that's waiting for a disk or a server wouldn't be any quicker at a higher priority.
pub fn Usage.is_starved(self) -> Bool { @waited > @elapsed / 2 and @ran < @elapsed / 4 }

// Threads wait side by side, so it's the longest of their waits that holds up the page.
pub fn Sample.since(self, earlier: Sample) -> Usage {
  elapsed = @at - earlier.at
  ran = tick * max(@ticks - earlier.ticks, 0)  // The ticks fall when the helper ends.
  var waited = 0s
  for id, thread in @threads {
    waited = max(waited, thread.waited_since(earlier.threads.get(id) else Thread {}, elapsed, ran))
  }

  Usage { elapsed, ran, waited }
}

fn Thread.waited_since(self, earlier: Thread, elapsed: Duration, helper_ran: Duration) -> Duration {
  is_still_waiting = @wants_processor and self == earlier
  if is_still_waiting { return elapsed }

  // It has waited all its life, so it stands for any that came and went between the looks.
  if @wants_processor and @turns == 0 { return elapsed - helper_ran }

  // A wait that has just ended may have begun before the earlier look.
  min(1us * ((@waited_ns - earlier.waited_ns) / 1000), elapsed)
}

// Each helper has a parent of its own, which tracks its tree and adopts the orphans in it.
pub fn sample(pid: Int) -> Sample {
  var total = Sample { at: Clock.monotonic() }
  tracker = read_stat("/proc/{pid}/stat").parent catch io.Error(_) { return total }
  var unvisited: List<Int> = [tracker]
  while unvisited.pop() is some(next) {
    // A process or a thread can exit between any two reads. Its time then shows in its parent's.
    visit(next, edit total, edit unvisited) catch io.Error(_) {}
  }

  total
}

fn visit(pid: Int, edit total: Sample, edit unvisited: List<Int>) {
  total.ticks += read_stat("/proc/{pid}/stat").ticks
  for id in io.list_names("/proc/{pid}/task").filter_map(name => name.to_int()) {
    total.threads[id] = read_thread(pid, id) catch io.Error(_) { continue }
    children = io.read("/proc/{pid}/task/{id}/children") catch io.Error(_) { continue }
    unvisited.append(children.words().filter_map(word => word.to_int()))
  }
}

fn read_thread(pid: Int, id: Int) -> Thread {
  wants_processor = read_stat("/proc/{pid}/task/{id}/stat").wants_processor
  file: Path = "/proc/{pid}/task/{id}/schedstat"

  // On a kernel without this file, a thread that wants a processor is taken to have had no turn.
  times = io.read(file) catch io.Error { reason: :missing, .. } {
    return Thread { wants_processor }
  }

  numbers = times.words().filter_map(word => word.to_int())
  [ran_ns, waited_ns, turns] = numbers else fail io.error(file, :invalid)
  Thread { wants_processor, ran_ns, waited_ns, turns }
}

data Stat { parent: Int, ticks: Int, wants_processor: Bool }

fn read_stat(file: Path) -> Stat { parse_stat(io.read(file)) else fail io.error(file, :invalid) }

// See proc_pid_stat(5). The fields follow the program's name, which can hold any byte.
fn parse_stat(line: [u8]) -> Stat? {
  fields = (try line.cut_last(')').1).words().list()
  var ticks = 0
  for at in 11..=14 { ticks += try (try fields.get(at)).to_int() }  // utime to cstime
  Stat { parent: try fields[1].to_int(), ticks, wants_processor: fields[0] == "R" }
}
