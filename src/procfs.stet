// Reads from /proc how long a helper has run, and how long it has waited for a processor.
import io

pub const tick = 10ms  // The unit of the times in a stat file.

// The counts, at one moment, of a helper and all that it has started, since it may be a script.
pub data Sample { at: MonotonicTime, ticks: Int = 0, threads: Map<Int, Thread> = Map() }

// Linux only adds a wait to `waited_ns` once the thread gets a processor, as one of its `turns`.
pub data Thread {
  wants_processor: Bool = false,
  ran_ns: Int = 0,
  waited_ns: Int = 0,
  turns: Int = 0,
}

pub fn Sample.wants_processor(self) -> Bool { @threads.any((_, thread) => thread.wants_processor) }

// Each helper has a parent of its own, which tracks its tree and adopts the orphans in it.
pub fn sample(pid: Int) -> Sample {
  var total = Sample { at: Clock.monotonic() }
  tracker = read_stat("/proc/{pid}/stat").parent catch io.Error(_) { return total }
  var unvisited: List<Int> = [tracker]
  while unvisited.pop() is some(next) {
    // A process or a thread can exit between any two reads. Its time then shows in its parent's.
    visit(next, edit total, edit unvisited) catch io.Error(_) {}
  }

  total
}

fn visit(pid: Int, edit total: Sample, edit unvisited: List<Int>) {
  total.ticks += read_stat("/proc/{pid}/stat").ticks
  for id in io.list_names("/proc/{pid}/task").filter_map(name => name.to_int()) {
    total.threads[id] = read_thread(pid, id) catch io.Error(_) { continue }
    children = io.read("/proc/{pid}/task/{id}/children") catch io.Error(_) { continue }
    unvisited.append(children.words().filter_map(word => word.to_int()))
  }
}

fn read_thread(pid: Int, id: Int) -> Thread {
  wants_processor = read_stat("/proc/{pid}/task/{id}/stat").wants_processor
  file: Path = "/proc/{pid}/task/{id}/schedstat"

  // Not every kernel has this file. Without it, a thread that wants a processor in two samples
  // counts as waiting.
  times = io.read(file) catch io.Error { reason: :missing, .. } {
    return Thread { wants_processor }
  }

  numbers = times.words().filter_map(word => word.to_int())
  [ran_ns, waited_ns, turns] = numbers else fail io.error(file, :invalid)
  Thread { wants_processor, ran_ns, waited_ns, turns }
}

data Stat { parent: Int, ticks: Int, wants_processor: Bool }

fn read_stat(file: Path) -> Stat { parse_stat(io.read(file)) else fail io.error(file, :invalid) }

// See proc_pid_stat(5). The fields follow the program's name, which can hold any byte.
fn parse_stat(line: [u8]) -> Stat? {
  fields = (try line.cut_last(')').1).words().list()
  var ticks = 0
  for at in 11..=14 { ticks += try (try fields.get(at)).to_int() }  // utime to cstime
  Stat { parent: try fields[1].to_int(), ticks, wants_processor: fields[0] == "R" }
}
