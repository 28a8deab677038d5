// Tells, from /proc, whether other work is keeping a low-priority helper off the processor.
import io

pub const interval = 250ms
const tick = 10ms  // The unit of the times in /proc.

// A look at a helper and all that it has started, since it may be a script.
pub data Sample { ticks: Int = 0, wants_processor: Bool = false }

// A helper that's waiting for a disk or a server wouldn't be any quicker at a higher priority.
pub fn is_starved(before: Sample, after: Sample) -> Bool {
  before.wants_processor
    and after.wants_processor
    and tick * (after.ticks - before.ticks) < interval / 4
}

// Each helper has a parent of its own, which tracks its tree and adopts the orphans in it.
pub fn sample(pid: Int) -> Sample {
  tracker = read_stat("/proc/{pid}/stat").parent catch io.Error(_) { return Sample {} }
  var total = Sample {}, unvisited: List<Int> = [tracker]
  while unvisited.pop() is some(next) {
    // A process can exit between any two reads. Its time then shows in its parent's.
    visit(next, edit total, edit unvisited) catch io.Error(_) {}
  }

  total
}

fn visit(pid: Int, edit total: Sample, edit unvisited: List<Int>) {
  total.ticks += read_stat("/proc/{pid}/stat").ticks
  for thread in io.list_names("/proc/{pid}/task") {
    if read_stat("/proc/{pid}/task/{thread}/stat").wants_processor { total.wants_processor = true }
    children = io.read("/proc/{pid}/task/{thread}/children")
    unvisited.append(children.words().filter_map(word => word.to_int()))
  }
}

data Stat { parent: Int, ticks: Int, wants_processor: Bool }

fn read_stat(file: Path) -> Stat { parse_stat(io.read(file)) else fail io.error(file, :invalid) }

// See proc_pid_stat(5). The fields follow the program's name, which can hold any byte.
fn parse_stat(line: [u8]) -> Stat? {
  fields = (try line.cut_last(')').1).words().list()
  var ticks = 0
  for at in 11..=14 { ticks += try (try fields.get(at)).to_int() }  // utime to cstime
  Stat { parent: try fields[1].to_int(), ticks, wants_processor: fields[0] == "R" }
}
