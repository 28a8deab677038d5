// A model of Linux's scheduler, which runs a scene's helpers and shows them in the scene's /proc.
import unix { Process }
import server/scenarios { write_file }

const first_pid = 4_000_001  // That of a scene's first child.
const slice_ms = 4
const busy_slice_ms = 270  // How long a busy program keeps a processor from a guess.

// Each of its threads computes for a burst, and then takes the next of its rests.
pub data Typesetter { threads: Int = 1, burst_ms: Int, rests_ms: List<Int> = [0] }

type Thread {
  id: Int,
  pid: Int,
  is_guess: Bool,
  slice_left: Int = 0,  // It has a processor unless this is 0.
  ready_at: Int,
  ran: Int = 0,
  waited: Int = 0,  // As in Linux, a wait is only added once it's over.
  slices: Int = 0,
}

pub type Computer {
  typesetter: Typesetter,
  processors: Int,
  is_busy: Bool,
  helpers_seen: Int = 0,
  threads: List<Thread> = [],
  now: Int = 0,
}

pub fn Computer.new(typesetter: Typesetter, processors: Int, is_busy: Bool) -> Computer {
  Computer { typesetter, processors, is_busy }
}

// `are_guesses` has an item for each helper that has been started so far.
pub fn Computer.advance(edit self, ms: Int, are_guesses: [Bool]) {
  for at in @helpers_seen..are_guesses.size {
    (pid, is_guess) = (first_pid + at, are_guesses[at])
    for n in 0..@typesetter.threads {
      id = pid + n * 1000
      @threads.push(Thread { id, pid, is_guess, ready_at: @now })
      write_file("/proc/{pid}/task/{id}/children", "")
    }

    show_tracker(pid)
  }

  @helpers_seen = are_guesses.size
  @threads.retain(thread => Process.is_alive(thread.pid))
  for _ in 0..ms { @tick() }
  for thread in @threads { @show(thread) }
}

pub fn Computer.helpers_running(self) -> Int { @threads.size / @typesetter.threads }

// How much longer a helper has taken than it would have alone. `at` counts those started before it.
pub fn Computer.delay_of(self, at: Int, elapsed: Duration) -> Duration {
  elapsed - 1ms * @ran_by(first_pid + at) / min(@typesetter.threads, @processors)
}

fn Computer.ran_by(self, pid: Int) -> Int {
  @threads.sum(thread => if thread.pid == pid { thread.ran } else { 0 })
}

// Whoever has waited longest gets a free processor, unless a busy program is to have its turn.
fn Computer.tick(edit self) {
  @threads.sort_by(thread => thread.ready_at)
  var free = @processors - @threads.count(thread => thread.slice_left > 0)
  for edit thread in @threads {
    wait = @now - thread.ready_at
    is_held = @is_busy and thread.is_guess and wait < busy_slice_ms
    if free > 0 and thread.slice_left == 0 and wait >= 0 and not is_held {
      free -= 1
      thread.slice_left = slice_ms
      thread.slices += 1
      thread.waited += wait
    }

    if thread.slice_left == 0 { continue }
    thread.ran += 1
    thread.slice_left -= 1
    thread.ready_at = @now + 1
    if thread.ran % @typesetter.burst_ms == 0 {
      rests = @typesetter.rests_ms
      thread.ready_at += rests[thread.ran / @typesetter.burst_ms % rests.size]
      thread.slice_left = 0
    }
  }

  @now += 1
}

fn tracker_of(pid: Int) -> Int { pid - 1_000_000 }

fn show_tracker(pid: Int) {
  tracker = tracker_of(pid)
  for folder in ["/proc/{tracker}", "/proc/{tracker}/task/{tracker}"] {
    write_file("{folder}/stat", stat_line(tracker, "S", parent: 1, ms: 0))
  }

  write_file("/proc/{tracker}/task/{tracker}/schedstat", "0 0 1\n")
  write_file("/proc/{tracker}/task/{tracker}/children", "{pid} ")
}

fn Computer.show(self, thread: Thread) {
  (state, parent) = (if thread.ready_at <= @now { "R" } else { "S" }, tracker_of(thread.pid))
  if thread.id == thread.pid {
    write_file("/proc/{thread.pid}/stat", stat_line(thread.pid, state, parent, @ran_by(thread.pid)))
  }

  folder = "/proc/{thread.pid}/task/{thread.id}"
  write_file("{folder}/stat", stat_line(thread.id, state, parent, thread.ran))
  (ran_ns, waited_ns) = (thread.ran * 1_000_000, thread.waited * 1_000_000)
  write_file("{folder}/schedstat", "{ran_ns} {waited_ns} {thread.slices}\n")
}

fn stat_line(id: Int, state: Str, parent: Int, ms: Int) -> Text {
  "{id} (typeset) {state} {parent} 1 1 0 -1 0 0 0 0 0 {ms / 10} 0 0 0 39 19 1\n"
}
