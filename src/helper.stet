// Runs the typesetting helper, as `HELPER CHAPTER PAGE`, and collects the page that it prints.
import children
import cli
import exec
import tasks
import ./book { Page }

pub const max_image_bytes = 256 << 20
const lowest_priority: i8 = 19

// A tree gives up on a process that won't die after 10 s, so this wait outlasts it.
const stop_options = exec.StopOptions { signal: :kill, after_kill: 30s }

pub data Helper { program: cli.Setting, timeout: Duration }

// Whatever the helper printed. It's shared, and not copied, among those who are sent it.
pub type Image = Frozen<List<u8>>

pub data RenderError { reason: Text }

pub fn Helper.check_exists(self) {
  program = @program.setting()
  exec.check_exists("{program}", exec.Start { overrides: exec.any_environment() })
}

// A helper at work on one page. It can't just be dropped, since dropping a child that hasn't exited
// holds up every task until it has, or for a second.
pub unique type Run { process: children.Children<Page>, pub readonly pid: Int? } must finish

pub fn Helper.start(self, page: Page, is_guess: Bool) -> Run {
  // A guess has the lowest priority that Linux offers, and a request has the daemon's own.
  claim before exec.start(_, options) {
    if is_guess { options.priority == 19 } else { options.priority is none }
  }

  options = exec.Start {
    output: :pipe,
    error: :inherit,
    priority: if is_guess { lowest_priority } else { none },
    group: :tree(0s),  // Killing a script also kills the typesetter that it started.
    overrides: exec.any_environment(),  // Typesetters find their fonts through variables.
  }

  program = @program.setting()
  started = exec.start("{program} {exec.any_argument(page.chapter)} {page.number}", options)
  var process = children.Children<Page>.new(max_queued_bytes: 0)
  _ = process.add(page, started, @timeout, stop_options)
  pid = process.child(page).map(child => Exec.pid(child))
  Run { process, pid }
}

// Kills the helper at once, if it's still running, and lets other tasks run until it's gone. That
// can take seconds, since even a killed guess needs its turn on a processor.
pub fn Run.end(take self) {
  Run { process, .. } = take self
  var dying = process
  dying.stop_all()
}

// Returns the page only if the helper printed all of it and then succeeded.
pub fn Run.read_image(edit self) -> Image {
  var image = List<u8>()
  while not tasks.is_canceled() {
    @process.wait()
    while @process.next() is some(event) {
      match event {
        :output(_, bytes) => {
          if image.size + bytes.size > max_image_bytes { fail error_for(:too_large) }
          image.extend(bytes)
        }
        :exited(_, result) => {
          if result.status is not :exited(0) { fail error_for(result.status) }
          if not result.complete {
            fail RenderError { reason: "the helper's output was cut off" }
          }

          if image.is_empty() { fail RenderError { reason: "the helper printed nothing" } }
          return Frozen.of(image)
        }
        :error(_, _) | :writable(_) => {}  // Neither stream is a pipe.
      }
    }
  }

  fail error_for(:canceled)
}

fn error_for(status: exec.ExitStatus) -> RenderError {
  what: Text = match status {
    :exited(code) => "exited with {code}"
    :killed(signal) => "was killed by signal {signal}"
    :not_runnable => "isn't a program"
    :timed_out => "took too long"
    :needs_terminal => "needed the terminal"
    :too_large => "printed too much"
    :canceled => "was stopped"
    :failed(cause) => "couldn't be run: {cause}"
  }

  RenderError { reason: "the helper {what}" }
}
