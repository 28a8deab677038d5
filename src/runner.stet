// Keeps a helper process running for each of the desk's jobs, and kills it if the job is dropped.
// It also tells the desk the time, since jobs are dropped when their readers have been silent.
import exec
import tasks
import ./desk { Outcome, Previews }
import ./helper { Helper, Run }
import ./pool { Job }
import ./watch

// The workers have no limit, so that a new job never waits for a killed helper to be gone.
pub fn run_jobs(typesetter: Helper) {
  tasks.workers(
    max_tasks: tasks.unlimited,
    () => desk.changed.wait_for_item(next_job),
    job => run_job(typesetter, job),
  )
}

// The timer below can be late, and even then no guess may begin for a reader whose time is up.
fn next_job() -> Job? {
  Previews.note_time(Clock.monotonic())
  Previews.launch()
}

// Drops a reader's guesses when their time is up, even if nothing else happens. Everyone is given
// the same time, so a request that comes during the sleep can't bring the next departure forward.
pub fn watch_departures() {
  while desk.changed.wait_for_item(() => Previews.next_departure()) is :ok(away_at)
      and tasks.sleep(away_at - Clock.monotonic()) is :woke {
    Previews.note_time(Clock.monotonic())
  }
}

fn run_job(typesetter: Helper, job: Job) {
  // A job's helper is started for that job's page, and as a guess only if the job is one.
  claim before Helper.start(_, page, is_guess) { page == job.page and is_guess == job.is_guess }
  claim never uses exec.start except [Helper.start]

  // Even after a panic there has to be an outcome, or the job would keep its helper for good.
  tasks.isolated(() => render(typesetter, job)) catch tasks.StopReport(_) {
    Previews.finish(job.id, :failed("the daemon couldn't finish the page"))
  }
}

fn render(typesetter: Helper, job: Job) {
  // The desk doesn't wait for a killed helper to be gone.
  claim before Run.end(_) { Previews.finish(id: job.id) called }

  var run = typesetter.start(job.page, job.is_guess)
  _watched = run.pid.map(pid => watch.begin(job, pid))
  Previews.finish(job.id, read_while_needed(edit run, job))
  run.end()
}

fn read_while_needed(edit run: Run, job: Job) -> Outcome {
  image = tasks.cancel_when(
    () => run.read_image(),
    () => {
      _ = desk.changed.wait_until(() => not Previews.has_job(job.id))
    },
  ) catch e {
    return :failed(e.reason)
  }

  :image(image)
}
