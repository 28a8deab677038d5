// Watches the helpers while a request could be held up by a guess: its own, or those of others.
import tasks
import ./contention { Progress, Usage }
import ./desk { Previews }
import ./pool { Job }
import ./procfs { Sample }

// The usual pause between surveys, which is short since a thread's counts end with it.
pub const min_pause = 50ms

// With hundreds of helpers, a survey is slow. Pausing for five times as long as it took keeps the
// surveys to a sixth of a processor.
const pause_ratio = 5

pub shared port Processes = ProcessList { add, remove, all }

pub data Process { job: Job, pid: Int }

pub type ProcessList { running: List<Process> = [] }

pub fn ProcessList.new() -> ProcessList { ProcessList {} }

fn ProcessList.add(edit self, process: Process) { @running.push(process) }

fn ProcessList.remove(edit self, id: Int) { @running.retain(process => process.job.id != id) }

fn ProcessList.all(self) -> List<Process> { @running }

// A job's helper is watched for as long as this is kept.
pub unique type Watched { id: Int } cleanup Processes.remove(id)

pub fn begin(job: Job, pid: Int) -> Watched {
  Processes.add(Process { job, pid })
  Watched { id: job.id }
}

pub fn watch_helpers() {
  while tasks.may_wait() and desk.changed.wait_until(() => Previews.has_request_and_guess()) {
    var earlier = survey_helpers(), progress = Map<Int, Progress>()
    while tasks.sleep(earlier.pause()) is :woke and Previews.has_request_and_guess() {
      latest = survey_helpers()
      protect_requests(latest.usages_since(earlier), edit progress)
      earlier = latest
    }
  }
}

// A sample of each helper that's running.
data Survey { began: MonotonicTime, samples: Map<Job, Sample> = Map() }

fn survey_helpers() -> Survey {
  var survey = Survey { began: Clock.monotonic() }
  for process in Processes.all() {
    survey.samples[process.job] = procfs.sample(process.pid)
    if not tasks.yield_now() { break }
  }

  survey
}

// However long a survey took, the next comes within the time that starving is judged over.
fn Survey.pause(self) -> Duration {
  ((Clock.monotonic() - @began) * pause_ratio).clamp(min_pause, contention.starving_window)
}

fn Survey.usages_since(self, earlier: Survey) -> List<(Job, Usage)> {
  @samples.map((job, sample) => {
    before = earlier.samples.get(job) else Sample { at: earlier.began }  // It hadn't begun then.
    (job, Usage.between(before, sample))
  })
}

// `progress` is by job id, for the jobs that a request is waiting on.
fn protect_requests(usages: [(Job, Usage)], edit progress: Map<Int, Progress>) {
  progress.retain((id, _) => Previews.is_requested(id))
  var rivals_ran = 0s
  for (job, usage) in usages {
    if not Previews.is_requested(job.id) { rivals_ran += usage.ran }
  }

  for (job, usage) in usages {
    if not Previews.is_requested(job.id) { continue }
    match progress.get_or_insert(job.id, Progress.new()).add(usage, rivals_ran) {
      :crowded => Previews.make_way_for(job.id)
      // Only root could raise a guess's priority, so the desk starts the page again as a request.
      :starved => if job.is_guess { Previews.finish(job.id, :failed("the helper was starved")) }
      :fine => {}
    }
  }
}
