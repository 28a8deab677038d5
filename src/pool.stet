// Decides which pages the helpers work on. It starts no process: src/runner.stet makes the real
// ones match these jobs.
import ./book { Page }

pub type HelperCount = Int where it >= 1

// Ids count up, so they also say which of two jobs began first.
pub data Job { id: Int, page: Page, is_launched: Bool = false }

pub type Pool {
  pub readonly helpers: HelperCount,
  pub readonly jobs: List<Job> = [],  // The oldest is first.
  pub readonly next_id: Int = 0,
}
  claim @jobs.size <= @helpers

pub fn Pool.new(helpers: HelperCount) -> Pool { Pool { helpers } }

pub fn Pool.has_job(self, id: Int) -> Bool { @jobs.any(job => job.id == id) }

pub fn Pool.is_working_on(self, page: Page) -> Bool { @jobs.any(job => job.page == page) }

// Drops the jobs that nobody needs, and gives free helpers to the requested pages, in order.
pub fn Pool.assign(edit self, requested: [Page]) {
  @jobs.retain(job => requested.has(job.page))
  for page in requested {
    if @jobs.size == @helpers { break }
    if not @is_working_on(page) { @start(page) }
  }
}

fn Pool.start(edit self, page: Page) {
  require @jobs.size < @helpers

  @jobs.push(Job { id: @next_id, page })
  @next_id += 1
}

// Returns each job once, to the caller that's to start its process.
pub fn Pool.launch(edit self) -> Job? {
  at = try @jobs.find_where(job => not job.is_launched)
  @jobs[at].is_launched = true
  @jobs[at]
}

// Returns none if the job had already been dropped.
pub fn Pool.finish(edit self, id: Int) -> Job? {
  @jobs.remove(try @jobs.find_where(job => job.id == id))
}

pub fn Pool.drop_affected(edit self, edited: Page) {
  @jobs.retain(job => not job.page.is_affected_by(edited))
}
