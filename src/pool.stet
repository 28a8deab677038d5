// Decides which pages the helpers work on. It starts no process: src/runner.stet makes the real
// ones match these jobs.
must only panic explicitly

import ./book { Page }

pub type HelperCount = Int where it >= 1

// Ids count up, so they also say which of two jobs began first. A job that was launched as a guess
// stays one, at low priority, even if a reader then asks for its page.
pub data Job {
  id: Int,
  page: Page,
  is_guess: Bool,
  is_launched: Bool = false,
  is_crowded: Bool = false,  // Guesses have been seen to keep it from the processors.
}

// A guess that hasn't been launched has no work to keep, so a request for its page replaces it.
fn Job.is_worth_keeping(self, requested: [Page], guessed: [Page]) -> Bool {
  if requested.has(@page) {
    @is_launched or not @is_guess
  } else {
    @is_guess and guessed.has(@page)
  }
}

pub type Pool {
  pub readonly size: HelperCount,
  pub readonly jobs: List<Job> = [],  // The oldest is first.
  pub readonly next_id: Int = 0,
  pub readonly guesses_started: Int = 0,
}
  claim @jobs.size <= @size
  claim every job in @jobs { job.is_launched or not job.is_crowded }

  // An id stands for one job.
  claim every job in @jobs { job.id < @next_id }
  claim every j in 0..@jobs.size {
    every i in 0..j { @jobs[i].id < @jobs[j].id }
  }

  // No page is worked on twice at once.
  claim every j in 0..@jobs.size {
    every i in 0..j { @jobs[i].page != @jobs[j].page }
  }

pub fn Pool.new(size: HelperCount) -> Pool { Pool { size } }

// Whether each job either was in the earlier pool, or has a new id and is yet to be launched.
pub spec fn Pool.continues(self, earlier: Pool) -> Bool {
  @size == earlier.size and @next_id >= earlier.next_id and every job in @jobs {
    (job.id >= earlier.next_id and not job.is_launched) or earlier.jobs.has(job)
  }
}

pub fn Pool.has_job(self, id: Int) -> Bool { @jobs.any(job => job.id == id) }

pub fn Pool.is_working_on(self, page: Page) -> Bool { @jobs.any(job => job.page == page) }

// The id of the job that a request for this page would take over.
pub fn Pool.running_guess(self, page: Page) -> Int? {
  claim if result is some(id) { @has_job(id) }
  claim every job in @jobs {
    (result == job.id) == (job.page == page and job.is_guess and job.is_launched)
  }

  @jobs.first_where(job => job.page == page and job.is_guess and job.is_launched)?.id
}

// Gives the helpers to the requested pages, in order, and any that are left to the guessed ones.
pub fn Pool.assign(edit self, requested: [Page], guessed: [Page]) {
  claim @continues(old self)

  // A requested page only goes without a helper if they're all working on requested pages.
  claim every page in requested {
    @jobs.any(job => job.page == page)
      or (@jobs.size == @size and @jobs.all(job => requested.has(job.page)))
  }

  claim every job in @jobs {
    requested.has(job.page) or (job.is_guess and guessed.has(job.page))
  }

  claim every job in @jobs {
    job.is_launched or job.is_guess == not requested.has(job.page)
  }

  // No work is begun ahead of an earlier request.
  claim every at, page in requested {
    @jobs.any(job => job.page == page)
      or every job in @jobs { job.id < old @next_id or requested[..at].has(job.page) }
  }

  // Work on a requested page is never lost.
  claim every job in old @jobs {
    if requested.has(job.page) and (job.is_launched or not job.is_guess) { @jobs.has(job) }
  }

  // No helper is left idle while there's a page to guess.
  claim @jobs.size == @size or every page in guessed { @jobs.any(job => job.page == page) }

  @jobs.retain(job => job.is_worth_keeping(requested, guessed))
  for page in requested {
    if @is_working_on(page) { continue }
    if @jobs.size == @size {
      // The newest guess has the least work to lose.
      newest_guess = @jobs.find_last_where(job => not requested.has(job.page)) else return
      @jobs.remove(newest_guess)
    }

    @start(page, is_guess: false)
  }

  for page in guessed {
    if @jobs.size == @size { return }
    if not @is_working_on(page) { @start(page, is_guess: true) }
  }
}

fn Pool.start(edit self, page: Page, is_guess: Bool) {
  require @jobs.size < @size
  proved require not @is_working_on(page)

  @jobs.push(Job { id: @next_id, page, is_guess })
  @next_id += 1
}

// Returns each job once, to the caller that's to start its process.
pub fn Pool.launch(edit self) -> Job? {
  claim (result is none) == (old @jobs).all(job => job.is_launched)

  at = try @jobs.find_where(job => not job.is_launched)
  @jobs[at].is_launched = true
  if @jobs[at].is_guess { @guesses_started += 1 }
  @jobs[at]
}

pub fn Pool.note_crowded(edit self, id: Int) {
  for edit job in @jobs {
    if job.id == id and job.is_launched { job.is_crowded = true }
  }
}

// Returns none if the job had already been dropped.
pub fn Pool.finish(edit self, id: Int) -> Job? {
  @jobs.remove(try @jobs.find_where(job => job.id == id))
}

pub fn Pool.drop_affected(edit self, edited: Page) {
  @jobs.retain(job => not job.page.is_affected_by(edited))
}
