// Keeps a helper process running for each of the desk's jobs, and kills it if the job is dropped.
import tasks
import ./desk { Outcome, Previews }
import ./helper { Helper, Image }
import ./pool { Job }

// The workers have no limit, so that a new job never waits for a killed helper to be gone.
pub fn run_jobs(typesetter: Helper) {
  tasks.workers(
    max_tasks: tasks.unlimited,
    () => desk.changed.wait_for_item(() => Previews.launch()),
    job => Previews.finish(job.id, run_job(typesetter, job)),
  )
}

// Even after a panic there has to be an outcome, or the job would keep its helper for good.
fn run_job(typesetter: Helper, job: Job) -> Outcome {
  image = tasks.isolated(() => render_while_needed(typesetter, job)) catch e {
    return match e {
      helper.RenderError(error) => :failed(error.reason)
      tasks.StopReport(_) => :failed("the daemon couldn't finish the page")
    }
  }

  :image(image)
}

fn render_while_needed(typesetter: Helper, job: Job) -> Image {
  tasks.cancel_when(
    () => typesetter.render(job.page, job.is_guess),
    () => {
      _ = desk.changed.wait_until(() => not Previews.has_job(job.id))
    },
  )
}
