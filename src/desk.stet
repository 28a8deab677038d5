// The state that the connections and the helpers share. Each method handles one event, and then
// decides afresh what the helpers should be doing.
must only panic explicitly

import tasks
import ./book { Page }
import ./helper { Image }
import ./pool { HelperCount, Job, Pool }

// Wakes the tasks that are waiting for an answer, for a job to launch or for one to be dropped.
pub const changed = tasks.Notify.new()

pub shared port Previews = Desk { ask, is_answered, collect, withdraw, launch, has_job, finish }

pub type Answer = image(Image) | failed(reason: Text)

data Request { ticket: Int, page: Page, answer: Answer? = none }

pub type Desk {
  pool: Pool,
  requests: List<Request> = [],  // The oldest is first.
  next_ticket: Int = 0,
}

pub fn Desk.new(helpers: HelperCount) -> Desk { Desk { pool: Pool.new(helpers) } }

fn plan(edit helpers: Pool, requests: [Request]) {
  helpers.assign(requests.filter(request => request.answer is none).map(request => request.page))
  changed.wake_all()
}

// Returns the ticket to collect the answer with.
fn Desk.ask(edit self, page: Page) -> Int {
  ticket = @next_ticket
  @next_ticket += 1
  @requests.push(Request { ticket, page })
  plan(edit @pool, @requests)
  ticket
}

fn Desk.is_answered(self, ticket: Int) -> Bool {
  @requests.any(request => request.ticket == ticket and request.answer is not none)
}

// Ends the request if it has been answered.
fn Desk.collect(edit self, ticket: Int) -> Answer? {
  at = try @requests.find_where(request => request.ticket == ticket and request.answer is not none)
  @requests.remove(at).answer
}

fn Desk.withdraw(edit self, ticket: Int) {
  at = @requests.find_where(request => request.ticket == ticket) else return
  @requests.remove(at)
  plan(edit @pool, @requests)
}

fn Desk.launch(edit self) -> Job? { @pool.launch() }

fn Desk.has_job(self, id: Int) -> Bool { @pool.has_job(id) }

// Takes a helper's result, which is ignored if its job has been dropped.
fn Desk.finish(edit self, id: Int, answer: Answer) {
  job = @pool.finish(id) else return
  for edit request in @requests {
    if request.page == job.page and request.answer is none { request.answer = answer }
  }

  plan(edit @pool, @requests)
}
