// The state that the connections and the helpers share. Each method handles one event, and then
// decides afresh what the helpers should be doing.
//
// A panic in one of these methods would end the daemon, so their guards have to be proved, here and
// in the modules that they call.
must only panic explicitly

import tasks
import ./book { Name, Page, affects }
import ./cache { Cache, Rendering }
import ./helper { Image }
import ./outline { Outline }
import ./pool { HelperCount, Job, Pool }
import ./reader { is_against_cached }
import ./readers { Readers }
import ./report { Report, Source }

// Wakes the tasks that are waiting for a job to launch or to be dropped.
pub const changed = tasks.Notify.new()

const answer_added = tasks.Notify.new()

// Each request is woken by itself, so that an event doesn't wake everyone in a long queue.
pub fn answered(ticket: Int) -> tasks.Notify { answer_added.derive(ticket) }

pub shared port Previews = Desk {
  set_outline,
  has_chapter,
  is_cached,
  ask,
  answer_to,
  note_sent,
  withdraw,
  announce_edit,
  name_next,
  leave,
  note_time,
  next_departure,
  launch,
  has_job,
  is_requested,
  has_request_and_guess,
  make_way_for,
  finish,
  report,
}

// How a helper's work on a page ended.
pub type Outcome = image(Image) | failed(reason: Text)

pub type Answer = page(Rendering, Source) | failed(reason: Text)

data Request { ticket: Int, page: Page, answer: Answer? = none }

// One that has its answer stays open until its reply begins, but it needs no helper.
fn Request.is_waiting(self) -> Bool { @answer is none }

fn Request.waits_for(self, page: Page) -> Bool { @page == page and @is_waiting() }

fn is_anyone_waiting(page: Page, requests: [Request]) -> Bool {
  claim result == is_awaited(page, requests)

  requests.any(request => request.waits_for(page))
}

// Jobs with an id below `next_job` began before this edit was announced.
data Edit { page: Page, next_job: Int }

pub type Desk {
  contents: Outline,
  pool: Pool,
  cache: Cache,
  away_after: Duration,
  readers: Readers = Readers.new(),
  requests: List<Request> = [],  // The oldest is first.
  next_ticket: Int = 0,
  sent: Map<Source, Int> = Map(),
  guesses_spoiled: Int = 0,
  edits: ProofOnly<List<Edit>> = proof_only([]),  // Every edit that was ever announced.
}
  // Nothing that could reach a reader is out of date.
  claim every past in @edits { past.next_job <= @pool.next_id }
  claim every job in @pool.jobs { is_fresh(job.page, job.id, @edits) }
  claim every kept in @cache.renderings { is_fresh(kept.page, kept.job, @edits) }
  claim every request in @requests { has_no_wrong_answer(request, @edits) }

  claim serves_requests_first(@pool, @requests)
  claim only_guesses_with_merit(@pool, @requests, @readers)
  claim guesses_give_way(@pool, @requests)
  claim spare_helpers_guess(@pool, @requests, @readers)
  claim will_launch_at_right_priority(@pool, @requests)

  // Once everyone has gone home, nothing keeps a helper busy but a request.
  claim if @readers.all.all(known => known.is_away) {
    every job in @pool.jobs { is_awaited(job.page, @requests) }
  }

  // A ticket stands for one request.
  claim every request in @requests { request.ticket < @next_ticket }
  claim every j in 0..@requests.size {
    every i in 0..j { @requests[i].ticket < @requests[j].ticket }
  }

  // Nobody is overtaken in the queue for a helper.
  claim every method { takes_turns(@pool, @requests, old @pool.next_id) }

  // No request, work or verdict is lost. Each method that's let off claims just what it changes.
  claim every method except [ask, announce_edit, name_next, leave, note_time, finish] {
    @readers == old @readers
  }
  claim every method except [ask, note_sent, withdraw, announce_edit, finish] {
    @requests == old @requests
  }
  claim every method except [announce_edit, make_way_for, finish] {
    every job in old @pool.jobs { is_work_kept(job, @pool, @requests) }
  }

// A request only waits in the queue if every helper is working for other requests.
spec fn serves_requests_first(helpers: Pool, requests: [Request]) -> Bool {
  every request in requests {
    request.answer is not none
      or helpers.jobs.any(job => job.page == request.page)
      or (helpers.jobs.size == helpers.size
        and helpers.jobs.all(job => is_awaited(job.page, requests)))
  }
}

// Work that nobody is waiting for has low priority, and is for a reader who isn't away, and whose
// recent guesses didn't mostly go unused.
spec fn only_guesses_with_merit(helpers: Pool, requests: [Request], everyone: Readers) -> Bool {
  every job in helpers.jobs {
    is_awaited(job.page, requests) or (job.is_guess and everyone.merit_guess(job.page))
  }
}

spec fn has_crowded_request(helpers: Pool, requests: [Request]) -> Bool {
  any job in helpers.jobs { job.is_crowded and is_awaited(job.page, requests) }
}

// While a request waits on a job that guesses have crowded, helpers only work for requests.
spec fn guesses_give_way(helpers: Pool, requests: [Request]) -> Bool {
  not has_crowded_request(helpers, requests)
    or every job in helpers.jobs { is_awaited(job.page, requests) }
}

// Otherwise, a helper is only idle if every page that merits a guess is being worked on.
spec fn spare_helpers_guess(helpers: Pool, requests: [Request], everyone: Readers) -> Bool {
  has_crowded_request(helpers, requests) or helpers.jobs.size == helpers.size or every page: Page {
    not everyone.merit_guess(page) or helpers.jobs.any(job => job.page == page)
  }
}

// Until it's launched, a job is marked as a guess exactly when nobody is waiting for its page.
spec fn will_launch_at_right_priority(helpers: Pool, requests: [Request]) -> Bool {
  every job in helpers.jobs {
    job.is_launched or job.is_guess == not is_awaited(job.page, requests)
  }
}

// Whether a job is still there, if it has begun and somebody is waiting for its page.
spec fn is_work_kept(job: Job, helpers: Pool, requests: [Request]) -> Bool {
  if job.is_launched and is_awaited(job.page, requests) { helpers.jobs.has(job) } else { true }
}

// If a request is left without a helper, every job from `first_new` on is for an older request.
spec fn takes_turns(helpers: Pool, requests: [Request], first_new: Int) -> Bool {
  every at, request in requests {
    request.answer is not none
      or helpers.jobs.any(job => job.page == request.page)
      or every job in helpers.jobs { job.id < first_new or is_awaited(job.page, requests[..at]) }
  }
}

spec fn is_awaited(page: Page, requests: [Request]) -> Bool {
  any request in requests { request.page == page and request.answer is none }
}

// Whether a job began after every edit to its page, and to the earlier pages of that chapter.
spec fn is_fresh(page: Page, job: Int, edits: [Edit]) -> Bool {
  every past in edits {
    if affects(past.page, page) { past.next_job <= job }
  }
}

spec fn has_no_wrong_answer(request: Request, edits: [Edit]) -> Bool {
  if request.answer is some(:page(rendering, _)) {
    rendering.page == request.page and is_fresh(rendering.page, rendering.job, edits)
  } else {
    true
  }
}

pub fn Desk.new(
  contents: Outline,
  helpers: HelperCount,
  cache_bytes: Size,
  away_after: Duration,
) -> Desk {
  Desk { contents, pool: Pool.new(helpers), cache: Cache.new(cache_bytes), away_after }
}

fn Desk.set_outline(edit self, take contents: Outline) { @contents = contents }

fn Desk.has_chapter(self, name: Str) -> Bool { @contents.has_chapter(name) }

fn Desk.is_cached(self, page: Page) -> Bool { @cache.has(page) }

fn plan(edit helpers: Pool, requests: [Request], everyone: Readers) {
  claim helpers.continues(old helpers)
  claim serves_requests_first(helpers, requests)
  claim only_guesses_with_merit(helpers, requests, everyone)
  claim guesses_give_way(helpers, requests)
  claim spare_helpers_guess(helpers, requests, everyone)
  claim will_launch_at_right_priority(helpers, requests)
  claim every job in old helpers.jobs { is_work_kept(job, helpers, requests) }
  claim takes_turns(helpers, requests, old helpers.next_id)

  requested = requests.filter_map(request => if request.is_waiting() { request.page } else { none })
  is_crowded = helpers.jobs.any(job => job.is_crowded and is_anyone_waiting(job.page, requests))
  helpers.assign(requested, if is_crowded { [] } else { everyone.pending_guesses() })
  changed.wake_all()
}

// Returns the ticket to collect the answer with.
fn Desk.ask(edit self, name: Name, page: Page, now: MonotonicTime) -> Int {
  // The ticket is new, and can only be for this page.
  claim result == old @next_ticket and @next_ticket > result
  claim every request in @requests { request.ticket != result or request.page == page }

  // The request joins the end of the queue, and is answered at once if its page is kept.
  claim @requests.last() is some(added)
    and @requests == old @requests + [added]
    and added.ticket == result
    and (added.answer is some(:page(_, _))) == (old @cache).has(page)
    and added.answer is not some(:failed(_))

  claim @readers.is_latest_present_until(now + @away_after)
  claim @readers.has_guessed_for(name, page, @contents, @cache)
  claim @readers.has_judged_for(
    old @readers,
    name,
    @contents,
    @cache,
    (old @pool).running_guess(page),
  )

  // No guess stays counted against a reader who gets the preview that was cached at its verdict.
  claim @readers.all.first() is some(asker)
    and every verdict in asker.verdicts { not is_against_cached(verdict, page, @cache) }

  // A request takes over the guess that it's left waiting for, and no other job.
  claim if not (old @cache).has(page) {
    every job in @pool.jobs {
      ((old @pool).running_guess(page) == job.id) == (job.page == page and job.is_guess)
    }
  }

  ticket = @next_ticket
  @next_ticket += 1
  answer = @cache.use(page)
    .map(kept => Answer.page(kept, if kept.is_unused_guess { :ready_guess } else { :reused }))
  @requests.push(Request { ticket, page, answer })
  @readers.note_request(name, page, @contents, @cache, @pool.running_guess(page), now + @away_after)
  plan(edit @pool, @requests, @readers)
  ticket
}

// The request stays open, so an edit can still take its answer back.
fn Desk.answer_to(self, ticket: Int) -> Answer? {
  claim if result is some(:page(rendering, _)) {
    is_fresh(rendering.page, rendering.job, @edits)
      and any request in @requests { request.ticket == ticket and request.page == rendering.page }
  }

  claim every request in @requests { request.ticket != ticket or result == request.answer }

  @requests[try @find_answered(ticket)].answer
}

// Ends a request whose reply has begun.
fn Desk.note_sent(edit self, ticket: Int) {
  claim @requests
    == (old @requests).filter(request => request.ticket != ticket or request.answer is none)

  at = @find_answered(ticket) else return
  if @requests.remove(at).answer is some(:page(_, source)) { @sent.increment(source) }
}

fn Desk.find_answered(self, ticket: Int) -> Int? {
  @requests.find_where(request => request.ticket == ticket and request.answer is not none)
}

fn Desk.withdraw(edit self, ticket: Int) {
  claim @requests == (old @requests).filter(request => request.ticket != ticket)

  at = @requests.find_where(request => request.ticket == ticket) else return
  @requests.remove(at)
  plan(edit @pool, @requests, @readers)
}

// Requests for the affected pages keep their places in the queue, and get new renderings.
fn Desk.announce_edit(edit self, edited: Page) {
  claim @edits == old @edits + [Edit { page: edited, next_job: old @pool.next_id }]

  // It takes back no other answer, and stops no other work for a request.
  claim @requests == (old @requests).map(request => if affects(edited, request.page) {
    Request { ..request, answer: none }
  } else {
    request
  })

  claim every job in old @pool.jobs {
    affects(edited, job.page) or is_work_kept(job, @pool, @requests)
  }

  claim @readers.has_noted_edit(old @readers, edited, is_awaited(edited, @requests))

  // It changes nobody's verdicts, and brings nobody back.
  claim every at, known in old @readers.all {
    @readers.all[at].verdicts == known.verdicts and @readers.all[at].is_away == known.is_away
  }

  @edits = proof_only(@edits + [Edit { page: edited, next_job: @pool.next_id }])
  spoiled = count_open_guesses(@pool, @cache, page => page.is_affected_by(edited))
  @guesses_spoiled = @guesses_spoiled.checked_add(spoiled) else panic("2^63 guesses were started")
  @pool.drop_affected(edited)
  @cache.drop_affected(edited)
  for edit request in @requests {
    if request.page.is_affected_by(edited) { request.answer = none }
  }

  // This comes after the answers are taken back, since a request that has lost its own waits again.
  @readers.note_edit(edited, is_anyone_waiting(edited, @requests))
  plan(edit @pool, @requests, @readers)
}

fn Desk.name_next(edit self, name: Name, page: Page) {
  claim @readers.has_noted_next(old @readers, name, page, @cache)

  // It changes nobody's pattern and nobody else's verdicts, and brings nobody back.
  claim every at, known in old @readers.all {
    @readers.all[at].pattern == known.pattern
      and @readers.all[at].is_away == known.is_away
      and (known.name == name or @readers.all[at].verdicts == known.verdicts)
  }

  @readers.note_next(name, page, @cache)
  plan(edit @pool, @requests, @readers)
}

fn Desk.leave(edit self, name: Name) {
  claim @readers.has_noted_leave(old @readers, name)

  @readers.note_leave(name)
  plan(edit @pool, @requests, @readers)
}

// Those who have been silent for too long are now away.
fn Desk.note_time(edit self, now: MonotonicTime) {
  claim @readers.has_noted_time(old @readers, now)

  // The runner calls this whenever it's woken, so it mustn't wake the runner for nothing.
  if not @readers.all.any(known => known.is_overdue(now)) { return }
  @readers.note_time(now)
  plan(edit @pool, @requests, @readers)
}

// When the next reader will be away, unless they ask for a page first.
fn Desk.next_departure(self) -> MonotonicTime? {
  @readers.all.filter_map(known => if known.is_away { none } else { known.away_at }).min()
}

fn Desk.launch(edit self) -> Job? {
  // Work that's begun for a request is never a guess, and all other work is.
  claim if result is some(job) {
    @pool.jobs.has(job) and job.is_guess == not is_awaited(job.page, @requests)
  }

  // Each job is handed out, and only once.
  claim (result is none) == (old @pool.jobs).all(job => job.is_launched)
  claim if result is some(job) {
    job.is_launched and (old @pool.jobs).has(Job { ..job, is_launched: false })
  }

  @pool.launch()
}

fn Desk.has_job(self, id: Int) -> Bool { @pool.has_job(id) }

fn Desk.is_requested(self, id: Int) -> Bool {
  job = @pool.jobs.first_where(job => job.id == id) else return false
  is_anyone_waiting(job.page, @requests)
}

fn Desk.has_request_and_guess(self) -> Bool {
  @pool.jobs.any(job => job.is_guess) and @requests.any(request => request.is_waiting())
}

// Drops the guesses that nobody is waiting for, until nobody waits for this job. They stay pending.
fn Desk.make_way_for(edit self, id: Int) {
  // Each job that a request waits on is kept, and only this one gains the mark.
  claim every job in old @pool.jobs {
    is_work_kept(Job { ..job, is_crowded: job.is_crowded or job.id == id }, @pool, @requests)
  }

  @pool.note_crowded(id)
  plan(edit @pool, @requests, @readers)
}

// Takes a helper's result, which is ignored if its job has been dropped.
fn Desk.finish(edit self, id: Int, outcome: Outcome) {
  // Everyone who was waiting for the job's page is answered, unless it was a guess that failed.
  claim @requests.size == old @requests.size
  claim every at, request in old @requests {
    if (old @pool.jobs).first_where(job => job.id == id) is some(job)
        and settles(job, outcome, request) {
      is_answered_with(@requests[at], request, outcome)
    } else {
      @requests[at] == request
    }
  }

  // Its helper is free again, and no other work for a request is lost.
  claim every job in old @pool.jobs {
    if job.id == id {
      @pool.jobs.all(other => other.id != id)
    } else {
      is_work_kept(job, @pool, @requests)
    }
  }

  claim match (old @pool.jobs).first_where(job => job.id == id) {
    some(job) => @readers.has_noted_attempt(old @readers, job, outcome is :failed(_))
    none => @readers == old @readers
  }

  // Nobody is still credited with a guess that they took over, once it has failed.
  claim if outcome is :failed(_) and (old @pool.jobs).any(job => job.id == id) {
    every known in @readers.all { not known.verdicts.has(:used(id)) }
  }

  job = @pool.finish(id) else return
  @readers.note_attempt(job, has_failed: outcome is :failed(_))
  match outcome {
    :image(image) => {
      rendering = Rendering { page: job.page, job: id, image }
      source: Source = if job.is_guess { :running_guess } else { :on_demand }
      was_awaited = answer_all(edit @requests, job.page, :page(rendering, source))
      @cache.put(Rendering { ..rendering, is_unused_guess: not was_awaited })
    }
    // A guess may have failed for its low priority, so a request for its page gets a new job.
    :failed(reason) => if not job.is_guess {
      _ = answer_all(edit @requests, job.page, :failed(reason))
    }
  }

  plan(edit @pool, @requests, @readers)
}

spec fn settles(job: Job, outcome: Outcome, request: Request) -> Bool {
  request.page == job.page and request.answer is none and (outcome is :image(_) or not job.is_guess)
}

spec fn is_answered_with(request: Request, earlier: Request, outcome: Outcome) -> Bool {
  request.ticket == earlier.ticket and request.page == earlier.page and match outcome {
    :image(image) => request.answer is some(:page(rendering, _)) and rendering.image == image
    :failed(reason) => request.answer == :failed(reason)
  }
}

// Returns whether any request was waiting for the page.
fn answer_all(edit requests: [Request], page: Page, answer: Answer) -> Bool {
  var is_answered = false
  for edit request in requests {
    if not request.waits_for(page) { continue }
    request.answer = if is_answered and answer is :page(rendering, _) {
      :page(rendering, :reused)
    } else {
      answer
    }

    answered(request.ticket).wake_all()
    is_answered = true
  }

  is_answered
}

fn count_open_guesses(helpers: Pool, kept: Cache, is_counted: fn(Page) -> Bool) -> Int {
  running = helpers.jobs.count(job => job.is_guess and job.is_launched and is_counted(job.page))
  ready = kept.renderings.count(made => made.is_unused_guess and is_counted(made.page))
  running + ready
}

fn Desk.report(self) -> Report {
  Report {
    sent: @sent,
    guesses_started: @pool.guesses_started,
    guesses_open: count_open_guesses(@pool, @cache, _ => true),
    guesses_spoiled: @guesses_spoiled,
    readers: @readers.all,
  }
}
