// Plays readers, an editor and helpers against the desk, in any order, and compares each page that
// it hands out with a model of the book's text, and each verdict with a model of the readers'
// records.
import ./reader { Guess }

type Person = ann | bo
type Chapter = optics | waves
type Number = Int where 1 <= it <= 6
type Pick = Int where 0 <= it <= 3  // Which of the open requests, or of the helpers at work.

type Step =
  | ask(Person, Chapter, Number)
  | turn_page(Person)
  | name(Person, Chapter, Number)
  | go_to_named(Person)
  | hang_up(Pick)
  | collect(Pick)
  | change(Chapter, Number)
  | correct(Person)
  | leave(Person)
  | tick
  | launch
  | crowd(Pick)
  | succeed(Pick)
  | crash(Pick)

type Judgment {
  is_used: Bool = false,
  taken_over: Int? = none,  // The helper that its reader took over, if they did.
  cached: Page? = none,     // An unused guess's page, for as long as it has stayed in the cache.
}

type World {
  desk: Desk,
  changes: List<Page> = [],
  places: Map<Person, Page> = Map(),
  named: Map<Person, Page> = Map(),
  waiting: List<(Int, Page)> = [],
  // Each helper's job, and the text that it read as it began. One that was killed may still finish.
  working: List<(Job, Text)> = [],
  pages_received: Int = 0,
  now: MonotonicTime = MonotonicTime.distant_past(),
  ticks_left: Map<Person, Int> = Map(),            // Until they're away.
  judgments: Map<Person, List<Judgment>> = Map(),  // Every one so far.
}

fn World.text_of(self, page: Page) -> Text {
  version = @changes.count(at => at.chapter == page.chapter and at.number <= page.number)
  "{page.chapter} {page.number} v{version}"
}

// Which pages are guessed is taken from the desk, since src/reader.tests has a model of that.
fn World.guesses_of(self, person: Person) -> List<Guess> {
  @desk.readers.all.filter(known => known.name == person.name).flat_map(known => known.guesses)
}

fn World.is_guessing(self, person: Person, page: Page) -> Bool {
  @guesses_of(person).any(guess => guess.page == page)
}

fn World.judge(edit self, person: Person, judgment: Judgment) {
  @judgments.get_or_insert(person, []).push(judgment)
}

fn World.pass_over(edit self, person: Person, page: Page) {
  @judge(person, Judgment { cached: if @desk.cache.has(page) { page } else { none } })
}

fn World.ask(edit self, person: Person, page: Page) {
  earlier = @guesses_of(person)
  is_kept = @desk.cache.has(page)
  taken_over = @working
    .map(((job, _)) => job)
    .first_where(job => job.page == page and job.is_guess and @desk.has_job(job.id))?.id

  is_named = @named.get(person) == page
  is_excused =
    is_named and earlier.any(guess => guess.page == page and (guess.is_pending or is_kept))
  if is_named { _ = @named.swap_remove(person) }

  @places[person] = page
  @ticks_left[person] = 2
  @waiting.push((@desk.ask(person.name, page, @now), page))
  for edit judgment in @judgments.get_or_insert(person, []) {
    if judgment.cached == page { judgment = Judgment { is_used: true } }
  }

  for guess in earlier {
    if guess.page == page {
      @judge(person, Judgment { is_used: guess.is_pending or is_kept, taken_over })
    } else if not is_excused and not @is_guessing(person, guess.page) {
      @pass_over(person, guess.page)
    }
  }
}

fn World.name(edit self, person: Person, page: Page) {
  was_guessed = @named.get(person) is some(earlier) and @is_guessing(person, earlier)
  @desk.name_next(person.name, page)
  if was_guessed and @named.get(person) is some(earlier) and not @is_guessing(person, earlier) {
    @pass_over(person, earlier)
  }

  if @places.has(person) { @named[person] = page }
}

fn World.change(edit self, edited: Page) {
  @changes.push(edited)
  @desk.announce_edit(edited)
}

fn World.crash(edit self, job: Job) {
  was_killed = not @desk.has_job(job.id)
  for _, edit record in @judgments {
    for edit judgment in record {
      if judgment.taken_over == job.id and not was_killed { judgment.is_used = false }
    }
  }

  @desk.finish(job.id, :failed(""))
}

fn World.play(edit self, step: Step) {
  match step {
    :ask(person, chapter, number) => @ask(person, Page { chapter: chapter.name, number })
    :turn_page(person) => if @places.get(person) is some(page) {
      @ask(person, Page { ..page, number: page.number + 1 })
    }
    :name(person, chapter, number) => @name(person, Page { chapter: chapter.name, number })
    :go_to_named(person) => if @named.get(person) is some(page) { @ask(person, page) }
    :hang_up(pick) => if pick < @waiting.size { @desk.withdraw(@waiting.remove(pick).0) }
    :collect(pick) => if @waiting.get(pick) is some((ticket, page)) {
      answer = @desk.answer_to(ticket) else return
      @desk.note_sent(ticket)
      if answer is :page(rendering, _) {
        expect rendering.image.utf8_lossy() == @text_of(page)
        @pages_received += 1
      }

      @waiting.remove(pick)
    }
    :change(chapter, number) => @change(Page { chapter: chapter.name, number })
    :correct(person) => if @places.get(person) is some(page) { @change(page) }
    :leave(person) => {
      @ticks_left[person] = 0
      @desk.leave(person.name)
    }
    :tick => {
      for _, edit ticks in @ticks_left { ticks -= 1 }
      @now += 1m
      @desk.note_time(@now)
    }
    :launch => while @desk.launch() is some(job) { @working.push((job, @text_of(job.page))) }
    :crowd(pick) => if @working.get(pick) is some((job, _)) { @desk.make_way_for(job.id) }
    :succeed(pick) => if pick < @working.size {
      (job, text) = @working.remove(pick)
      @desk.finish(job.id, :image(Frozen.of(copy text.bytes)))
    }
    :crash(pick) => if pick < @working.size { @crash(@working.remove(pick).0) }
  }

  for _, edit record in @judgments {
    for edit judgment in record {
      if judgment.cached is some(page) and not @desk.cache.has(page) { judgment.cached = none }
    }
  }
}

// Lets the helpers work until there's nothing left to do.
fn World.settle(edit self) {
  @play(:launch)
  for _ in 0..@working.size + @waiting.size + 10 {  // Each of the two readers has five guesses.
    @play(:succeed(0))
    @play(:launch)
  }

  expect @working.is_empty()
}

fn new_world(helpers: HelperCount, cache_bytes: Size) -> World {
  contents = outline.parse("optics 6 figures 2 5\nwaves 6 figures 3") catch e { panic("{e}") }
  World { desk: Desk.new(contents, helpers, cache_bytes, away_after: 2m) }
}

test "every request is answered, with the latest text, and no page is worked on twice at once" (
  steps: List<Step>,
  helpers: Pick,
  cache_bytes: u8,
) {
  var world = new_world(helpers + 1, cache_bytes)
  for step in steps {
    world.play(step)
    pages =
      world.desk.pool.jobs.map(job => job.page) + world.desk.cache.renderings.map(kept => kept.page)
    expect Set.of(pages).size == pages.size
  }

  world.settle()
  for _ in 0..world.waiting.size { world.play(:collect(0)) }
  expect world.waiting.is_empty()

  totals = world.desk.report()
  expect totals.sent.values().sum() == world.pages_received
  paid_off = (totals.sent.get(:ready_guess) else 0) + (totals.sent.get(:running_guess) else 0)
  expect paid_off + totals.guesses_open + totals.guesses_spoiled <= totals.guesses_started
}

test "an edit spoils a guess that's running, taken over or ready, and no other" {
  (steps, spoiled): (List<Step>, Int) = each(
    ([], 0),  // No helper has begun it.
    ([:launch], 1),
    ([:launch, :turn_page(:ann)], 1),
    ([:launch, :succeed(0)], 1),
    ([:launch, :crash(0)], 0),
    ([:launch, :succeed(0), :turn_page(:ann), :collect(0)], 0),
  )
  var world = new_world(1, 100)
  for step in [Step.ask(:ann, :optics, 1), :launch, :succeed(0), :collect(0)] { world.play(step) }
  for step in steps + [:change(:optics, 3), :change(:waves, 1)] { world.play(step) }
  expect world.desk.report().guesses_spoiled == 0
  for _ in 0..2 { world.play(:change(:optics, 1)) }
  expect world.desk.report().guesses_spoiled == spoiled
}

fn World.expect_same_verdicts(self) {
  for known in @desk.report().readers {
    record = @judgments.get(Person.from_name(known.name) else panic("a stranger")) else []
    expect known.verdicts.map(verdict => verdict is :used(_))
      == record.last_items(8).map(judgment => judgment.is_used)
  }
}

test "each reader's verdicts agree with the model's, however the helpers that they take over end" (
  steps: List<(Step, Bool)>,
  helpers: Pick,
  cache_bytes: u8,
) {
  var world = new_world(helpers + 1, cache_bytes)

  // Readers who begin together, and helpers that often launch at once, make takeovers common.
  for person in Person.all { world.play(:ask(person, :optics, 1)) }
  for (step, launches_first) in steps + steps + steps {
    if launches_first { world.play(:launch) }
    world.play(step)
    world.expect_same_verdicts()
  }
}

test "a guess doesn't stay counted against a reader who comes back while its page is cached" (
  steps: List<(Step, Bool)>,
  cache_bytes: u8,
) {
  var world = new_world(4, cache_bytes)

  // Helpers that often finish between steps leave many guesses in the cache.
  for (step, finishes_first) in steps + steps + steps {
    if finishes_first { world.settle() }
    world.play(step)
    world.expect_same_verdicts()
  }
}

test "helpers only work for a request, or for a reader who is present" (
  steps: List<Step>,
  helpers: Pick,
) {
  var world = new_world(helpers + 1, 100)
  for step in steps + steps {
    world.play(step)
    present = Person.all.filter(person => world.ticks_left.get(person) is some(n) and n > 0)
    wanted = world.waiting.map(((_, page)) => page)
      + present.flat_map(person => world.guesses_of(person)).map(guess => guess.page)
    expect world.desk.pool.jobs.all(job => wanted.has(job.page))
    for known in world.desk.report().readers {
      expect known.is_away == not present.any(person => person.name == known.name)
    }
  }
}

test "guesses stay out of a crowded job's way for just as long as a request waits on it" {
  var world = new_world(3, 100)
  for step in [Step.ask(:ann, :optics, 1), :launch, :crowd(0), :name(:ann, :waves, 1), :launch] {
    world.play(step)
  }

  expect world.desk.pool.jobs.map(job => job.is_guess) == [false]
  world.play(each(:succeed(0), :crash(0), :hang_up(0), :change(:optics, 1)))
  expect world.desk.pool.jobs.count(job => job.is_guess) == 2
  world.expect_same_verdicts()
}

test "an edit takes back an answer that hasn't been collected" {
  var world = new_world(1, 100)
  for step in [Step.ask(:ann, :optics, 3), :launch, :succeed(0), :change(:optics, 1), :collect(0)] {
    world.play(step)
  }

  expect world.pages_received == 0
  world.settle()
  world.play(:collect(0))
  expect world.pages_received == 1
}

test "the reader who has been silent longest is forgotten to make room" {
  var world = new_world(1, 100)
  for n in 0..=1000 {
    world.desk.withdraw(
      world.desk.ask("reader-{n}", Page { chapter: "waves", number: 6 }, world.now)
    )
  }

  known = world.desk.report().readers.map(reader => reader.name)
  expect known.size == 1000 and not known.has("reader-0")
}
