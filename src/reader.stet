// What one reader has been doing, and so which pages they'll probably want next.
must only panic explicitly

import ./book { Name, Page, affects }
import ./cache { Cache, Stamp }
import ./outline { Outline }
import ./pool { Job }

const max_lookahead = 3
pub const max_guesses = max_lookahead + 2  // There may be a second look and a named page too.
const verdicts_kept = 8

pub table Pattern  | label: Str {
  forward          | "forward"
  backward         | "backward"
  figures_forward  | "forward by figures"
  figures_backward | "backward by figures"
}

fn Pattern.step(self, contents: Outline, from: Page) -> Page? {
  claim if result is some(page) { @leads(contents, from, page) }

  match self {
    :forward => contents.next_page(from)
    :backward => contents.previous_page(from)
    :figures_forward => contents.next_figure(from)
    :figures_backward => contents.previous_figure(from)
  }
}

// Whether `to` is further on than `from`, in the pattern's direction.
spec fn Pattern.leads(self, contents: Outline, from: Page, to: Page) -> Bool {
  if self is :forward | :figures_forward {
    contents.precedes(from, to)
  } else {
    contents.precedes(to, from)
  }
}

// A likely page that wasn't in the cache, or that an edit affected. It's pending until a helper has
// finished or failed at it.
pub data Guess { page: Page, is_pending: Bool }

// `taken_over` is the id of the job that was guessing the page when it was asked for, if one was.
// `cached` is what the cache held of the page when its guess was judged unused.
pub type Verdict = used(taken_over: Int?) | unused(cached: Stamp?)

pub type Reader {
  pub readonly name: Name,
  pub readonly pattern: Pattern = :forward,
  pub readonly page: Page,
  streak: Size = 0,                  // How many turns in a row have fit the pattern.
  ahead: List<Page> = [],            // Where the pattern led from their latest request.
  pub readonly named: Page? = none,  // Where their viewer says that they're going.
  likely: List<Page> = [],
  pub readonly guesses: List<Guess> = [],  // The nearest is first.
  pub readonly verdicts: List<Verdict> = [],  // On the latest guesses, with the oldest first.
  corrected: Page? = none,  // Their page, if it's been corrected since they asked.
  pub readonly takes_second_looks: Bool = true,
  pub readonly is_away: Bool = false,
  pub readonly away_at: MonotonicTime = MonotonicTime.distant_future(),  // Unless they ask again.
}
  claim @verdicts.size <= 8
  claim @ahead.size <= 3 and @ahead.all_distinct(page => page)
  claim @likely == in_order(if @takes_second_looks { @corrected } else { none }, @named, @ahead)
  claim @guesses.size <= @likely.size

  // A page is never more than one of their guesses.
  claim @guesses.all_distinct(guess => guess.page)

  // An edit or a `next` rebuilds the guesses from the likely pages, and this is why it loses none.
  claim every guess in @guesses { @likely.has(guess.page) }

  // Only a request, a `next`, an edit or the end of a job can change the verdicts or the guessed
  // pages.
  claim every pub method except [note_request, note_next, note_edit, note_attempt] {
    @has_same_record(old self)
  }

  claim every pub method except [note_request, note_next] { @named == old @named }

// A page that's likely for several reasons takes the nearest of its places.
spec fn in_order(second_look: Page?, named: Page?, ahead: [Page]) -> [Page] {
  opaque

  claim every page: Page {
    result.has(page) == (page == second_look or page == named or ahead.has(page))
  }

  claim if ahead.all_distinct(page => page) { result.all_distinct(page => page) }
  claim result.size <= ahead.size + 2

  (if second_look is some(page) { [page] } else { [] })
    + (if named is some(page) and named != second_look { [page] } else { [] })
    + ahead.filter(page => page != second_look and page != named)
}

fn likely_pages(second_look: Page?, named: Page?, ahead: [Page]) -> List<Page> {
  claim result == in_order(second_look, named, ahead)

  var pages = ahead.filter(page => page != second_look and page != named)
  if named is some(page) and page != second_look { pages.insert(0, page) }
  if second_look is some(page) { pages.insert(0, page) }
  pages
}

spec fn Reader.has_same_record(self, earlier: Reader) -> Bool {
  @name == earlier.name
    and @verdicts == earlier.verdicts
    and @guesses.map(guess => guess.page) == earlier.guesses.map(guess => guess.page)
}

pub fn Reader.new(name: Name, page: Page) -> Reader { Reader { name, page } }

fn Reader.turn_to(edit self, page: Page, contents: Outline) {
  claim @page == page

  if page == @page { return }  // A refresh says nothing about where they're going.

  // If the next page also has the next figure, the turn fits two patterns, and the old one wins.
  if @pattern.step(contents, @page) == page {
    @streak += 1
  } else if Pattern.all.first_where(other => other.step(contents, @page) == page) is some(fitting) {
    @pattern = fitting
    @streak = 1
  } else {
    @pattern = pattern_after_jump(@pattern, contents.has_figure(page))
    @streak = 0
  }

  @page = page
}

table pattern_after_jump(before: Pattern, lands_on_figure: Bool) -> Pattern {
  :figures_forward  | true => :figures_forward
  :figures_backward | true => :figures_backward
  _                 | _    => :forward
}

// The nearest page is first. It looks further ahead the longer a pattern has held.
fn Reader.pages_ahead(self, contents: Outline) -> List<Page> {
  claim result.first() == @pattern.step(contents, @page) and result.size <= 3
  claim result.all_distinct(page => page)

  var pages = List<Page>(), last = @page
  for step in 0..@streak.clamp(1, max_lookahead) {
    invariant pages.size == step and pages.all_distinct(page => page)
    invariant every page in pages { page == last or @pattern.leads(contents, page, last) }
    invariant if step == 0 {
      last == @page
    } else {
      pages.first() == @pattern.step(contents, @page)
    }

    last = @pattern.step(contents, last) else break
    pages.push(last)
  }

  pages
}

// Takes a request for a page. It settles the guesses that came before it, and makes new ones.
// `taken_over` is the id of any job that's guessing the page.
pub fn Reader.note_request(
  edit self,
  page: Page,
  contents: Outline,
  kept: Cache,
  taken_over: Int?,
  away_at: MonotonicTime,
) {
  claim @name == old @name and @page == page
  claim not @is_away and @away_at == away_at
  claim @has_guessed(contents, kept)
  claim @has_judged(old self, contents, kept, taken_over)
  claim @has_noted_look(old self)
  claim @has_kept_named(old self)

  @is_away = false
  @away_at = away_at
  @turn_to(page, contents)

  ahead = @pages_ahead(contents)
  named = if @named == page { none } else { @named }
  likely = likely_pages(second_look: none, named, ahead)
  @judge_request(likely, kept, taken_over)

  // The type's claims tie these together, so they have to change in one method.
  @ahead = ahead
  @named = named
  @likely = likely
  @guesses = guesses_after_request(@guesses, likely, kept)
  if @corrected.take() is some(corrected) { @takes_second_looks = corrected == page }
}

// A likely page that's cached needs no guess, but one that it has stays open until it's judged.
fn guesses_after_request(earlier: [Guess], likely: [Page], kept: Cache) -> List<Guess> {
  likely
    .filter(page => not kept.has(page) or earlier.any(guess => guess.page == page))
    .map(page => Guess { page, is_pending: not kept.has(page) })
}

// Gives the verdicts that follow from a request for @page, after which these pages are likely.
fn Reader.judge_request(edit self, likely: [Page], kept: Cache, taken_over: Int?) {
  spec credited = after_return(old @verdicts, old @page, kept)
  claim self == Reader { ..old self, verdicts: @verdicts }
  claim @verdicts == (old self).verdicts_after_request(@page, likely, kept, taken_over)

  // Nobody is credited with a guess that's no use to their request, and each request that only
  // throws guesses away takes its reader nearer to five in a row.
  claim if @guesses.all(guess => not can_serve(guess, @page, kept)) {
    used_count(@verdicts) <= used_count(credited)
      and if @guesses.any(guess => not likely.has(guess.page)) {
        every run in 0..5 {
          if ends_with_unused(credited, run) { ends_with_unused(@verdicts, run + 1) }
        }
      }
  }

  // Nobody is blamed for a guess that can serve their request, or one that's still open.
  claim if @guesses.all(
    guess => can_serve(guess, @page, kept) or (guess.page != @page and likely.has(guess.page))
  ) {
    unused_count(@verdicts) <= unused_count(credited)
  }

  // Working through a list isn't held against anyone: the one verdict is for the page they named.
  claim if @is_named_guess_used(@page, kept) {
    @verdicts == last_eight(credited + [:used(taken_over)])
  }

  // A guess that went unused is used after all if they come back for it while it's still cached.
  if kept.stamp_of(@page) is some(stamp) {
    for edit verdict in @verdicts {
      if verdict == :unused(stamp) { verdict = :used(none) }
    }
  }

  earlier = @guesses
  is_used = earlier.any(guess => guess.page == @page and (guess.is_pending or kept.has(@page)))
  is_excused = is_used and @named == @page
  for at, guess in earlier {
    invariant @verdicts == last_eight(
      credited + (old @guesses)[..at].filter_map(
        made => verdict_on(made, @page, likely, kept, taken_over, is_excused)
      )
    )

    invariant if is_excused {
      is_judged = earlier[..at].any(made => made.page == @page)
      @verdicts == if is_judged { last_eight(credited + [:used(taken_over)]) } else { credited }
    }

    invariant if earlier.all(made => if made.page == @page {
      is_used
    } else {
      likely.has(made.page)
    }) {
      unused_count(@verdicts) <= unused_count(credited)
    }

    if guess.page == @page {
      @judge(if is_used { :used(taken_over) } else { :unused(none) })
    } else if not likely.has(guess.page) and not is_excused {
      @judge(:unused(kept.stamp_of(guess.page)))
    }
  }
}

// A page stays named through every request but the one for it.
pub spec fn Reader.has_kept_named(self, earlier: Reader) -> Bool {
  @named == if earlier.named == @page { none } else { earlier.named }
}

// Only the first request after a correction says whether the reader takes second looks.
pub spec fn Reader.has_noted_look(self, earlier: Reader) -> Bool {
  @corrected is none
    and @takes_second_looks == match earlier.corrected {
      some(page) => page == @page
      none => earlier.takes_second_looks
    }
}

// The pages that are pending are just the likely ones that aren't kept. After any named page, they
// begin with the next page in the reader's pattern, if the book has one.
pub spec fn Reader.has_guessed(self, contents: Outline, kept: Cache) -> Bool {
  @ahead == @pages_ahead(contents)
    and @ahead.first() == @pattern.step(contents, @page)
    and @likely == in_order(none, @named, @ahead)
    and every page in @likely {
      kept.has(page) or @guesses.has(Guess { page, is_pending: true })
    }
    and every guess in @guesses {
      @likely.has(guess.page) and guess.is_pending == not kept.has(guess.page)
    }
}

// The latest request has had its verdicts, and an earlier guess is still open just if it's likely.
pub spec fn Reader.has_judged(
  self,
  earlier: Reader,
  contents: Outline,
  kept: Cache,
  taken_over: Int?,
) -> Bool {
  likely = in_order(none, @named, @pages_ahead(contents))
  @verdicts == earlier.verdicts_after_request(@page, likely, kept, taken_over)
    and every guess in earlier.guesses { @is_guessing(guess.page) == likely.has(guess.page) }
}

spec fn Reader.verdicts_after_request(
  self,
  asked: Page,
  likely: [Page],
  kept: Cache,
  taken_over: Int?,
) -> [Verdict] {
  is_excused = @is_named_guess_used(asked, kept)
  added =
    @guesses.filter_map(guess => verdict_on(guess, asked, likely, kept, taken_over, is_excused))
  last_eight(after_return(@verdicts, asked, kept) + added)
}

// Coming back for a cached page turns the verdict against it to used, in its place.
spec fn after_return(verdicts: [Verdict], asked: Page, kept: Cache) -> [Verdict] {
  verdicts.map(verdict => if is_against_cached(verdict, asked, kept) {
    :used(none)
  } else {
    verdict
  })
}

// Whether the verdict is against the very preview that a request for this page is answered with.
pub spec fn is_against_cached(verdict: Verdict, asked: Page, kept: Cache) -> Bool {
  verdict is :unused(some(cached)) and cached == kept.stamp_of(asked)
}

// A guess is used if it can serve the request, is still open if it's for another page that's
// likely, and is otherwise unused. But none is unused if the named page's guess was used.
spec fn verdict_on(
  guess: Guess,
  asked: Page,
  likely: [Page],
  kept: Cache,
  taken_over: Int?,
  is_excused: Bool,
) -> Verdict? {
  is_spared = guess.page != asked and (likely.has(guess.page) or is_excused)
  if can_serve(guess, asked, kept) { return :used(taken_over) }
  if is_spared { none } else { :unused(kept.stamp_of(guess.page)) }
}

spec fn Reader.is_named_guess_used(self, asked: Page, kept: Cache) -> Bool {
  @named == asked and @guesses.any(guess => can_serve(guess, asked, kept))
}

// A guess that has had its attempt is only of use if its page is still kept.
spec fn can_serve(guess: Guess, asked: Page, kept: Cache) -> Bool {
  guess.page == asked and (guess.is_pending or kept.has(asked))
}

spec fn last_eight(verdicts: [Verdict]) -> [Verdict] { verdicts[max(verdicts.size - 8, 0)..] }

spec fn Reader.is_guessing(self, page: Page) -> Bool { @guesses.any(guess => guess.page == page) }

spec fn used_count(verdicts: [Verdict]) -> Int { verdicts.count(verdict => verdict is :used(_)) }

spec fn unused_count(verdicts: [Verdict]) -> Int {
  verdicts.count(verdict => verdict is :unused(_))
}

spec fn ends_with_unused(verdicts: [Verdict], count: Int) -> Bool {
  0 <= count <= verdicts.size
    and verdicts[verdicts.size - count..].all(verdict => verdict is :unused(_))
}

fn Reader.judge(edit self, verdict: Verdict) {
  claim @verdicts == last_eight(old @verdicts + [verdict])

  if @verdicts.size == verdicts_kept { @verdicts.remove(0) }
  @verdicts.push(verdict)
}

// While guessing is stopped, guesses are still made and judged, but not rendered. That's how it can
// start again.
pub fn Reader.is_guessing_stopped(self) -> Bool {
  @verdicts.count(verdict => verdict is :unused(_)) > verdicts_kept / 2
}

pub fn Reader.is_overdue(self, now: MonotonicTime) -> Bool { not @is_away and @away_at <= now }

// Their guesses go on as they do when guessing is stopped.
pub fn Reader.leave(edit self) {
  claim @has_left(old self)

  @is_away = true
}

pub spec fn Reader.has_left(self, earlier: Reader) -> Bool {
  self == Reader { ..earlier, is_away: true }
}

// Whether a helper may guess this page for this reader. A spare one also has to.
pub spec fn Reader.merits_guess(self, page: Page) -> Bool {
  not @is_away
    and @verdicts.count(verdict => verdict is :unused(_)) < 5
    and any guess in @guesses { guess.page == page and guess.is_pending }
}

pub fn Reader.pending_guess(self, rank: Int) -> Page? {
  claim if result is some(page) { @merits_guess(page) }
  claim if @guesses.get(rank) is some(guess) and guess.is_pending and @merits_guess(guess.page) {
    result == guess.page
  }

  guess = try @guesses.get(rank)
  if guess.is_pending and not @is_away and not @is_guessing_stopped() { guess.page } else { none }
}

// A job also counts as having failed if it ran out of time or was starved.
pub fn Reader.note_attempt(edit self, job: Job, has_failed: Bool) {
  claim @has_noted_attempt(old self, job, has_failed)

  for edit guess in @guesses {
    if guess.page == job.page { guess.is_pending = false }
  }

  if not has_failed { return }
  for edit verdict in @verdicts {
    if verdict == :used(job.id) { verdict = :unused(none) }
  }
}

// The job's page is no longer pending. If the job failed, each verdict that came from taking it
// over has turned to unused, in its place. Nothing else has changed.
pub spec fn Reader.has_noted_attempt(self, earlier: Reader, job: Job, has_failed: Bool) -> Bool {
  self == Reader { ..earlier, guesses: @guesses, verdicts: @verdicts }
    and @verdicts.size == earlier.verdicts.size
    and every at, verdict in earlier.verdicts {
      @verdicts[at] == if has_failed and verdict == :used(job.id) { :unused(none) } else { verdict }
    }
    and @guesses == earlier.guesses.map(guess => Guess {
      ..guess,
      is_pending: guess.is_pending and guess.page != job.page,
    })
}

// Guesses some of the likely pages afresh, and keeps the earlier guesses of the others.
fn rebuild_guesses(earlier: [Guess], likely: [Page], is_fresh: fn(Page) -> Bool) -> List<Guess> {
  proved require earlier.all_distinct(guess => guess.page) and likely.all_distinct(page => page)
  claim result.all_distinct(guess => guess.page)
  claim every guess: Guess {
    result.has(guess)
      == (likely.has(guess.page)
        and if is_fresh(guess.page) { guess.is_pending } else { earlier.has(guess) })
  }

  likely.filter_map(page => if is_fresh(page) {
    Guess { page, is_pending: true }
  } else {
    earlier.first_where(guess => guess.page == page)
  })
}

// Makes this the named page, in place of any other.
pub fn Reader.note_next(edit self, named: Page, kept: Cache) {
  claim @has_noted_next(old self, named, kept)

  second_look = if @takes_second_looks { @corrected } else { none }
  likely = likely_pages(second_look, named, @ahead)
  if @guesses.first_where(guess => not likely.has(guess.page)) is some(replaced) {
    @judge(:unused(kept.stamp_of(replaced.page)))
  }

  is_new = not @likely.has(named) and not kept.has(named)
  @guesses = rebuild_guesses(@guesses, likely, page => is_new and page == named)

  @named = named
  @likely = likely
}

// The page is guessed unless it was already likely or is kept. Any guess of the page that it
// replaces is unused, unless that's still likely. Nothing else has changed.
pub spec fn Reader.has_noted_next(self, earlier: Reader, named: Page, kept: Cache) -> Bool {
  is_new = not earlier.likely.has(named) and not kept.has(named)
  added = Guess { page: named, is_pending: true }
  self == Reader { ..earlier, named, likely: @likely, guesses: @guesses, verdicts: @verdicts }
    and @likely.has(named)
    and (not is_new or @guesses.has(added))
    and if earlier.named is some(page) and earlier.is_guessing(page) and not @likely.has(page) {
      @verdicts == last_eight(earlier.verdicts + [:unused(kept.stamp_of(page))])
    } else {
      @verdicts == earlier.verdicts
    }
    and every guess in @guesses { earlier.guesses.has(guess) or (is_new and guess == added) }
    and every guess in earlier.guesses {
      @guesses.has(guess) or (guess.page == earlier.named and not @likely.has(guess.page))
    }
}

// The likely pages that the edit affects are guessed again, even if they had failed or were kept.
// `is_awaited` says whether anyone's request for the edited page is waiting.
pub fn Reader.note_edit(edit self, edited: Page, is_awaited: Bool) {
  claim @has_noted_edit(old self, edited, is_awaited)

  // No guess is lost before it gets its verdict.
  claim every guess in old @guesses { @is_guessing(guess.page) }

  if edited == @page and not is_awaited and @corrected is none {
    @corrected = edited
    if @takes_second_looks { @likely = likely_pages(edited, @named, @ahead) }
  }

  @guesses = rebuild_guesses(@guesses, @likely, page => page.is_affected_by(edited))
}

// The first correction since a request adds the second look. Each likely page that the edit affects
// is then pending, and nothing else has changed.
pub spec fn Reader.has_noted_edit(self, earlier: Reader, edited: Page, is_awaited: Bool) -> Bool {
  is_first_correction = edited == earlier.page and not is_awaited and earlier.corrected is none
  self == Reader { ..earlier, corrected: @corrected, likely: @likely, guesses: @guesses }
    and @corrected == if is_first_correction { some(edited) } else { earlier.corrected }
    and if is_first_correction and earlier.takes_second_looks {
      @likely == in_order(edited, @named, @ahead) and @guesses.first()?.page == edited
    } else {
      @likely == earlier.likely
    }
    and every page in @likely {
      if affects(edited, page) { @guesses.has(Guess { page, is_pending: true }) }
    }
    and every guess in earlier.guesses { affects(edited, guess.page) or @guesses.has(guess) }
    and every guess in @guesses { affects(edited, guess.page) or earlier.guesses.has(guess) }
}
