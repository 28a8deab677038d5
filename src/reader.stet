// What one reader has been doing, and so which pages they'll probably want next.
import ./book { Name, Page }
import ./cache { Cache }
import ./outline { Outline }

pub const max_lookahead = 3

pub type Pattern = forward | backward | figures_forward | figures_backward

fn Pattern.step(self, contents: Outline, from: Page) -> Page? {
  match self {
    :forward => contents.next_page(from)
    :backward => contents.previous_page(from)
    :figures_forward => contents.next_figure(from)
    :figures_backward => contents.previous_figure(from)
  }
}

// A likely page that wasn't in the cache. It's pending until a helper has finished or failed at it.
data Guess { page: Page, is_pending: Bool }

pub type Reader {
  pub readonly name: Name,
  pub readonly pattern: Pattern = :forward,
  page: Page,
  streak: Size = 0,           // How many turns in a row have fit the pattern.
  guesses: List<Guess> = [],  // The nearest is first.
}

pub fn Reader.new(name: Name, page: Page) -> Reader { Reader { name, page } }

pub fn Reader.turn_to(edit self, page: Page, contents: Outline) {
  if page == @page { return }  // A refresh says nothing about where they're going.

  // If the next page also has the next figure, the turn fits two patterns, and the old one wins.
  if @pattern.step(contents, @page) == page {
    @streak += 1
  } else if Pattern.all.first_where(other => other.step(contents, @page) == page) is some(fitting) {
    @pattern = fitting
    @streak = 1
  } else {
    @pattern = pattern_after_jump(@pattern, contents.has_figure(page))
    @streak = 0
  }

  @page = page
}

table pattern_after_jump(before: Pattern, lands_on_figure: Bool) -> Pattern {
  :figures_forward  | true => :figures_forward
  :figures_backward | true => :figures_backward
  _                 | _    => :forward
}

// The nearest page is first. It looks further ahead the longer a pattern has held.
fn Reader.likely_pages(self, contents: Outline) -> List<Page> {
  var pages = List<Page>(), last = @page
  for _ in 0..@streak.clamp(1, max_lookahead) {
    last = @pattern.step(contents, last) else break
    pages.push(last)
  }

  pages
}

// Only a request makes guesses, so edits and evictions can't keep helpers busy for an absent
// reader.
pub fn Reader.guess_again(edit self, contents: Outline, kept: Cache) {
  @guesses = @likely_pages(contents)
    .filter(page => not kept.has(page) or @guesses.any(guess => guess.page == page))
    .map(page => Guess { page, is_pending: not kept.has(page) })
}

pub fn Reader.pending_guess(self, rank: Int) -> Page? {
  guess = try @guesses.get(rank)
  if guess.is_pending { guess.page } else { none }
}

pub fn Reader.note_attempt(edit self, page: Page) {
  for edit guess in @guesses {
    if guess.page == page { guess.is_pending = false }
  }
}

pub fn Reader.note_edit(edit self, edited: Page) {
  @guesses.retain(guess => not guess.page.is_affected_by(edited))
}
