// All the readers, whose guesses compete for the spare helpers.
must only panic explicitly

import ./book { Name, Page }
import ./cache { Cache }
import ./outline { Outline }
import ./reader { Reader, max_lookahead }

const max_readers = 1000  // Beyond this, the one who has been away longest is forgotten.

pub type Readers { pub readonly all: List<Reader> = [] }  // The latest to ask for a page is first.

pub fn Readers.new() -> Readers { Readers {} }

pub fn Readers.note_request(edit self, name: Name, page: Page, contents: Outline, kept: Cache) {
  claim @has_guessed_for(name, page, contents, kept)

  var asker = if @all.find_where(known => known.name == name) is some(at) {
    @all.remove(at)
  } else {
    Reader.new(name, page)
  }

  asker.turn_to(page, contents)
  asker.guess_again(contents, kept)
  @all.insert(0, asker)
  @all.truncate(max_readers)
}

pub spec fn Readers.has_guessed_for(
  self,
  name: Name,
  page: Page,
  contents: Outline,
  kept: Cache,
) -> Bool {
  @all.first() is some(asker)
    and asker.name == name
    and asker.page == page
    and asker.has_guessed(contents, kept)
}

pub fn Readers.note_edit(edit self, edited: Page) {
  for edit known in @all { known.note_edit(edited) }
}

pub fn Readers.note_attempt(edit self, page: Page) {
  for edit known in @all { known.note_attempt(page) }
}

pub spec fn Readers.merit_guess(self, page: Page) -> Bool {
  any known in @all { known.merits_guess(page) }
}

// The guesses to render. Everyone's nearest comes before anyone's second.
pub fn Readers.pending_guesses(self) -> List<Page> {
  claim every page in result { @merit_guess(page) }
  claim every page: Page { not @merit_guess(page) or result.has(page) }

  var pages = List<Page>()
  for rank in 0..max_lookahead {
    invariant every known in @all { has_nearest_guesses(pages, known, rank) }

    for at, known in @all {
      invariant every other in @all { has_nearest_guesses(pages, other, rank) }
      invariant every other in @all[..at] { has_nearest_guesses(pages, other, rank + 1) }

      if known.pending_guess(rank) is some(page) { pages.push(page) }
    }
  }

  pages
}

spec fn has_nearest_guesses(pages: [Page], known: Reader, count: Int) -> Bool {
  every rank, guess in known.guesses {
    if rank < count and guess.is_pending and known.merits_guess(guess.page) {
      pages.has(guess.page)
    }
  }
}
