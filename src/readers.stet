// All the readers, whose guesses compete for the spare helpers.
must only panic explicitly

import ./book { Name, Page }
import ./cache { Cache }
import ./outline { Outline }
import ./pool { Job }
import ./reader { Reader, max_guesses }

const max_readers = 1000  // Beyond this, the one who has been silent longest is forgotten.

pub type Readers { pub readonly all: List<Reader> = [] }  // The latest to ask for a page is first.
  claim every j in 0..@all.size {
    every i in 0..j { @all[i].name != @all[j].name }
  }

pub fn Readers.new() -> Readers { Readers {} }

pub fn Readers.note_request(
  edit self,
  name: Name,
  page: Page,
  contents: Outline,
  kept: Cache,
  taken_over: Int?,
  away_at: MonotonicTime,
) {
  claim @has_guessed_for(name, page, contents, kept)
  claim @is_latest_present_until(away_at)
  claim @has_judged_for(old self, name, contents, kept, taken_over)

  var asker = if @all.find_where(known => known.name == name) is some(at) {
    @all.remove(at)
  } else {
    Reader.new(name, page)
  }

  prove @all == (old @all).filter(known => known.name != name)
  asker.note_request(page, contents, kept, taken_over, away_at)
  @all.insert(0, asker)
  @all.truncate(max_readers)
}

pub spec fn Readers.has_guessed_for(
  self,
  name: Name,
  page: Page,
  contents: Outline,
  kept: Cache,
) -> Bool {
  @all.first() is some(asker)
    and asker.name == name
    and asker.page == page
    and asker.has_guessed(contents, kept)
}

pub spec fn Readers.is_latest_present_until(self, away_at: MonotonicTime) -> Bool {
  @all.first() is some(asker) and not asker.is_away and asker.away_at == away_at
}

// The reader's own guesses were judged, and the latest 999 other readers are as they were.
pub spec fn Readers.has_judged_for(
  self,
  earlier: Readers,
  name: Name,
  contents: Outline,
  kept: Cache,
  taken_over: Int?,
) -> Bool {
  others = earlier.all.filter(known => known.name != name)
  @all.first() is some(asker)
    and @all[1..] == others[..min(others.size, 999)]
    and match earlier.all.first_where(known => known.name == name) {
      some(known) => asker.has_judged(known, contents, kept, taken_over)
        and asker.has_noted_look(known)
        and asker.has_kept_named(known)
      none => asker.verdicts.is_empty() and asker.takes_second_looks and asker.named is none
    }
}

pub fn Readers.note_next(edit self, name: Name, page: Page, kept: Cache) {
  claim @has_noted_next(old self, name, page, kept)

  for edit known in @all {
    if known.name == name { known.note_next(page, kept) }
  }
}

pub spec fn Readers.has_noted_next(
  self,
  earlier: Readers,
  name: Name,
  page: Page,
  kept: Cache,
) -> Bool {
  @all.size == earlier.all.size and every at, known in earlier.all {
    if known.name == name { @all[at].has_noted_next(known, page, kept) } else { @all[at] == known }
  }
}

pub fn Readers.note_edit(edit self, edited: Page, is_awaited: Bool) {
  claim @has_noted_edit(old self, edited, is_awaited)

  for edit known in @all { known.note_edit(edited, is_awaited) }
}

pub spec fn Readers.has_noted_edit(self, earlier: Readers, edited: Page, is_awaited: Bool) -> Bool {
  @all.size == earlier.all.size
    and every at, known in @all { known.has_noted_edit(earlier.all[at], edited, is_awaited) }
}

pub fn Readers.note_attempt(edit self, job: Job, has_failed: Bool) {
  claim @has_noted_attempt(old self, job, has_failed)

  for edit known in @all { known.note_attempt(job, has_failed) }
}

pub spec fn Readers.has_noted_attempt(self, earlier: Readers, job: Job, has_failed: Bool) -> Bool {
  @all.size == earlier.all.size
    and every at, known in @all { known.has_noted_attempt(earlier.all[at], job, has_failed) }
}

pub fn Readers.note_leave(edit self, name: Name) {
  claim @has_noted_leave(old self, name)

  for edit known in @all {
    if known.name == name { known.leave() }
  }
}

pub spec fn Readers.has_noted_leave(self, earlier: Readers, name: Name) -> Bool {
  @all.size == earlier.all.size and every at, known in earlier.all {
    if known.name == name { @all[at].has_left(known) } else { @all[at] == known }
  }
}

pub fn Readers.note_time(edit self, now: MonotonicTime) {
  claim @has_noted_time(old self, now)

  for edit known in @all {
    if known.is_overdue(now) { known.leave() }
  }
}

pub spec fn Readers.has_noted_time(self, earlier: Readers, now: MonotonicTime) -> Bool {
  @all.size == earlier.all.size and every at, known in earlier.all {
    if known.away_at <= now { @all[at].has_left(known) } else { @all[at] == known }
  }
}

pub spec fn Readers.merit_guess(self, page: Page) -> Bool {
  any known in @all { known.merits_guess(page) }
}

// The guesses to render. Everyone's nearest comes before anyone's second.
pub fn Readers.pending_guesses(self) -> List<Page> {
  claim every page in result { @merit_guess(page) }
  claim every page: Page { not @merit_guess(page) or result.has(page) }

  var pages = List<Page>()
  for rank in 0..max_guesses {
    for at, known in @all {
      invariant every other in @all { has_nearest_guesses(pages, other, rank) }
      invariant every other in @all[..at] { has_nearest_guesses(pages, other, rank + 1) }

      if known.pending_guess(rank) is some(page) { pages.push(page) }
    }
  }

  pages
}

spec fn has_nearest_guesses(pages: [Page], known: Reader, count: Int) -> Bool {
  every rank, guess in known.guesses {
    if rank < count and guess.is_pending and known.merits_guess(guess.page) {
      pages.has(guess.page)
    }
  }
}
