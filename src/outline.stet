// The order of a book's chapters, their lengths, and where their figures are. An edit can change
// those before the outline says so, so it steers guesses and never says which pages exist.
must only panic explicitly

import ./book { Name, Page, PageNumber }

data Chapter { name: Name, pages: PageNumber, figures: List<PageNumber> }
  where figures.all(figure => figure <= pages)

pub type Outline { chapters: List<Chapter> }
  claim @chapters.all_distinct(chapter => chapter.name)

pub table Problem | message: LogLine {
  bad_line        | "expected NAME PAGES, or NAME PAGES figures PAGE..."
  past_the_end    | "a figure is past the end of its chapter"
  repeated        | "this chapter is listed twice"
}

pub data BadOutline { line_number: Int, problem: Problem }

BadOutline is Shown {
  fn text(self) -> LogLine { "line {@line_number}: {@problem.message}" }
}

// Reads a line such as `optics 24 figures 3 7` for each chapter. A # begins a comment.
pub fn parse(text: Str) -> Outline {
  var chapters = List<Chapter>()
  for index, line in text.lines() {
    words = line.cut('#').0.words().list()
    if words.is_empty() { continue }
    line_number = index + 1
    chapter = parse_chapter(words) catch problem { fail BadOutline { line_number, problem } }
    if chapters.any(earlier => earlier.name == chapter.name) {
      fail BadOutline { line_number, problem: :repeated }
    }

    chapters.push(chapter)
  }

  Outline { chapters }
}

fn parse_chapter(words: [Str]) -> Chapter {
  ([name, count] | [name, count, "figures", ..]) = words else fail Problem.bad_line
  last = Page.parse(name, count) else fail Problem.bad_line
  var figures = List<PageNumber>()
  for at in 3..words.size {
    figures.push(book.parse_number(words[at]) else fail Problem.bad_line)
  }

  if not figures.all(figure => figure <= last.number) { fail Problem.past_the_end }
  Chapter { name: last.chapter, pages: last.number, figures }
}

fn Outline.position_of(self, name: Str) -> Int? {
  @chapters.find_where(chapter => chapter.name == name)
}

// Whether `a` comes before `b` in the book.
pub spec fn Outline.precedes(self, a: Page, b: Page) -> Bool {
  @position_of(a.chapter) is some(i)
    and @position_of(b.chapter) is some(j)
    and (i < j or (i == j and a.number < b.number))
}

pub fn Outline.has_chapter(self, name: Str) -> Bool { @position_of(name) is not none }

pub fn Outline.has_figure(self, page: Page) -> Bool {
  @chapters.any(chapter => chapter.name == page.chapter and chapter.figures.has(page.number))
}

pub fn Outline.next_page(self, page: Page) -> Page? {
  claim if result is some(found) { @precedes(page, found) }

  at = try @position_of(page.chapter)
  if page.number < @chapters[at].pages { return Page { ..page, number: page.number + 1 } }
  Page { chapter: (try @chapters.get(at + 1)).name, number: 1 }
}

pub fn Outline.previous_page(self, page: Page) -> Page? {
  claim if result is some(found) { @precedes(found, page) }

  at = try @position_of(page.chapter)
  if page.number > 1 { return Page { ..page, number: page.number - 1 } }
  earlier = try @chapters.get(at - 1)
  Page { chapter: earlier.name, number: earlier.pages }
}

pub fn Outline.next_figure(self, page: Page) -> Page? {
  claim if result is some(found) { @precedes(page, found) }

  start = try @position_of(page.chapter)
  for chapter in @chapters[start..] {
    later = chapter.figures.filter(figure => chapter.name != page.chapter or figure > page.number)
    if later.min() is some(number) { return Page { chapter: chapter.name, number } }
  }

  none
}

pub fn Outline.previous_figure(self, page: Page) -> Page? {
  claim if result is some(found) { @precedes(found, page) }

  start = try @position_of(page.chapter)
  for chapter in reverse @chapters[..start + 1] {
    earlier = chapter.figures.filter(figure => chapter.name != page.chapter or figure < page.number)
    if earlier.max() is some(number) { return Page { chapter: chapter.name, number } }
  }

  none
}
