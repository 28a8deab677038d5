// The pages of a book. They're numbered from 1 in each chapter, so that a chapter can grow without
// renaming the pages of the next.
must only panic explicitly

// The name of a chapter or a reader. A helper can't mistake one for an option or a path.
pub type Name = Text where is_name(it), "has to be letters, digits, - and _, and not begin with -"

pub type PageNumber = Int where it >= 1

pub data Page { chapter: Name, number: PageNumber }

const name_characters = ascii_set_where(c => c is 'a'..='z' | 'A'..='Z' | '0'..='9' | '-' | '_')

fn is_name(word: Str) -> Bool {
  not word.is_empty() and not word.starts_with("-") and word.bytes.all(c => name_characters.has(c))
}

pub fn parse_name(word: Str) -> Name? { Name.of(word) }

pub fn parse_number(word: Str) -> PageNumber? { PageNumber.of(try word.parse_digits(10)) }

pub fn Page.parse(chapter: Str, number: Str) -> Page? {
  Page { chapter: try parse_name(chapter), number: try parse_number(number) }
}

// An edit can move text on to every later page of its chapter, but each chapter begins a new page.
pub fn Page.is_affected_by(self, edited: Page) -> Bool {
  @chapter == edited.chapter and @number >= edited.number
}

// The same rule for claims, which is kept apart so that a slip in the code's can't change them too.
pub spec fn affects(edited: Page, page: Page) -> Bool {
  edited.chapter == page.chapter and edited.number <= page.number
}

expect Page.parse("03-optics", "12") == Page { chapter: "03-optics", number: 12 }
expect Page.parse(each("", "-rf", "../x", "a b", "é"), "1") is none
expect Page.parse("optics", each("", "0", "-1", "+1", "1.5", "99999999999999999999")) is none
