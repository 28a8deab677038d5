fn sample() -> Outline {
  outline.parse("optics 99 figures 5 12 13 20 26 40") catch e { panic("{e}") }
}

fn optics(number: Int) -> Page { Page { chapter: "optics", number } }

fn reader_after(numbers: [Int]) -> Reader {
  var reader = Reader.new("ann", optics(numbers[0]))
  for number in numbers { reader.turn_to(optics(number), sample()) }
  reader
}

fn likely_after(numbers: [Int]) -> List<Int> {
  reader_after(numbers).likely_pages(sample()).map(page => Int(page.number))
}

test likely_after {
  [1]                => [2]
  [1, 2]             => [3]
  [1, 2, 3]          => [4, 5]
  [1, 2, 3, 4, 5, 6] => [7, 8, 9]
  [1, 2, 2, 3, 3]    => [4, 5]  // Refreshes don't count.
  [9, 8, 7]          => [6, 5]
  [4, 3, 2]          => [1]   // The book begins there.
  [1, 2, 3, 4, 3]    => [2]   // One turn is enough to change direction.
  [9, 8, 7, 50]      => [51]  // After a jump, people mostly read on.
  [1, 5]             => [12]
  [5, 12, 13]        => [20, 26]  // The figures are on neighboring pages.
  [11, 12, 13]       => [14, 15]  // These are the same pages, for someone who reads them all.
  [40, 26, 20]       => [13, 12]
  [5, 12, 26]        => [40]  // Some figures are skipped.
  [5, 12, 27]        => [28]
  [99]               => []
}

fn Reader.ask_for(edit self, number: Int) {
  @turn_to(optics(number), sample())
  @guess_again(sample(), Cache.new(0))
}

fn is_stopped_after(numbers: [Int]) -> Bool {
  var reader = Reader.new("ann", optics(numbers[0]))
  for number in numbers { reader.ask_for(number) }
  expect (reader.pending_guess(0) is none) == reader.is_guessing_stopped()
  reader.is_guessing_stopped()
}

test is_stopped_after {
  [50, 60, 70, 80, 90]                                 => false  // Only four have gone unused.
  [50, 60, 70, 80, 90, 55]                             => true
  [50, 50, 50, 50, 50, 50, 50]                         => false
  [50, 51, 60, 61, 70, 71, 80, 81, 90, 91, 55, 56, 65] => false  // Half isn't most.
  [41, 42, 43, 44, 45, 46, 47, 48, 49, 50, 60, 70, 80] => true   // Older successes don't make up.
  [50, 60, 70, 80, 90, 55, 56, 57, 58]                 => true
  [50, 60, 70, 80, 90, 55, 56, 57, 58, 59]             => false
}

test "guesses that edits keep spoiling go unused" {
  var reader = Reader.new("ann", optics(50))
  for number in 50..55 {
    expect not reader.is_guessing_stopped()
    reader.ask_for(number)
    reader.note_edit(optics(number))
  }

  expect reader.is_guessing_stopped()
}

test "a reader who corrects every page and looks at it again keeps their guesses" {
  var reader = Reader.new("ann", optics(50))
  for number in 50..70 {
    reader.ask_for(number)
    reader.note_edit(optics(number))
    reader.ask_for(number)
    expect reader.pending_guess(0) == optics(number + 1)
  }
}
