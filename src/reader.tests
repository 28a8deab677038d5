fn sample() -> Outline {
  outline.parse("optics 99 figures 5 12 13 20 26 40") catch e { panic("{e}") }
}

fn optics(number: Int) -> Page { Page { chapter: "optics", number } }

fn reader_after(numbers: [Int]) -> Reader {
  var reader = Reader.new("ann", optics(numbers[0]))
  for number in numbers { reader.turn_to(optics(number), sample()) }
  reader
}

fn likely_after(numbers: [Int]) -> List<Int> {
  reader_after(numbers).likely_pages(sample()).map(page => Int(page.number))
}

test likely_after {
  [1]                => [2]
  [1, 2]             => [3]
  [1, 2, 3]          => [4, 5]
  [1, 2, 3, 4, 5, 6] => [7, 8, 9]
  [1, 2, 2, 3, 3]    => [4, 5]  // Refreshes don't count.
  [9, 8, 7]          => [6, 5]
  [4, 3, 2]          => [1]   // The book begins there.
  [1, 2, 3, 4, 3]    => [2]   // One turn is enough to change direction.
  [9, 8, 7, 50]      => [51]  // After a jump, people mostly read on.
  [1, 5]             => [12]
  [5, 12, 13]        => [20, 26]  // The figures are on neighboring pages.
  [11, 12, 13]       => [14, 15]  // These are the same pages, for someone who reads them all.
  [40, 26, 20]       => [13, 12]
  [5, 12, 26]        => [40]  // Some figures are skipped.
  [5, 12, 27]        => [28]
  [99]               => []
}
