const sample = """
  # The figures needn't be in order.
  optics 4 figures 4 2

  waves 2  # no figures
  heat 3 figures 1 3 3
  """

// The pages that `step` leads to from `start`, as in "waves 2, heat 1".
fn walk(chapter: Name, number: PageNumber, step: fn(Outline, Page) -> Page?) -> Text {
  contents = parse(sample) catch e { panic("{e}") }
  var page = Page { chapter, number }, visited = List<Text>()
  while step(contents, page) is some(next) {
    visited.push("{next.chapter} {next.number}")
    page = next
  }

  visited.join(", ")
}

expect walk("optics", 3, Outline.next_page) == "optics 4, waves 1, waves 2, heat 1, heat 2, heat 3"
expect walk("waves", 2, Outline.previous_page) == "waves 1, optics 4, optics 3, optics 2, optics 1"
expect walk("optics", 1, Outline.next_figure) == "optics 2, optics 4, heat 1, heat 3"
expect walk("heat", 3, Outline.previous_figure) == "heat 1, optics 4, optics 2"

test "nothing follows a page of an unknown chapter, or one past the end of the book" {
  expect walk("sound", 1, Outline.next_page) == "" and walk("sound", 2, Outline.previous_page) == ""
  expect walk("heat", Int.max_value(), Outline.next_page) == ""
}

test "a mistake is reported with its line" {
  (line, problem) = each(
    ("waves", Problem.bad_line),
    ("waves 0", Problem.bad_line),
    ("waves 9 3", Problem.bad_line),
    ("waves 9 figures x", Problem.bad_line),
    ("waves 9 figures 10", Problem.past_the_end),
    ("optics 9", Problem.repeated),
  )
  expect parse("optics 4\n\n{line}") fails e and e == BadOutline { line_number: 3, problem }
}
