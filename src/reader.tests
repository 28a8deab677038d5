fn sample() -> Outline {
  outline.parse("optics 99 figures 5 12 13 20 26 40") catch e { panic("{e}") }
}

fn optics(number: Int) -> Page { Page { chapter: "optics", number } }

const never_away = MonotonicTime.distant_future()

fn Reader.ask_for(edit self, number: Int) {
  @note_request(optics(number), sample(), Cache.new(0), taken_over: none, never_away)
}

fn reader_after(numbers: [Int]) -> Reader {
  var reader = Reader.new("ann", optics(numbers[0]))
  for number in numbers { reader.ask_for(number) }
  reader
}

fn likely_after(numbers: [Int]) -> List<Int> {
  reader_after(numbers).pages_ahead(sample()).map(page => Int(page.number))
}

test likely_after {
  [1]                => [2]
  [1, 2]             => [3]
  [1, 2, 3]          => [4, 5]
  [1, 2, 3, 4, 5, 6] => [7, 8, 9]
  [1, 2, 2, 3, 3]    => [4, 5]  // Refreshes don't count.
  [9, 8, 7]          => [6, 5]
  [4, 3, 2]          => [1]   // The book begins there.
  [1, 2, 3, 4, 3]    => [2]   // One turn is enough to change direction.
  [9, 8, 7, 50]      => [51]  // After a jump, people mostly read on.
  [1, 5]             => [12]
  [5, 12, 13]        => [20, 26]  // The figures are on neighboring pages.
  [11, 12, 13]       => [14, 15]  // These are the same pages, for someone who reads them all.
  [40, 26, 20]       => [13, 12]
  [5, 12, 26]        => [40]  // Some figures are skipped.
  [5, 12, 27]        => [28]
  [99]               => []
}

fn is_stopped_after(numbers: [Int]) -> Bool {
  reader = reader_after(numbers)
  expect (reader.pending_guess(0) is none) == reader.is_guessing_stopped()
  reader.is_guessing_stopped()
}

test is_stopped_after {
  [50, 60, 70, 80, 90]                                 => false  // Only four have gone unused.
  [50, 60, 70, 80, 90, 55]                             => true
  [50, 50, 50, 50, 50, 50, 50]                         => false
  [50, 51, 60, 61, 70, 71, 80, 81, 90, 91, 55, 56, 65] => false  // Half isn't most.
  [41, 42, 43, 44, 45, 46, 47, 48, 49, 50, 60, 70, 80] => true   // Older successes don't make up.
  [50, 60, 70, 80, 90, 55, 56, 57, 58]                 => true
  [50, 60, 70, 80, 90, 55, 56, 57, 58, 59]             => false
}

test "guesses that edits keep spoiling are made again, and get one verdict each" {
  var reader = Reader.new("ann", optics(50))
  for number in 50..55 {
    reader.ask_for(number)
    for _ in 0..3 { reader.note_edit(optics(1), is_awaited: false) }
  }

  expect reader.verdicts == List.filled(4, Verdict.used(none))
  expect reader.guessed_numbers() == [55, 56, 57]
}

test "a reader who corrects every page and looks at it again keeps their guesses" {
  var reader = Reader.new("ann", optics(50))
  for number in 50..70 {
    reader.ask_for(number)
    reader.note_edit(optics(number), is_awaited: false)
    reader.ask_for(number)
    expect reader.pending_guess(0) == optics(number + 1)
  }
}

fn Reader.guessed_numbers(self) -> List<Int> { @guesses.map(guess => Int(guess.page.number)) }

test "a named page comes after the second look and before the pattern's, and is one guess" {
  (named, guessed): (Int, List<Int>) =
    each((90, [53, 90, 54, 55, 56]), (55, [53, 55, 54, 56]), (53, [53, 54, 55, 56]))
  is_named_first = each(true, false)
  var reader = Reader.new("ann", optics(50))
  for number in 50..=53 { reader.ask_for(number) }
  if is_named_first { reader.note_next(optics(named), Cache.new(0)) }
  reader.note_edit(optics(53), is_awaited: false)
  if not is_named_first { reader.note_next(optics(named), Cache.new(0)) }
  expect reader.guessed_numbers() == guessed

  reader.note_next(optics(70), Cache.new(0))
  expect reader.guessed_numbers() == [53, 70, 54, 55, 56]
  expect reader.verdicts.has(:unused(none)) == (named == 90)
}

test "other guesses end with no verdict only if the named page's guess is used" {
  has_failed = each(false, true)
  var reader = Reader.new("ann", optics(50))
  reader.ask_for(50)
  reader.note_edit(optics(50), is_awaited: false)
  reader.note_next(optics(70), Cache.new(0))
  if has_failed {
    reader.note_attempt(Job { id: 0, page: optics(70), is_guess: true }, has_failed)
  }

  reader.ask_for(70)
  expect reader.verdicts
    == if has_failed { List.filled(3, Verdict.unused(none)) } else { [:used(none)] }
  expect reader.guessed_numbers() == [71] and not reader.takes_second_looks
}

// A model of one reader, from NOTES.md. It knows a page by its place in this book, from 0.
// Guesses that are taken over or cached need the helpers, so they're in the model in
// src/desk.tests.
const model_outline = "optics 7 figures 6 2 7\nheat 2\nwaves 7 figures 1 5"
const model_figures: List<Int> = [1, 5, 6, 9, 13]

type Place = Int where 0 <= it < 16
type Nearby = Int where -1 <= it <= 3  // These pages are often likely for another reason too.

type Action =
  | follow(Pattern)
  | carry_on
  | jump(Place)
  | refresh
  | change(Place)
  | change_own_page(is_awaited: Bool)
  | lose_guess
  | name(Place)
  | name_nearby(Nearby)
  | go_to_named

fn page_at(place: Int) -> Page {
  match place {
    0..=6 => Page { chapter: "optics", number: place + 1 }
    7..=8 => Page { chapter: "heat", number: place - 6 }
    else => Page { chapter: "waves", number: place - 8 }
  }
}

// All the places that a pattern leads to, with the nearest first.
fn places_ahead(pattern: Pattern, from: Int) -> List<Int> {
  every_place = List.filled_by(16, place => Int(place))
  match pattern {
    :forward => every_place.filter(place => place > from)
    :backward => every_place.filter(place => place < from).reversed()
    :figures_forward => model_figures.filter(place => place > from)
    :figures_backward => model_figures.filter(place => place < from).reversed()
  }
}

type Model {
  place: Int = 0,
  pattern: Pattern = :forward,
  turns_held: Int = 0,
  likely: List<Int> = [],  // From the pattern.
  named: Int? = none,
  has_corrected: Bool = false,
  never_looks: Bool = false,
  guesses: List<Int> = [],
  lost: List<Int> = [],  // The guesses that were rendered in vain since they were last made.
  verdicts: List<Verdict> = [],  // Every one so far.
}

fn Model.all_likely(self) -> List<Int> {
  var places = List<Int>()
  if @has_corrected and not @never_looks { places.push(@place) }
  if @named is some(place) { places.push_unique(place) }
  for place in @likely { places.push_unique(place) }
  places
}

fn Model.ask_for(edit self, place: Int, kept: [Place]) {
  if @has_corrected { @never_looks = place != @place }
  @has_corrected = false
  if place != @place {
    fitting = Pattern.all.filter(pattern => places_ahead(pattern, @place).first() == place)
    stays_on_figures = @pattern is :figures_forward | :figures_backward and model_figures.has(place)
    if fitting.has(@pattern) {
      @turns_held += 1
    } else {
      @turns_held = if fitting.is_empty() { 0 } else { 1 }
      @pattern = fitting.first() else if stays_on_figures { @pattern } else { :forward }
    }
  }

  @place = place
  ahead = places_ahead(@pattern, place)
  @likely = ahead.first_items(min(max(@turns_held, 1), 3))
  uses_named = @named == place and @guesses.has(place) and not @lost.has(place)
  if @named == place { @named = none }
  likely = @all_likely()
  for guess in @guesses {
    if not likely.has(guess) and (guess == place or not uses_named) {
      @verdicts.push(
        if guess == place and not @lost.has(guess) { :used(none) } else { :unused(none) }
      )
    }
  }

  @guesses = likely.filter(next => @guesses.has(next) or not kept.any(other => other == next))
  @lost.clear()
}

fn Model.name(edit self, place: Int, kept: [Place]) {
  is_new = not @all_likely().has(place) and not kept.any(other => other == place)
  replaced = replace(edit @named, place)
  if replaced is some(earlier) and @guesses.has(earlier) and not @all_likely().has(earlier) {
    @verdicts.push(:unused(none))
    @lost.retain(guess => guess != earlier)
  }

  @guesses = @all_likely().filter(next => @guesses.has(next) or (next == place and is_new))
}

fn Model.is_to_render(self, guess: Int, kept: [Place]) -> Bool {
  is_stopped = @verdicts.last_items(8).count(verdict => verdict is :unused(_)) >= 5
  not is_stopped and not @lost.has(guess) and not kept.any(other => other == guess)
}

fn Model.change(edit self, place: Int, is_awaited: Bool) {
  if place == @place and not is_awaited { @has_corrected = true }
  @guesses = @all_likely().filter(next => @guesses.has(next) or is_spoiled(next, place))
  @lost.retain(guess => not is_spoiled(guess, place))
}

fn is_spoiled(place: Int, edited: Int) -> Bool {
  place >= edited and page_at(place).chapter == page_at(edited).chapter
}

test "a reader's pattern, guesses and verdicts agree with the model's" (
  actions: List<Action>,
  kept_at_first: [Place; 3],
) {
  contents = outline.parse(model_outline)
  var pages = Cache.new(0), reader = Reader.new("ann", page_at(0)), model = Model {}
  var kept: List<Place> = copy kept_at_first[..]
  for place in kept {
    pages.put(cache.Rendering { page: page_at(place), job: 0, image: Frozen.of(List<u8>()) })
  }

  // Repeating them makes even a short list reach eight verdicts.
  for action in actions + actions + actions {
    if action is :change(_) | :change_own_page(_) {
      place = if action is :change(target) { Int(target) } else { model.place }
      is_awaited = action is :change_own_page(true)
      reader.note_edit(page_at(place), is_awaited)
      model.change(place, is_awaited)
      pages.drop_affected(page_at(place))
      kept.retain(other => not is_spoiled(other, place))
    } else if action is :lose_guess {
      place = model.guesses.first_where(guess => model.is_to_render(guess, kept)) else continue
      reader.note_attempt(Job { id: 0, page: page_at(place), is_guess: true }, has_failed: true)
      model.lost.push(place)
    } else if action is :name(target) {
      reader.note_next(page_at(target), pages)
      model.name(target, kept)
    } else if action is :name_nearby(distance) {
      target = Place.of(model.place + distance) else continue
      reader.note_next(page_at(target), pages)
      model.name(target, kept)
    } else {
      place = match action {
        :follow(pattern) => places_ahead(pattern, model.place).first() else model.place
        :carry_on => places_ahead(model.pattern, model.place).first() else model.place
        :jump(target) => Int(target)
        :go_to_named => model.named else model.place
        else => model.place
      }

      reader.note_request(page_at(place), contents, pages, taken_over: none, never_away)
      model.ask_for(place, kept)
    }

    recent = model.verdicts.last_items(8)
    to_render = model.guesses.filter(guess => model.is_to_render(guess, kept)).map(page_at)
    expect reader.pattern == model.pattern
    expect reader.verdicts == recent
    expect reader.guesses.map(guess => guess.page) == model.guesses.map(page_at)
    expect [0, 1, 2, 3, 4].filter_map(rank => reader.pending_guess(rank)) == to_render
  }
}
