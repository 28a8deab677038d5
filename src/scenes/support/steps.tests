// What readers and editors do in scenes on several subjects.
import net
import server/scenarios { wait }
import ./protocol { connect, expect_reply, fetch_report }
import ./typesetter { pages_started, set_next_run }

// How long a reader waits for a page of "optics", to the nearest second.
pub fn seconds_for(reader: Str, number: Int, image: Str = "") -> Int {
  began = Clock.monotonic()
  expected = if image.is_empty() { "optics {number}" } else { "{image}" }
  expect_reply("page {reader} optics {number}\n", "ok {expected.size}\n{expected}")
  (Clock.monotonic() - began + 500ms).seconds()
}

// Spends ten seconds on each page, and returns how long each one took to arrive.
pub fn read_pages(reader: Str, numbers: [Int]) -> List<Int> {
  numbers.map(number => {
    waited = seconds_for(reader, number)
    wait(10s)
    waited
  })
}

// Returns the connection that's waiting for the page, a second after asking.
pub fn begin_waiting(reader: Str, number: Int) -> net.Conn {
  viewer = connect("page {reader} optics {number}\n")
  wait(1s)
  viewer
}

// Ann fetches page 1, and asks for page 2 while its guess is running.
pub fn take_over_page_2(time: Duration, code: Int) -> net.Conn {
  set_next_run(2, time, code)
  expect seconds_for("ann", 1) == 4
  begin_waiting("ann", 2)
}

pub fn expect_kept_page_soon(text: Str) {
  wait(500ms)
  _ = seconds_for("bo", 24, text)
}

pub fn announce(chapter: Str, number: Int) { expect_reply("edit {chapter} {number}\n", "ok 0\n") }

pub fn leave(reader: Str) { expect_reply("leave {reader}\n", "ok 0\n") }

// Announces an edit, and returns the pages that are begun in the next `time`.
pub fn begun_by_edit(number: Int, time: Duration = 10s) -> Text {
  earlier = pages_started()
  announce("optics", number)
  wait(time)
  pages_started()[earlier.size..].trim()
}

// Names ann's next page, and returns the pages that are begun in the next `time`.
pub fn begun_by_next(number: Int, time: Duration = 10s) -> Text {
  earlier = pages_started()
  expect_reply("next ann optics {number}\n", "ok 0\n")
  wait(time)
  pages_started()[earlier.size..].trim()
}

// Either 3,000 of a request, or more bytes of it than the daemon reads ahead.
pub fn many(request: Str) -> Text {
  if each(false, true) {
    "{request.pad_end(1023)}\n".repeat(280)
  } else {
    "{request}\n".repeat(3000)
  }
}

// What the report says of a reader who is going forward.
pub fn record_of(reader: Str) -> Text {
  lines = fetch_report().lines().map(line => "{line}")
  lines.filter_map(line => line.strip_prefix("reader {reader}: forward, ")).join("\n")
}

pub fn expect_guess_counts(open: Str, spoiled: Str, wasted: Str) {
  expect fetch_report().contains("  {open}\n  {spoiled}\n  {wasted}\n")
}
