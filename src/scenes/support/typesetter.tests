// Says what the simulated helpers print, and shows which of them were started and killed.
import exec { Script }
import server/scenarios

with scenarios

pub const huge_size = 5_000_000

pub fn huge_page() -> Text { "x".repeat(huge_size) }

// Makes the helper print `image` for a page, after four seconds.
pub fn set_page(chapter: Str, number: Int, image: Str) {
  Exec.register("typeset", Script { steps: [:sleep(4s), :stdout(image)] }, [chapter, "{number}"])
}

// Changes the text of every page. A helper that has already started still prints the earlier text.
pub fn save(text: Str) {
  for number in 1..=30 { set_page("optics", number, text) }
  for number in 1..20 { set_page("waves", number, text) }
}

// Makes the next helper for a page take that long, and then exit with that code.
pub fn set_next_run(number: Int, time: Duration, code: Int) {
  script = Script { steps: [:sleep(time), :stdout("optics {number}")], code }
  Exec.register_once("typeset", script, ["optics", "{number}"])
}

// The pages that a helper has been started for, in order, with a ? after those at low priority.
pub fn pages_started() -> Text {
  var pages = List<Text>()
  for at, call in Exec.calls {
    mark = if Exec.start_settings[at].priority == 19 { "?" } else { "" }
    if call[0] == "typeset" { pages.push("{call[2]}{mark}") }
  }

  pages.join(" ")
}

pub fn kills() -> Int { Exec.signals.count(signal => signal is :kill) }
