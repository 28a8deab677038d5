// Says how often guessing has paid off since the daemon started.
import ./reader { Reader }

// Why there was a page to send. Only the first reply from a rendering gets the credit for it.
pub table Source | label: Str {
  ready_guess    | "guessed in time"
  running_guess  | "guess was under way"
  reused         | "rendered for an earlier request"
  on_demand      | "rendered on demand"
}

pub data Report {
  sent: Map<Source, Int>,
  guesses_started: Int,
  guesses_open: Int,     // These are running, or in the cache and not yet asked for.
  guesses_spoiled: Int,  // These were open when an edit threw them away.
  readers: List<Reader>,
}

fn Report.count(self, source: Source) -> Int { @sent.get(source) else 0 }

pub fn Report.text(self) -> Text {
  pages = Source.all.sum(source => @count(source))
  var text = "pages sent: {pages}\n"
  for source in Source.all { text.add(share_line(source.label, @count(source), pages)) }

  paid_off = @count(:ready_guess) + @count(:running_guess)
  wasted = @guesses_started - paid_off - @guesses_open - @guesses_spoiled
  text.add("guesses started: {@guesses_started}\n")
  text.add(share_line("paid off", paid_off, @guesses_started))
  text.add(share_line("still open", @guesses_open, @guesses_started))
  text.add(share_line("spoiled by edits", @guesses_spoiled, @guesses_started))
  text.add(share_line("wasted", wasted, @guesses_started))

  for known in @readers.sorted_by(known => known.name[..]) { text.add(reader_line(known)) }
  text
}

fn share_line(label: Str, part: Int, whole: Int) -> Text {
  if whole == 0 { return "  {label}: {part}\n" }
  "  {label}: {part} ({(part * 100 + whole / 2) / whole}%)\n"
}

fn reader_line(known: Reader) -> Text {
  used = known.verdicts.count(verdict => verdict is :used(_))
  record = "used {used} of the last {known.verdicts.size} guesses"
  stopped = if known.is_guessing_stopped() { ", guessing stopped" } else { "" }
  away = if known.is_away { ", away" } else { "" }
  "reader {known.name}: {known.pattern.label}, {record}{stopped}{away}\n"
}
