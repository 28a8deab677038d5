// The text of the report.
import server/scenarios { wait }
import ./support/protocol { fetch_report }
import ./support/setup { with_daemon }
import ./support/steps { announce, read_pages, seconds_for }

with scenarios

test "the report says where pages came from, and what became of the guesses" {
  with_daemon("--helpers 1", () => {
    expect read_pages("bo", [1, 2]) == [4, 0]
    expect seconds_for("bo", 3) == 0  // 4 and 5 are guessed.
    expect seconds_for("bo", 4) == 4  // 5, 6 and 7 are guessed.
    wait(1m)
    announce("optics", 6)
    expect read_pages("ann", [3, 2]) == [0, 0]

    expect fetch_report() == """
      pages sent: 6
        guessed in time: 2 (33%)
        guess was under way: 1 (17%)
        rendered for an earlier request: 2 (33%)
        rendered on demand: 1 (17%)
      guesses started: 8
        paid off: 3 (38%)
        still open: 3 (38%)
        spoiled by edits: 2 (25%)
        wasted: 0 (0%)
      reader ann: backward, used 0 of the last 0 guesses
      reader bo: forward, used 3 of the last 3 guesses

      """
  })
}

test "a report before any request has no percentages" {
  with_daemon("", () => {
    report = fetch_report()
    expect report.contains("guesses started: 0\n  paid off: 0\n") and not report.contains("%")
  })
}
