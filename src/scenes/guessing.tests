// Which pages are guessed, how guesses yield to requests, and when guessing stops.
import exec { Script }
import tasks
import server/scenarios { wait }
import ./support/protocol { expect_reply, fetch_report }
import ./support/setup { with_daemon }
import ./support/steps { leave, read_pages, seconds_for }
import ./support/typesetter { pages_started }

with scenarios

test "once a pattern shows, pages are ready before they're asked for" {
  with_daemon("--helpers 2", () => {
    (numbers, waits): (List<Int>, List<Int>) = each(
      ([1, 2, 3, 4], [4, 0, 0, 0]),
      ([18, 17, 16, 15], [4, 4, 0, 0]),
      ([5, 12, 20, 26], [4, 4, 0, 0]),
      ([26, 20, 12, 5], [4, 4, 0, 0]),
    )
    expect read_pages("ann", numbers) == waits
  })
}

test "each reader has their own pattern" {
  with_daemon("--helpers 4", () => {
    (ann, bo) = tasks.all(() => read_pages("ann", [1, 2, 3]), () => read_pages("bo", [18, 17, 16]))
    expect ann == [4, 0, 0] and bo == [4, 4, 0]
  })
}

test "a request takes a guess's helper at once, and the guess is made later" {
  with_daemon("--helpers 1", () => {
    expect seconds_for("ann", 1) == 4
    wait(1s)
    expect seconds_for("bo", 9) == 4
    wait(1m)
    expect pages_started() == "1 2? 9 10? 2?"
  })
}

test "a request for the page that's being guessed keeps that work" {
  with_daemon("--helpers 1", () => {
    expect seconds_for("ann", 1) == 4
    wait(3s)
    expect seconds_for("ann", 2) == 1
  })
}

test "a request for a guessed page that no helper has begun runs at full priority" {
  with_daemon("--helpers 1", () => {
    expect seconds_for("ann", 1) == 4
    leave("ann")

    // Page 1 is kept, so page 2 is guessed and then asked for with no pause between.
    expect_reply("page ann optics 1\npage ann optics 2\n", "ok 8\noptics 1ok 8\noptics 2")
    expect pages_started() == "1 2? 2 3?"
    expect fetch_report().contains("guesses started: 2\n")
  })
}

test "a guess that fails, or doesn't fit in the cache, isn't repeated" {
  with_daemon("--helpers 1 --cache-mib 0", () => {
    Exec.register("typeset", Script { steps: [:stdout("2")], code: each(0, 1) }, ["optics", "2"])
    expect seconds_for("ann", 1) == 4
    wait(1m)
    expect pages_started() == "1 2?"
  })
}

test "a reader isn't told that a guess failed, but gets a rendering of their own" {
  with_daemon("--helpers 1", () => {
    Exec.register_once("typeset", Script { steps: [:sleep(2s)], code: 1 }, ["optics", "2"])
    expect seconds_for("ann", 1) == 4
    expect seconds_for("ann", 2) == 6
  })
}

test "guessing stops for a reader who jumps about, but not for others, and starts when they settle" {
  with_daemon("--helpers 2", () => {
    _ = read_pages("ann", [1, 22, 7, 28, 14, 3, 24, 9])
    expect pages_started() == "1 2? 22 23? 7 8? 28 29? 14 15? 3 24 9"
    expect fetch_report().contains("0 of the last 7 guesses, guessing stopped\n")
    expect read_pages("bo", [4, 5]) == [4, 0]

    expect read_pages("ann", [16, 17, 18, 19, 20, 21]) == [4, 4, 4, 4, 4, 0]
  })
}

test "guessing stops for a reader whose guesses are right, but are gone before they're asked for" {
  with_daemon("--helpers 4 --cache-mib 0", () => {
    expect read_pages("ann", [1, 2, 3, 4, 5, 6, 7]) == List.filled(7, 4)
    expect pages_started().ends_with("? 6 7")
    report = fetch_report()
    expect report.contains("paid off: 0 (0%)") and report.contains(", guessing stopped\n")
  })
}
