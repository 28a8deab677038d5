// What an edit drops and has guessed again, and second looks at a corrected page.
import tasks
import server/scenarios { wait }
import ./support/protocol { expect_reply, fetch_report, receive_reply }
import ./support/setup { with_daemon, with_long_chapter, with_long_chapter_and }
import ./support/steps {
  announce, begin_waiting, begun_by_edit, expect_guess_counts, leave, read_pages, record_of,
  seconds_for, take_over_page_2,
}
import ./support/typesetter { pages_started, set_next_run, set_page }

with scenarios

test "an edit drops its page and the rest of its chapter, and no other page" {
  with_daemon("--helpers 1", () => {
    expect_reply("page ann waves 20\n", "ok 8\nwaves 20")
    for number in [9, 10, 20] { expect seconds_for("ann", number) == 4 }

    set_page("waves", 20, "not sent")
    for number in [9, 10, 20] { set_page("optics", number, "new {number}") }
    announce("optics", 10)
    expect seconds_for("ann", 20, "new 20") == 4
    expect seconds_for("ann", 10, "new 10") == 4
    expect seconds_for("ann", 9) == 0
    expect_reply("page ann waves 20\n", "ok 8\nwaves 20")
  })
}

test "an edit restarts a page that a reader is waiting for" {
  with_daemon("--helpers 1", () => {
    (waited, _) = tasks.all(
      () => seconds_for("ann", 5, "new 5"),
      () => {
        wait(3s)
        set_page("optics", 5, "new 5")
        announce("optics", 2)
      },
    )
    expect waited == 7
  })
}

test "an edit cancels a guess, which is made again at once" {
  with_daemon("--helpers 1", () => {
    expect seconds_for("ann", 1) == 4
    wait(1s)
    set_page("optics", 2, "new 2")
    announce("optics", 2)
    wait(1s)
    expect pages_started() == "1 2? 2?"
    expect seconds_for("ann", 2, "new 2") == 3
  })
}

test "an edit earlier in the chapter has every guess made again, and gives no verdict" {
  with_long_chapter(() => {
    _ = read_pages("ann", [1, 2, 3, 4])
    set_page("optics", 5, "new 5")
    expect begun_by_edit(2) == "5? 6? 7?"
    expect record_of("ann") == "used 3 of the last 3 guesses"
    expect seconds_for("ann", 5, "new 5") == 0
    wait(10s)
    expect fetch_report() == """
      pages sent: 5
        guessed in time: 4 (80%)
        guess was under way: 0 (0%)
        rendered for an earlier request: 0 (0%)
        rendered on demand: 1 (20%)
      guesses started: 10
        paid off: 4 (40%)
        still open: 3 (30%)
        spoiled by edits: 3 (30%)
        wasted: 0 (0%)
      reader ann: forward, used 4 of the last 4 guesses

      """
  })
}

test "an edit has a likely page guessed that had failed or was cached, but not for one who left" {
  with_long_chapter(() => {
    set_next_run(2, 1s, code: 3)
    _ = read_pages("ann", [1])
    expect begun_by_edit(3) == ""
    expect begun_by_edit(2) == "2?"
    _ = read_pages("bo", [21])
    leave("bo")
    _ = read_pages("ann", [20])
    expect pages_started() == "1 2? 2? 21 22? 20"
    expect begun_by_edit(21) == "21?"
  })
}

test "a corrected page is guessed too, for a reader who looked at the last one" {
  with_long_chapter(() => {
    _ = read_pages("ann", [1])
    expect begun_by_edit(1) == "1? 2?"
    expect read_pages("ann", [1]) == [0]
    expect record_of("ann") == "used 1 of the last 1 guesses"
    expect begun_by_edit(1) == "1? 2?"
    expect read_pages("ann", [2]) == [0]
    expect record_of("ann") == "used 2 of the last 3 guesses"

    expect begun_by_edit(2) == "3?"
    expect read_pages("ann", [2]) == [4]
    expect record_of("ann") == "used 2 of the last 3 guesses"
    expect begun_by_edit(2) == "2? 3?"
  })
}

test "a second look comes on top of three guesses, and an earlier edit has it made again" {
  with_long_chapter(() => {
    _ = read_pages("ann", [1, 2, 3, 4])
    for number in [4, 4, 1] { expect begun_by_edit(number) == "4? 5? 6? 7?" }
    expect read_pages("ann", [4]) == [0]
    expect record_of("ann") == "used 4 of the last 4 guesses"
  })
}

test "a second look is the nearest guess, and gives way to a request like any other" {
  with_long_chapter_and("--helpers 1", () => {
    _ = read_pages("ann", [5])
    for _ in 0..2 { expect begun_by_edit(5, 1s) == "5?" }
    expect read_pages("bo", [200]) == [4]
    expect pages_started() == "5 6? 5? 5? 200 5? 6?"
    expect_guess_counts("still open: 2 (40%)", "spoiled by edits: 2 (40%)", "wasted: 1 (20%)")
    expect record_of("ann") == "used 0 of the last 0 guesses"
  })
}

test "an edit isn't a correction while its reader waits for that page" {
  with_long_chapter(() => {
    viewer = take_over_page_2(10s, code: 0)
    expect begun_by_edit(2) == "2 3?"
    expect receive_reply(viewer) == "optics 2"
    expect record_of("ann") == "used 1 of the last 1 guesses"
    expect begun_by_edit(2) == "2? 3?"
  })
}

test "an edit isn't a correction while somebody else waits for that page" {
  with_long_chapter(() => {
    _ = read_pages("ann", [2])
    expect begun_by_edit(1) == "3?"
    viewer = begin_waiting("bo", 2)
    expect begun_by_edit(2) == "2 3?"
    expect receive_reply(viewer) == "optics 2"
    _ = read_pages("ann", [3])
    expect record_of("ann") == "used 1 of the last 1 guesses"
    expect begun_by_edit(3) == "3? 4?"
  })
}

test "a second look is only on paper while guessing has stopped" {
  with_long_chapter(() => {
    _ = read_pages("ann", [1, 11, 21, 31, 41, 51])
    expect begun_by_edit(51) == ""
    expect read_pages("ann", [51]) == [4]
    leave("ann")
    expect record_of("ann") == "used 1 of the last 6 guesses, guessing stopped, away"
  })
}

test "a reader who corrects every page only waits for the first, whether or not they look again" {
  with_long_chapter(() => {
    looks_again = each(true, false)
    for number in 1..=12 {
      expect read_pages("ann", [number]) == [if number == 1 { 4 } else { 0 }]
      set_page("optics", number, "new")
      _ = begun_by_edit(number)
      if looks_again { expect seconds_for("ann", number, "new") == 0 }
    }
  })
}

test "everyone's nearest guess is begun before anyone's second, and the latest reader's first" {
  with_long_chapter_and("--helpers 1", () => {
    for (reader, first) in [("ann", 1), ("bo", 101)] {
      _ = read_pages(reader, [first, first + 1, first + 2, first + 3])
    }

    expect begun_by_edit(1, 1m) == "105? 5? 106? 6? 107? 7?"
  })
}
