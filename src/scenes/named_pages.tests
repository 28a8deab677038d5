// Pages that a viewer names with `next`.
import server/scenarios { CommandResult, run_command, wait }
import ./support/protocol { connect, expect_reply, expect_to_receive, fetch_report, receive_reply }
import ./support/setup { with_long_chapter, with_long_chapter_and }
import ./support/steps { begin_waiting, begun_by_edit, begun_by_next, read_pages, record_of }
import ./support/typesetter { kills, pages_started, set_next_run }

with scenarios

test "a named page is guessed at once, and counts as a guess in the report" {
  with_long_chapter(() => {
    _ = read_pages("ann", [7])
    expect begun_by_next(31) == "31?"
    expect read_pages("ann", [31]) == [0]
    expect fetch_report() == """
      pages sent: 2
        guessed in time: 1 (50%)
        guess was under way: 0 (0%)
        rendered for an earlier request: 0 (0%)
        rendered on demand: 1 (50%)
      guesses started: 3
        paid off: 1 (33%)
        still open: 2 (67%)
        spoiled by edits: 0 (0%)
        wasted: 0 (0%)
      reader ann: forward, used 1 of the last 1 guesses

      """
  })
}

test "a reader who works through a list only waits for the first page" {
  with_long_chapter(() => {
    _ = read_pages("ann", [1])
    for number in 11..=81 by 10 {
      _ = begun_by_next(number)
      expect read_pages("ann", [number]) == [0]
    }

    report = fetch_report()
    expect report.contains("guessed in time: 8 (89%)\n")
      and report.contains("guesses started: 17\n")
    expect record_of("ann") == "used 8 of the last 8 guesses"
  })
}

test "a page stays named through other pages and edits, until it's asked for" {
  with_long_chapter(() => {
    _ = read_pages("ann", [7])
    _ = begun_by_next(31)
    expect read_pages("ann", [8, 100]) == [0, 4]
    expect record_of("ann") == "used 1 of the last 2 guesses"
    expect begun_by_edit(20) == "31? 101?"
    expect read_pages("ann", [31]) == [0]
    expect record_of("ann") == "used 2 of the last 3 guesses"
    _ = read_pages("ann", [40])
    expect begun_by_edit(20) == "41?"
  })
}

test "a named page is guessed after a second look, and before the pattern's" {
  with_long_chapter_and("--helpers 1", () => {
    _ = read_pages("ann", [5])
    _ = begun_by_next(40)
    expect begun_by_edit(5, 20s) == "5? 40? 6?"
  })
}

test "a named page that's replaced is unused, unless it's still likely" {
  with_long_chapter(() => {
    _ = read_pages("ann", [7])
    earlier_kills = kills()
    expect begun_by_next(31, 1s) == "31?"
    expect begun_by_next(31, 1s) == "" and kills() == earlier_kills
    expect record_of("ann") == "used 0 of the last 0 guesses"
    expect begun_by_next(50, 1s) == "50?" and kills() == earlier_kills + 1
    expect record_of("ann") == "used 0 of the last 1 guesses"
    wait(10s)
    for (number, begun) in [(8, ""), (60, "60?")] {
      expect begun_by_next(number) == begun
      expect record_of("ann") == "used 0 of the last 2 guesses"
    }
  })
}

test "a named page that was cached, or whose guess failed, excuses no other guess" {
  with_long_chapter(() => {
    _ = read_pages("bo", [31])
    _ = read_pages("ann", [7])
    expect begun_by_next(31) == ""
    _ = read_pages("ann", [31])
    expect record_of("ann") == "used 0 of the last 1 guesses"
    set_next_run(50, 1s, code: 3)
    expect begun_by_next(50) == "50?"
    expect read_pages("ann", [50]) == [4]
    expect record_of("ann") == "used 0 of the last 2 guesses"
  })
}

test "a next for an unknown reader does nothing, and nor does one that's refused" {
  with_long_chapter(() => {
    expect_reply("next cy optics 5\nnext cy heat 5\n", "ok 0\nerror no such chapter\n")
    wait(10s)
    expect pages_started() == "" and not fetch_report().contains("reader")
    _ = read_pages("ann", [7])
    expect run_command("-s book.sock next ann optics 31") == CommandResult {}
    expect_reply(
      "next ann heat 5\nnext ann optics 0\n",
      "error no such chapter\nerror bad request\n",
    )
    wait(10s)
    expect begun_by_edit(20) == "31?"
    _ = read_pages("cy", [100])
    expect pages_started() == "7 8? 31? 31? 100 101?"
  })
}

test "a next takes its turn on its connection, and gets none if its viewer closes first" {
  with_long_chapter(() => {
    _ = read_pages("ann", [1])
    viewer = connect("page ann optics 9\nnext ann optics 31\n")
    wait(3s)
    expect pages_started() == "1 2? 9 10?"
    if each(false, true) {
      Net.close(viewer)
      wait(10s)
      expect pages_started() == "1 2? 9 10?"
    } else {
      expect_to_receive(viewer, "ok 8\noptics 9ok 0\n")
      wait(1s)
      expect pages_started() == "1 2? 9 10? 31?"
    }
  })
}

test "naming a page that's already likely doesn't repeat a guess that failed" {
  with_long_chapter(() => {
    for number in [8, 31] { set_next_run(number, 1s, code: 3) }
    _ = read_pages("ann", [7])
    for number in [8, 31, 31] { _ = begun_by_next(number) }
    expect pages_started() == "7 8? 31?"
    expect record_of("ann") == "used 0 of the last 0 guesses"
  })
}

test "a named page that has failed or left the cache is guessed again at its reader's next request" {
  has_failed = each(false, true)
  with_long_chapter_and("--helpers 4 --cache-mib {if has_failed { 1 } else { 0 }}", () => {
    _ = read_pages("ann", [7])
    if has_failed { set_next_run(31, 1s, code: 3) }
    expect begun_by_next(31) == "31?"
    _ = read_pages("ann", [100])
    expect pages_started() == "7 8? 31? 100 31? 101?"
    expect record_of("ann") == "used 0 of the last 1 guesses"
  })
}

test "a next brings nobody back, and its page is guessed once they return" {
  with_long_chapter_and("--helpers 4 --away-after 20s", () => {
    _ = read_pages("ann", [7])
    expect begun_by_next(31) == "31?"
    expect begun_by_next(50) == "" and begun_by_edit(20) == ""
    expect record_of("ann") == "used 0 of the last 1 guesses, away"
    _ = read_pages("ann", [8])
    expect pages_started() == "7 8? 31? 50? 9?"
  })
}

test "guessing stops for a viewer that keeps naming the wrong page, and starts when it's right" {
  with_long_chapter(() => {
    _ = read_pages("ann", [1])
    for number in 11..=61 by 10 { _ = begun_by_next(number) }
    expect pages_started() == "1 2? 11? 21? 31? 41? 51?"
    expect record_of("ann") == "used 0 of the last 5 guesses, guessing stopped"
    for number in 61..=101 by 10 {
      _ = begun_by_next(number)
      expect read_pages("ann", [number]) == [if number == 101 { 0 } else { 4 }]
    }
  })
}

test "a named page's guess that's taken over and fails is the only one to go unused" {
  with_long_chapter(() => {
    _ = read_pages("ann", [7])
    set_next_run(31, 10s, code: 3)
    _ = begun_by_next(31, 1s)
    viewer = begin_waiting("ann", 31)
    expect record_of("ann") == "used 1 of the last 1 guesses"
    expect receive_reply(viewer) == "optics 31"
    expect record_of("ann") == "used 0 of the last 1 guesses"
  })
}

test "a replaced page's helper goes on for another reader who has named it or is waiting for it" {
  with_long_chapter(() => {
    for reader in ["ann", "bo"] { _ = read_pages(reader, [7]) }
    _ = begun_by_next(31, 1s)
    is_waiting = each(false, true)
    viewer = connect(if is_waiting { "page bo optics 31\n" } else { "next bo optics 31\n" })
    wait(1s)
    expect begun_by_next(50) == "50?"
    expect receive_reply(viewer) == if is_waiting { "optics 31" } else { "" }
    expect read_pages("bo", [31]) == [0]
    expect pages_started() == if is_waiting { "7 8? 31? 32? 50?" } else { "7 8? 31? 50? 32?" }
    expect record_of("ann") == "used 0 of the last 1 guesses"
  })
}

test "a replaced page's guess turns to used if it's read while it's still cached" {
  with_long_chapter(() => {
    _ = read_pages("ann", [7])
    for number in [31, 50] { _ = begun_by_next(number) }
    expect read_pages("ann", [31]) == [0]
    expect record_of("ann") == "used 1 of the last 2 guesses"
  })
}

test "a named page's guess begins before the request that's sent along with it takes its turn" {
  with_long_chapter(() => {
    _ = read_pages("ann", [7])
    expect_reply("next ann optics 31\npage ann optics 31\n", "ok 0\nok 9\noptics 31")
    expect pages_started() == "7 8? 31? 32?"
  })
}
