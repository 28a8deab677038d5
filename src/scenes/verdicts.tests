// Verdicts that turn, after a guess is taken over or its reader comes back for it.
import tasks
import server/scenarios { wait }
import ./support/protocol { fetch_report, receive_reply }
import ./support/setup { with_long_chapter }
import ./support/steps {
  announce, begin_waiting, expect_guess_counts, read_pages, record_of, seconds_for,
  take_over_page_2,
}
import ./support/typesetter { kills, pages_started, set_next_run }

with scenarios

test "a guess that's taken over counts as used, unless it then fails or runs out of time" {
  with_long_chapter(() => {
    (time, code, used, started) =
      each((10s, 0, 1, "1 2? 3?"), (10s, 3, 0, "1 2? 3? 2"), (1h, 0, 0, "1 2? 3? 2"))
    viewer = take_over_page_2(time, code)
    expect record_of("ann") == "used 1 of the last 1 guesses"
    expect receive_reply(viewer) == "optics 2"
    expect record_of("ann") == "used {used} of the last 1 guesses"
    expect pages_started() == started
  })
}

test "a guess that fails is unused for each reader who took it over, and for nobody else" {
  with_long_chapter(() => {
    set_next_run(2, 10s, code: 3)
    for reader in ["ann", "bo", "dee"] { _ = seconds_for(reader, 1) }
    readers = ["ann", "bo", "cy"]
    _ = simulate(only: [], () => tasks.map_index(3, i => seconds_for(readers[i], 2)))
    expect pages_started() == "1 2? 3? 2"
    for reader in ["ann", "bo"] { expect record_of(reader) == "used 0 of the last 1 guesses" }
    for reader in ["cy", "dee"] { expect record_of(reader) == "used 0 of the last 0 guesses" }
  })
}

test "guessing stops at once if a guess that was taken over is the fifth to go unused" {
  with_long_chapter(() => {
    set_next_run(42, 6s, code: 3)
    for number in [1, 11, 21, 31, 41] { expect seconds_for("ann", number) == 4 }
    viewer = begin_waiting("ann", 42)
    expect pages_started().ends_with(" 41 42? 43?")
    expect record_of("ann") == "used 1 of the last 5 guesses"

    earlier_kills = kills()
    wait(1500ms)  // The guess of 42 has failed, and that of 43 would still be running.
    expect kills() == earlier_kills + 1
    expect_guess_counts("still open: 4 (67%)", "spoiled by edits: 0 (0%)", "wasted: 2 (33%)")
    expect receive_reply(viewer) == "optics 42"
    expect pages_started().ends_with(" 41 42? 43? 42")
    expect record_of("ann") == "used 0 of the last 5 guesses, guessing stopped"
  })
}

test "a guess that's killed when its reader leaves stays used, though a later one fails" {
  with_long_chapter(() => {
    Net.close(take_over_page_2(10s, code: 0))
    wait(1s)
    set_next_run(2, 1s, code: 3)
    expect seconds_for("bo", 1) == 0
    wait(10s)
    expect pages_started() == "1 2? 3? 2?"
    expect record_of("ann") == "used 1 of the last 1 guesses"
    expect record_of("bo") == "used 0 of the last 0 guesses"
  })
}

test "a guess that outlives its reader's request, for another reader, is unused if it fails" {
  with_long_chapter(() => {
    viewer = take_over_page_2(10s, code: 3)
    expect seconds_for("bo", 1) == 0
    Net.close(viewer)
    wait(20s)
    expect pages_started() == "1 2? 3?"
    expect record_of("ann") == "used 0 of the last 1 guesses"
    expect record_of("bo") == "used 0 of the last 0 guesses"
  })
}

test "a guess that an edit kills after it's taken over stays used, though the next helper fails" {
  with_long_chapter(() => {
    viewer = take_over_page_2(10s, code: 0)
    set_next_run(2, 4s, code: 3)
    announce("optics", 2)
    expect record_of("ann") == "used 1 of the last 1 guesses"
    expect receive_reply(viewer) == "error the helper exited with 3"
    expect record_of("ann") == "used 1 of the last 1 guesses"
  })
}

test "a verdict that turns to unused keeps its place, and one that has left changes nothing" {
  with_long_chapter(() => {
    viewer = take_over_page_2(50s, code: 3)
    (last_read, used) = each((9, 7), (10, 8))
    for number in 3..=last_read { _ = seconds_for("ann", number) }
    expect record_of("ann") == "used 8 of the last 8 guesses"
    expect receive_reply(viewer) == "optics 2"
    expect record_of("ann") == "used {used} of the last 8 guesses"
    _ = seconds_for("ann", 10)
    expect record_of("ann") == "used 8 of the last 8 guesses"
  })
}

test "guesses that a glance back left unused are used once they're read, unless an edit came first" {
  with_long_chapter(() => {
    _ = read_pages("ann", [1, 2, 3, 4, 5, 4, 5])
    expect record_of("ann") == "used 4 of the last 7 guesses"
    is_edited = each(false, true)
    if is_edited { announce("optics", 7) }
    records = [6, 7, 8].map(number => {
      _ = read_pages("ann", [number])
      record_of("ann")
    })

    counts = if is_edited { [(5, 7), (6, 8), (6, 8)] } else { [(5, 7), (6, 7), (7, 7)] }
    expect records == counts.map(((used, all)) => "used {used} of the last {all} guesses")
  })
}

test "a reader who glances back after every fifth page only waits for the first" {
  with_long_chapter(() => {
    for page in 1..=40 {
      numbers: List<Int> = if page % 5 == 0 { [page, page - 1, page] } else { [page] }
      for number in numbers {
        expect read_pages("ann", [number]) == [if number == 1 { 4 } else { 0 }]
        expect not fetch_report().contains("guessing stopped")
      }
    }

    expect fetch_report().contains("started: 42\n  paid off: 39 (93%)\n")
    expect record_of("ann") == "used 5 of the last 8 guesses"
  })
}

test "coming back for a guess that went unused keeps guessing from stopping" {
  with_long_chapter(() => {
    _ = read_pages("ann", [1, 2, 3, 4, 50, 100])
    expect record_of("ann") == "used 3 of the last 7 guesses"
    expect read_pages("ann", [5]) == [0]
    expect record_of("ann") == "used 4 of the last 8 guesses"
  })
}

test "coming back for an unused guess starts guessing again at once" {
  with_long_chapter(() => {
    _ = read_pages("ann", [1, 11, 21, 31, 41, 11])
    expect record_of("ann") == "used 0 of the last 5 guesses, guessing stopped"
    expect read_pages("ann", [12, 13]) == [0, 0]
    expect record_of("ann") == "used 2 of the last 6 guesses"
  })
}

test "a guess that was killed stays unused, though its page is cached later" {
  with_long_chapter(() => {
    set_next_run(2, 1h, code: 0)
    _ = read_pages("ann", [1, 200])
    _ = read_pages("bo", [2])
    expect read_pages("ann", [2]) == [0]
    expect record_of("ann") == "used 0 of the last 1 guesses"
  })
}

test "a guess that went unused while it ran stays unused, though it's finished for another reader" {
  with_long_chapter(() => {
    set_next_run(2, 10s, code: 0)
    for reader in ["ann", "bo"] { _ = seconds_for(reader, 1) }
    expect read_pages("ann", [200, 2]) == [4, 0]
    expect record_of("ann") == "used 0 of the last 1 guesses"
    expect fetch_report().contains("guessed in time: 1 (25%)\n")
  })
}
