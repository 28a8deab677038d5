// Readers who leave, or whose time runs out.
import exec { Script }
import server/scenarios { run_command, wait }
import ./support/protocol { connect, expect_to_receive, fetch_report, receive_reply }
import ./support/setup { with_long_chapter, with_long_chapter_and }
import ./support/steps {
  begun_by_edit, expect_guess_counts, leave, many, read_pages, record_of, seconds_for,
  take_over_page_2,
}
import ./support/typesetter { huge_page, kills, pages_started, set_next_run, set_page }

with scenarios

test "a guess is killed once all its readers have left, and goes on for them on paper" {
  with_long_chapter(() => {
    set_next_run(2, 1h, code: 0)
    for reader in ["ann", "bo"] { _ = seconds_for(reader, 1) }
    earlier_kills = kills()
    for _ in 0..2 { leave("ann") }
    wait(1s)
    expect kills() == earlier_kills
    leave("bo")
    wait(1s)
    expect kills() == earlier_kills + 1
    expect_guess_counts("still open: 0 (0%)", "spoiled by edits: 0 (0%)", "wasted: 1 (100%)")

    leave("cy")
    expect not fetch_report().contains("reader cy")
    expect begun_by_edit(2) == ""
    expect read_pages("ann", [2]) == [4]
    expect pages_started() == "1 2? 2 3?"
    expect record_of("ann") == "used 1 of the last 1 guesses"
    expect record_of("bo") == "used 0 of the last 0 guesses, away"
  })
}

test "a reader who leaves is still sent the page that they're waiting for, and pages stay cached" {
  with_long_chapter(() => {
    viewer = take_over_page_2(10s, code: 0)
    leave("ann")
    expect receive_reply(viewer) == "optics 2"
    expect pages_started() == "1 2? 3?"
    expect_guess_counts("still open: 0 (0%)", "spoiled by edits: 0 (0%)", "wasted: 1 (50%)")
    expect seconds_for("bo", 1) == 0
    expect record_of("ann") == "used 1 of the last 1 guesses, away"
  })
}

test "a leave takes its turn on its connection" {
  with_long_chapter(() => {
    viewer = connect("page ann optics 1\nleave ann\npage ann optics 9\nreport\nleave ann\n")
    for _ in 0..2 {
      wait(3s)
      expect record_of("ann").ends_with("guesses")
    }

    expect_to_receive(viewer, "ok 8\noptics 1ok 0\nok 8\noptics 9")
    expect receive_reply(viewer).ends_with("guesses\n")
    expect_to_receive(viewer, "ok 0\n")
    expect record_of("ann") == "used 0 of the last 1 guesses, away"
  })
}

test "a leave counts though its viewer closes without waiting for any reply" {
  with_long_chapter(() => {
    _ = seconds_for("ann", 1)
    ahead = each("", "edit optics 1\n", "page ann optics 9\n", many("page ann optics 9"))
    viewer = connect("{ahead}leave ann\n")
    if each(false, true) { Net.close(viewer) } else { Net.shutdown(viewer) }
    wait(1s)
    expect record_of("ann").ends_with(", away")
  })
}

test "a leave counts though its viewer is cut off, but not after a bad line" {
  with_long_chapter(() => {
    set_page("optics", 1, huge_page())
    (between, counts) = each(("", true), (many("report"), true), ("hello\n", false))
    viewer = connect("page ann optics 1\n{between}leave ann\n")
    wait(70s)
    expect record_of("ann").ends_with(", away") == counts
    Net.close(viewer)
  })
}

test "a reader's guess is killed when their time is up, though nothing more is sent" {
  (flag, time) = each(("--away-after 30s", 30s), ("", 10m))
  with_long_chapter_and("--helpers 4 --timeout 2h {flag}", () => {
    for number in [2, 22] { set_next_run(number, 1h, code: 0) }
    for reader in ["bo", "ann"] { _ = seconds_for(reader, 1) }
    _ = seconds_for("bo", 21)
    wait(6s)
    _ = seconds_for("bo", 21)  // Now bo has ten seconds more than ann.
    earlier_kills = kills()
    for count in 0..2 {
      wait(if count == 0 { time - 11s } else { 8s })
      expect kills() == earlier_kills + count
      wait(2s)
      expect kills() == earlier_kills + count + 1
    }

    expect record_of("ann") == "used 0 of the last 0 guesses, away"
    expect read_pages("ann", [2, 3]) == [4, 0]
    expect record_of("ann") == "used 2 of the last 2 guesses"
  })
}

test "a reader's time counts from their request's turn, and they get a page that takes longer" {
  with_long_chapter_and("--away-after 3s", () => {
    viewer = connect("page bo optics 9\npage ann optics 1\n")
    wait(6s)
    expect record_of("ann") == "used 0 of the last 0 guesses"
    expect_to_receive(viewer, "ok 8\noptics 9ok 8\noptics 1")
    expect record_of("ann") == "used 0 of the last 0 guesses, away"
  })
}

test "the time until a reader is away has to be positive, and can be huge" {
  with_long_chapter_and("--away-after 300000000h", () => {
    serve = "-s other.sock serve --outline outline.txt --helper typeset"
    expect run_command("{serve} --away-after {each("0s", "-1s", "soon")}").exit_code == 2
    expect read_pages("ann", [1, 2]) == [4, 0]
  })
}

test "an edit has a guess made again, but gives its reader no more time" {
  with_long_chapter_and("--helpers 4 --away-after 1s", () => {
    set_next_run(1, 0s, code: 0)
    Exec.register("typeset", Script { steps: [:sleep(1h)] }, ["optics", "2"])
    asked_at = Clock.monotonic()
    _ = seconds_for("ann", 1)
    wait(asked_at + 500ms - Clock.monotonic())
    expect begun_by_edit(2, 100ms) == "2?"
    earlier_kills = kills()
    wait(asked_at + 950ms - Clock.monotonic())
    expect kills() == earlier_kills
    wait(150ms)
    expect kills() == earlier_kills + 1
    expect begun_by_edit(1) == ""
    expect record_of("ann") == "used 0 of the last 0 guesses, away"
  })
}
