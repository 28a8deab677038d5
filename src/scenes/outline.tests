// Outlines that change, or that leave a page out.
import tasks
import server/scenarios { wait, write_file }
import ./support/protocol { expect_reply }
import ./support/setup { with_daemon, with_long_chapter }
import ./support/steps { begun_by_edit, leave, read_pages, record_of, seconds_for }
import ./support/typesetter { pages_started, set_page }

with scenarios

// Returns once the daemon has had time to read it.
fn set_outline(text: Str) {
  write_file("outline.txt", text)
  wait(5s)
}

test "a chapter is refused until the outline lists it, and a broken outline is ignored" {
  with_daemon("", () => {
    set_page("heat", 1, "heat 1")
    expect_reply("page ann heat 1\nedit heat 1\n", "error no such chapter\n".repeat(2))

    for text in ["heat 1\n", "heat one\n"] {
      set_outline(text)
      expect_reply("page ann heat 1\n", "ok 6\nheat 1")
    }
  })
}

test "a page past the outline's end of its chapter is still rendered" {
  with_daemon("", () => {
    set_page("optics", 31, "optics 31")
    expect seconds_for("ann", 31) == 4
  })
}

test "a new outline doesn't change which pages an edit has guessed again" {
  with_long_chapter(() => {
    _ = read_pages("ann", [1, 2, 3, 4])
    set_outline("optics 5\nwaves 20\n")
    expect begun_by_edit(2) == "5? 6? 7?"
  })
}

test "a request that's refused for its chapter doesn't bring its reader back" {
  with_long_chapter(() => {
    _ = read_pages("ann", [1])
    leave("ann")
    expect_reply("page ann zz 1\n", "error no such chapter\n")
    expect begun_by_edit(1) == ""
    expect record_of("ann") == "used 0 of the last 0 guesses, away"
  })
}

test "an edit counts though its chapter is out of the outline at the time" {
  with_long_chapter(() => {
    set_outline("optics 200\nwaves 9\n")
    set_page("waves", 9, "old")
    expect_reply("page ann waves 9\n", "ok 3\nold")
    leave("ann")

    set_outline("optics 200\n")
    set_page("waves", 9, "new")
    expect_reply("edit waves 1\n", "error no such chapter\n")

    set_outline("optics 200\nwaves 9\n")
    expect_reply("page ann waves 9\n", "ok 3\nnew")
  })
}

test "a page stays named while its chapter is out of the outline" {
  with_long_chapter(() => {
    set_outline("optics 200\nwaves 9\n")
    _ = read_pages("ann", [7])
    expect_reply("next ann waves 3\n", "ok 0\n")
    wait(10s)

    set_outline("optics 200\n")
    expect_reply("page ann waves 3\n", "error no such chapter\n")
    _ = read_pages("ann", [8])

    set_outline("optics 200\nwaves 9\n")
    expect pages_started() == "7 8? 3? 9?"
    tasks.limit_waits(500ms, () => expect_reply("page ann waves 3\n", "ok 7\nwaves 3"))
    wait(10s)
    expect pages_started() == "7 8? 3? 9? 4?" and Exec.calls[4][1] == "waves"
    expect record_of("ann") == "used 2 of the last 2 guesses"
  })
}
