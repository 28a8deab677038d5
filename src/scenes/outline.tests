// Outlines that change, or that leave a page out.
import server/scenarios { wait, write_file }
import ./support/protocol { expect_reply }
import ./support/setup { with_daemon, with_long_chapter }
import ./support/steps { begun_by_edit, read_pages, seconds_for }
import ./support/typesetter { set_page }

with scenarios

test "a chapter is refused until the outline lists it, and a broken outline is ignored" {
  with_daemon("", () => {
    set_page("heat", 1, "heat 1")
    expect_reply("page ann heat 1\nedit heat 1\n", "error no such chapter\n".repeat(2))

    for text in ["heat 1\n", "heat one\n"] {
      write_file("outline.txt", text)
      wait(5s)
      expect_reply("page ann heat 1\n", "ok 6\nheat 1")
    }
  })
}

test "a page past the outline's end of its chapter is still rendered" {
  with_daemon("", () => {
    set_page("optics", 31, "optics 31")
    expect seconds_for("ann", 31) == 4
  })
}

test "a new outline doesn't change which pages an edit has guessed again" {
  with_long_chapter(() => {
    _ = read_pages("ann", [1, 2, 3, 4])
    write_file("outline.txt", "optics 5\nwaves 20\n")
    wait(5s)
    expect begun_by_edit(2) == "5? 6? 7?"
  })
}
