// What the cache keeps, and how large it has to be.
import server/scenarios { wait, write_file }
import ./support/protocol { expect_reply, fetch_report }
import ./support/setup { start_daemon, with_book, with_daemon }
import ./support/steps { announce, seconds_for }
import ./support/typesetter { set_page }

with scenarios

test "a page is sent even if the cache has no room for it" {
  with_daemon("--cache-mib 0", () => {
    expect seconds_for("ann", 1) == 4
    expect seconds_for("ann", 1) == 4
  })
}

test "the cache holds as many mebibytes as it was given, and no more" {
  with_daemon("--cache-mib 1", () => {
    // The guesses fail, so they take no room.
    for number in [2, 11] { set_page("optics", number, "") }
    (first, second) = ("1".repeat(1 << 19), "2".repeat((1 << 19) + each(0, 1)))
    set_page("optics", 1, first)
    set_page("optics", 10, second)
    _ = seconds_for("ann", 1, first)
    _ = seconds_for("bo", 10, second)
    expect (seconds_for("ann", 1, first) == 0) == (first.size + second.size == 1 << 20)
  })
}

test "a reader going forward needs room for five pages, and each further reader for six" {
  (readers, needed) = each((1, 5), (2, 11))
  room = each(needed, needed - 1)
  with_book(() => {
    image = "x".repeat((1 << 20) / room)
    write_file("outline.txt", "optics 200\n")
    for number in 1..=30 { set_page("optics", number, image) }
    _ = start_daemon("--helpers 4 --cache-mib 1")
    for number in 1..=10 {
      for i in 0..readers {
        _ = seconds_for("reader-{i}", 15 * i + number, image)
        wait(10s)
      }
    }

    expect fetch_report().contains("wasted: 0 ") == (room == needed)
  })
}

test "a reader who corrects needs room for six pages, and each further reader for seven" {
  (readers, needed) = each((1, 6), (2, 13))
  room = each(needed, needed - 1)
  with_book(() => {
    image = "x".repeat((1 << 20) / room)
    write_file("outline.txt", "optics 200\nwaves 200\n")
    chapters = ["optics", "waves"].first_items(readers)
    for chapter in chapters {
      for number in 1..=12 { set_page(chapter, number, image) }
    }

    _ = start_daemon("--helpers 4 --cache-mib 1")
    for number in 1..=9 {
      // They correct one page, and look at it again.
      for step in 0..(if number == 4 { 3 } else { 1 }) {
        for chapter in chapters {
          if step == 1 {
            announce(chapter, number)
          } else {
            expect_reply("page {chapter}-reader {chapter} {number}\n", "ok {image.size}\n{image}")
          }

          wait(10s)
        }
      }
    }

    expect fetch_report().contains("wasted: 0 ") == (room == needed)
  })
}
