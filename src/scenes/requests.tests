// Requests for pages, and their queue for the helpers.
import exec { Script }
import tasks
import server/scenarios { wait }
import ./support/protocol { connect, expect_reply, receive }
import ./support/setup { with_daemon }
import ./support/steps { seconds_for }
import ./support/typesetter { pages_started }

with scenarios

test "pages are sent in the order that they were asked for" {
  with_daemon("", () => {
    expect_reply("page ann optics 12\npage ann optics 3\n", "ok 9\noptics 12ok 8\noptics 3")
  })
}

test "a bad line closes the connection, and starts no helper" {
  with_daemon("", () => {
    line = each(
      "",
      "page ann optics",
      "page ann -rf 1",
      "page ann optics 0",
      "next ann optics",
      "next -rf optics 1",
      "next ann optics 0",
      "next ann optics 1 2",
      "leave",
      "leave -rf",
      "leave ann bo",
      "x".repeat(2000),
    )
    expect receive(connect("{line}\npage ann optics 1\n"), 100) == "error bad request\n"
    expect not Exec.calls.any(call => call[0] == "typeset")
  })
}

test "a line that's never finished closes the connection" {
  with_daemon("", () => {
    began = Clock.monotonic()
    expect receive(connect("page ann opticu"), 100) == ""
    expect Clock.monotonic() - began < 70s
  })
}

test "a helper that fails, hangs or prints nothing gives an error, and never part of a page" {
  with_daemon("--timeout 10s", () => {
    (script, reason) = each(
      (Script { steps: [:stdout("half")], code: 3 }, "exited with 3"),
      (Script { steps: [:stdout("half"), :sleep(1h)], ignores_signals: true }, "took too long"),
      (Script {}, "printed nothing"),
      (Script { runnable: false }, "isn't a program"),
    )
    Exec.register("typeset", script, ["optics", "1"])
    expect_reply(
      "page ann optics 1\npage ann optics 9\n",
      "error the helper {reason}\nok 8\noptics 9",
    )
  })
}

test "requests take turns at the helpers, in the order that they came" {
  with_daemon("--helpers 2", () => {
    waits = tasks.map_index(5, i => {
      wait(50ms * i)
      seconds_for("reader-{i}", i + 1)
    })

    expect waits == [4, 4, 8, 8, 12]
  })
}

test "every helper can be at work at once" {
  with_daemon("--helpers 20", () => {
    expect tasks.map_index(20, i => seconds_for("reader-{i}", i + 1)) == List.filled(20, 4)
  })
}

test "pages are rendered in turn on one connection, and together on one each" {
  with_daemon("--helpers 4", () => {
    (connections, seconds) = each((1, 16), (4, 4))
    numbers = [1, 8, 15, 22]
    began = Clock.monotonic()
    _ = tasks.map_index(connections, i => {
      share = numbers[i * 4 / connections..(i + 1) * 4 / connections]
      expect_reply(
        share.map(number => "page ann optics {number}\n").join(""),
        share.map(number => "ok {"optics {number}".size}\noptics {number}").join(""),
      )
    })

    expect (Clock.monotonic() - began + 500ms).seconds() == seconds
  })
}

test "readers who ask for a page together share one rendering" {
  with_daemon("--helpers 2", () => {
    _ = simulate(only: [], () => tasks.map_index(3, i => seconds_for("reader-{i}", 7)))
    expect pages_started().words().list().sorted() == ["7", "8?"]
  })
}

test "a viewer that hangs up gives its helper to the next in line" {
  with_daemon("--helpers 1", () => {
    Net.close(connect("page ann optics 1\n"))
    expect seconds_for("bo", 2) == 4
  })
}
