// Edits take effect whatever else is on their connection, and however it ends.
import exec { Script }
import net
import server/scenarios { wait }
import ./support/protocol {
  connect, expect_reply, expect_to_receive, receive, receive_arrived, receive_reply, send,
}
import ./support/setup { start_daemon, with_book, with_kept_page }
import ./support/steps { announce, expect_kept_page_soon, many, seconds_for }
import ./support/typesetter { huge_page, huge_size, pages_started, save, set_page }

with scenarios

test "edits that are sent together all take effect, though their replies are never read" {
  with_kept_page(() => {
    save("new")
    Net.close(connect("edit waves 1\nedit optics 1\n"))
    expect_kept_page_soon("new")
  })
}

test "an edit takes effect at once, and only once, while its own connection waits for a page" {
  with_kept_page(() => {
    viewer = connect("page ann optics 10\n")
    wait(1s)
    save("new")
    send(viewer, "edit optics 10\n")
    expect_kept_page_soon("new")
    expect_to_receive(viewer, "ok 3\nnewok 0\n")
    expect seconds_for("bo", 24, "new") == 0
    expect pages_started().words().list().count(page => page == "24") == 2
  })
}

test "an edit takes effect though its viewer then closes, and the waiting request is withdrawn" {
  with_kept_page(() => {
    viewer = connect("page ann optics 10\n")
    wait(1s)
    save("new")
    send(viewer, "edit optics 10\n")
    if each(false, true) {
      Net.close(viewer)
    } else {
      Net.shutdown(viewer)
      expect receive(viewer, 100) == ""
    }

    expect_kept_page_soon("new")
  })
}

test "an edit takes effect while an earlier reply is unread" {
  with_kept_page(() => {
    viewer = connect("page ann waves 20\n")
    wait(5s)
    save("new")
    send(viewer, "edit optics 1\n")
    reads_on = each(true, false)
    if not reads_on { Net.close(viewer) }
    expect_kept_page_soon("new")
    if reads_on {
      expect_to_receive(viewer, "ok {huge_size}\n{huge_page()}ok 0\n")
    }
  })
}

test "an edit takes effect at once behind 100 requests" {
  with_kept_page(() => {
    viewer = connect("page ann waves 10\n".repeat(100))
    wait(1s)
    save("new")
    send(viewer, "edit optics 1\n")
    expect_kept_page_soon("new")
    expect_to_receive(viewer, "ok 3\nold".repeat(100) + "ok 0\n")
  })
}

test "closing doesn't lose an edit behind many requests" {
  with_kept_page(() => {
    save("new")
    Net.close(connect(many("page ann waves 10") + "edit optics 1\n"))
    expect_kept_page_soon("new")
  })
}

test "an edit after a bad line doesn't count" {
  with_kept_page(() => {
    save("new")
    viewer = connect("page ann waves 10\nhello\nedit optics 1\n")
    expect receive(viewer, 100) == "ok 3\nnewerror bad request\n"
    expect_kept_page_soon("old")
  })
}

test "an edit without its newline doesn't count" {
  with_kept_page(() => {
    save("new")
    Net.close(connect("edit optics 1"))
    expect_kept_page_soon("old")
  })
}

// What a viewer may do around an edit. The lines between two pauses are sent in one write.
type Move =
  | ask(Repeats)
  | fill_queue
  | ask_large
  | edit_other
  | report
  | bad_line
  | long_line
  | pause

type Repeats = Int where 1 <= it <= 150
type Moves = List<Move> where it.size <= 4
type Ending = reads_on | walks_away | closes | closes_sending_side

const large_size = 100_000  // This is more than a simulated socket holds.

type Viewer {
  socket: net.Conn,
  unsent: Text = "",
  replies: List<Text> = [],  // What it's owed. Only the start of a report is listed.
  sent_bytes: Int = 0,
  has_sent_bad_line: Bool = false,
}

fn Viewer.request(edit self, line: Str, reply: Str) {
  @unsent.add("{line}\n")
  @sent_bytes += line.size + 1
  if not @has_sent_bad_line { @replies.push(reply) }
  if reply == "error bad request" { @has_sent_bad_line = true }
}

fn Viewer.flush(edit self) {
  expect Net.write(@socket, @unsent) is :sent or @has_sent_bad_line
  @unsent.clear()
}

fn Viewer.play(edit self, move: Move) {
  match move {
    :ask(repeats) => for _ in 0..repeats { @request("page ann waves 10", "waves 10") }
    :fill_queue => while @sent_bytes < 256 << 10 {
      @request("page ann waves 10".pad_end(1024), "waves 10")
    }
    :ask_large => @request("page ann waves 19", "x".repeat(large_size))
    :edit_other => @request("edit waves 1", "")
    :report => @request("report", "pages sent")
    :bad_line => @request("hello", "error bad request")
    :long_line => @request("report".pad_end(1025), "error bad request")
    :pause => {
      @flush()
      wait(3s)
    }
  }
}

test "an edit takes effect once, unless it follows a bad line, whatever else its viewer does" (
  before: Moves,
  after: Moves,
  ending: Ending,
) {
  with_kept_page(() => {
    set_page("waves", 10, "waves 10")
    set_page("waves", 19, "x".repeat(large_size))
    set_page("optics", 24, "new")
    var viewer = Viewer { socket: connect("") }
    for move in before { viewer.play(move) }
    text = if viewer.has_sent_bad_line { "old" } else { "new" }
    is_near = viewer.sent_bytes < 256 << 10
    viewer.request("edit optics 1", "")
    for move in after { viewer.play(move) }
    viewer.flush()

    if ending is :closes { Net.close(viewer.socket) }
    if ending is :closes_sending_side { Net.shutdown(viewer.socket) }
    is_due = is_near or ending is :closes | :closes_sending_side
    if is_due { expect_kept_page_soon(text) }

    if ending is :reads_on {
      for reply in viewer.replies { expect receive_reply(viewer.socket).cut(':').0 == reply }
    }

    wait(2m)
    waited = seconds_for("bo", 24, text)
    expect waited == 0 or not is_due
  })
}

test "a page that's kept isn't sent ahead of an edit that came with its request" {
  with_kept_page(() => {
    save("new")
    expect_reply("page bo optics 24\nedit optics 1\n", "ok 3\nnewok 0\n")
  })
}

test "a viewer that stops reading is cut off, and an edit far back still takes effect" {
  with_kept_page(() => {
    save("new")
    viewer = connect(many("page ann waves 20") + "edit optics 1\n")
    wait(70s)
    expect_kept_page_soon("new")
    expect receive(viewer, huge_size, is_cut_off: true).size < huge_size
  })
}

test "a line may come in pieces, and its time limit doesn't cut short an earlier request" {
  with_kept_page(() => {
    save("new")
    Exec.register("typeset", Script { steps: [:sleep(100s), :stdout("slow")] }, ["waves", "10"])
    viewer = connect("page ann waves 10\nedit optics 2")
    wait(90s)
    expect_kept_page_soon("old")
    send(viewer, "0\n")
    expect_kept_page_soon("new")
    expect_to_receive(viewer, "ok 4\nslowok 0\n")
  })
}

test "a viewer that closes its sending side still gets the replies that are ready" {
  with_kept_page(() => {
    viewer = connect("edit waves 1\npage bo optics 24\npage ann waves 10\nedit waves 1\n")
    Net.shutdown(viewer)
    expect receive(viewer, 100) == "ok 0\nok 3\nold"
  })
}

// A viewer asks for a page until its socket is full of replies that are `reply_size` long. After an
// edit, every reply of which no byte had arrived has to have the new text.
fn expect_only_begun_replies_are_old(reply_size: Int, is_own_edit: Bool) {
  with_kept_page(() => {
    size = reply_size - "ok {reply_size}\n".size
    set_page("waves", 10, "o".repeat(size))
    count = large_size / reply_size + 1
    viewer = connect("page ann waves 10\n".repeat(count))
    wait(10s)
    set_page("waves", 10, "n".repeat(size))
    if is_own_edit { send(viewer, "edit waves 1\n") } else { announce("waves", 1) }
    wait(1s)

    arrived = receive_arrived(viewer)
    replies = arrived + receive(viewer, count * reply_size - arrived.size)
    begun = arrived.size.ceil_div(reply_size)
    texts = replies.split('\n').list()[1..=count].map(body => body.first_bytes(1)).join("")
    expect texts == "o".repeat(begun) + "n".repeat(count - begun)
  })
}

test "an edit takes back a page that a full socket has kept from beginning" {
  expect_only_begun_replies_are_old(32_768, is_own_edit: false)
}

type Doublings = Int where 0 <= it <= 5
type Slack = Int where -2 <= it <= 2

// These sizes fill the socket at, just before or just after the end of a reply.
test "only the replies that had begun are old, wherever a socket fills and whoever edits" (
  doublings: Doublings,
  slack: Slack,
  is_own_edit: Bool,
) {
  expect_only_begun_replies_are_old((2048 << doublings) + slack, is_own_edit)
}

test "closing the sending side brings an edit forward, and the reply that has begun is finished" {
  with_kept_page(() => {
    viewer = connect("page ann waves 20\n" + many("page ann waves 10"))
    wait(5s)
    save("new")
    send(viewer, "edit optics 1\n")
    Net.shutdown(viewer)
    expect_kept_page_soon("new")
    expect receive(viewer, 2 * huge_size) == "ok {huge_size}\n{huge_page()}"
  })
}

// The daemon gives up on an unfinished line after 60 s, and on an unread reply 2 s later than that.
test "an edit takes effect unless its write fails, however late the daemon cuts its viewer off" {
  with_kept_page(() => {
    (start, limit) = each(("edit op", 60s), ("page ann waves 20\nedit op", 66s))
    viewer = connect(start)
    wait(limit + each(-200ms, 20ms, 100ms, 400ms, 1s, 3s))
    save("new")
    is_sent = Net.write(viewer, "tics 1\n") is :sent
    expect_kept_page_soon(if is_sent { "new" } else { "old" })
  })
}

test "a daemon that's stopping sends no page, since it no longer hears of every edit" {
  with_book(() => {
    daemon = start_daemon("")
    (viewer, editor) = (connect("page ann optics 10\n"), connect(""))
    wait(2s)
    daemon.signal(:term)
    wait(100ms)
    save("new")
    is_restarted = each(true, false)
    if is_restarted {
      _ = start_daemon("")
      expect_to_receive(connect("edit optics 1\n"), "ok 0\n")
    } else {
      // The listener may have let go of this connection, or do so after one request.
      for line in ["edit waves 1\n", "edit optics 1\n"] {
        _ = Net.write(editor, line)
        wait(100ms)
      }
    }

    expect receive(viewer, 100) == "error the daemon is shutting down\n"
  })
}
