// These tests run the real main, with simulated sockets, helpers and time.
import exec { Script }
import net
import random
import tasks
import server/scenarios { CommandResult, run_command, wait }
import ./scenes/support/machine { Computer, Typesetter }
import ./scenes/support/protocol {
  connect, expect_reply, expect_to_receive, fetch_report, receive, receive_arrived, receive_reply,
  send,
}
import ./scenes/support/setup {
  start_daemon, with_book, with_daemon, with_kept_page, with_long_chapter, with_long_chapter_and,
}
import ./scenes/support/steps {
  announce, expect_kept_page_soon, many, read_pages, record_of, seconds_for, take_over_page_2,
}
import ./scenes/support/typesetter { huge_page, huge_size, pages_started, save, set_page }

with scenarios

test "the daemon doesn't start with a broken outline or a missing helper" {
  scenarios.run(main, autostart: false, files: [("good", "heat 1"), ("bad", "heat")], () => {
    Exec.only_scripts = true
    broken = run_command("-s book.sock serve --outline bad --helper typeset")
    expect broken.exit_code == 2 and broken.stderr.contains(`"bad": line 1: expected NAME PAGES`)
    missing = run_command("-s book.sock serve --outline good --helper typeset")
    expect missing.exit_code == 2 and missing.stderr.contains("can't run the helper")
  })
}

test "the report says where pages came from, and what became of the guesses" {
  with_daemon("--helpers 1", () => {
    expect read_pages("bo", [1, 2]) == [4, 0]
    expect seconds_for("bo", 3) == 0  // 4 and 5 are guessed.
    expect seconds_for("bo", 4) == 4  // 5, 6 and 7 are guessed.
    wait(1m)
    announce("optics", 6)
    expect read_pages("ann", [3, 2]) == [0, 0]

    expect fetch_report() == """
      pages sent: 6
        guessed in time: 2 (33%)
        guess was under way: 1 (17%)
        rendered for an earlier request: 2 (33%)
        rendered on demand: 1 (17%)
      guesses started: 8
        paid off: 3 (38%)
        still open: 3 (38%)
        spoiled by edits: 2 (25%)
        wasted: 0 (0%)
      reader ann: backward, used 0 of the last 0 guesses
      reader bo: forward, used 3 of the last 3 guesses

      """
  })
}

test "a report before any request has no percentages" {
  with_daemon("", () => {
    report = fetch_report()
    expect report.contains("guesses started: 0\n  paid off: 0\n") and not report.contains("%")
  })
}

test "the commands fetch a page, announce an edit and print the report" {
  with_daemon("", () => {
    expect run_command("-s book.sock page ann optics 3") == CommandResult { stdout: "optics 3" }
    set_page("optics", 3, "new 3")
    expect run_command("-s book.sock edit optics 3") == CommandResult {}
    expect run_command("-s book.sock page ann optics 3") == CommandResult { stdout: "new 3" }
    expect run_command("-s book.sock report").stdout.starts_with("pages sent: 2\n")
  })
}

test "the command says that a reader has left" {
  with_long_chapter(() => {
    _ = seconds_for("ann", 1)
    expect run_command("-s book.sock leave ann") == CommandResult {}
    expect record_of("ann") == "used 0 of the last 0 guesses, away"
  })
}

test "a command that fails prints no page, and says why" {
  with_daemon("", () => {
    expect run_command("-s book.sock edit heat 1")
      == CommandResult { exit_code: 1, stderr: "previews: no such chapter\n" }
    expect run_command("-s book.sock next ann heat 1")
      == CommandResult { exit_code: 1, stderr: "previews: no such chapter\n" }
    expect run_command("-s book.sock next ann optics 0").exit_code == 2
    expect run_command("-s other.sock report").exit_code == 1
    expect run_command("-s book.sock page ann ../optics 1").exit_code == 2
  })
}

test "whenever an edit comes, nobody who is waiting or asks later is sent the old page" {
  with_daemon("--helpers 2", () => {
    edit_time = each(2s, 3900ms, 4s, 4010ms, 5s)
    replies = simulate(only: [], () => tasks.map_index(3, i => {
      if i == 0 {
        wait(edit_time)
        for number in [1, 2] { set_page("optics", number, "edited {number}") }
        announce("optics", 1)
        acknowledged = Clock.monotonic()
        expect_reply("page cy optics 2\n", "ok 8\nedited 2")
        return ("", acknowledged)
      }

      (receive(connect("page reader-{i} optics {i}\n"), 13), Clock.monotonic())
    }))

    // An old page is only allowed if it was already on its way, which takes moments at most.
    for number in 1..=2 {
      (reply, arrived) = replies[number]
      if reply != "ok 8\nedited {number}" {
        expect reply == "ok 8\noptics {number}" and arrived < replies[0].1 + 500ms
      }
    }
  })
}

test "edits that are sent together all take effect, though their replies are never read" {
  with_kept_page(() => {
    save("new")
    Net.close(connect("edit waves 1\nedit optics 1\n"))
    expect_kept_page_soon("new")
  })
}

test "an edit takes effect at once, and only once, while its own connection waits for a page" {
  with_kept_page(() => {
    viewer = connect("page ann optics 10\n")
    wait(1s)
    save("new")
    send(viewer, "edit optics 10\n")
    expect_kept_page_soon("new")
    expect_to_receive(viewer, "ok 3\nnewok 0\n")
    expect seconds_for("bo", 24, "new") == 0
    expect pages_started().words().list().count(page => page == "24") == 2
  })
}

test "an edit takes effect though its viewer then closes, and the waiting request is withdrawn" {
  with_kept_page(() => {
    viewer = connect("page ann optics 10\n")
    wait(1s)
    save("new")
    send(viewer, "edit optics 10\n")
    if each(false, true) {
      Net.close(viewer)
    } else {
      Net.shutdown(viewer)
      expect receive(viewer, 100) == ""
    }

    expect_kept_page_soon("new")
  })
}

test "an edit takes effect while an earlier reply is unread" {
  with_kept_page(() => {
    viewer = connect("page ann waves 20\n")
    wait(5s)
    save("new")
    send(viewer, "edit optics 1\n")
    reads_on = each(true, false)
    if not reads_on { Net.close(viewer) }
    expect_kept_page_soon("new")
    if reads_on {
      expect_to_receive(viewer, "ok {huge_size}\n{huge_page()}ok 0\n")
    }
  })
}

test "an edit takes effect at once behind 100 requests" {
  with_kept_page(() => {
    viewer = connect("page ann waves 10\n".repeat(100))
    wait(1s)
    save("new")
    send(viewer, "edit optics 1\n")
    expect_kept_page_soon("new")
    expect_to_receive(viewer, "ok 3\nold".repeat(100) + "ok 0\n")
  })
}

test "closing doesn't lose an edit behind many requests" {
  with_kept_page(() => {
    save("new")
    Net.close(connect(many("page ann waves 10") + "edit optics 1\n"))
    expect_kept_page_soon("new")
  })
}

test "an edit after a bad line doesn't count" {
  with_kept_page(() => {
    save("new")
    viewer = connect("page ann waves 10\nhello\nedit optics 1\n")
    expect receive(viewer, 100) == "ok 3\nnewerror bad request\n"
    expect_kept_page_soon("old")
  })
}

test "an edit without its newline doesn't count" {
  with_kept_page(() => {
    save("new")
    Net.close(connect("edit optics 1"))
    expect_kept_page_soon("old")
  })
}

// What a viewer may do around an edit. The lines between two pauses are sent in one write.
type Move =
  | ask(Repeats)
  | fill_queue
  | ask_large
  | edit_other
  | report
  | bad_line
  | long_line
  | pause

type Repeats = Int where 1 <= it <= 150
type Moves = List<Move> where it.size <= 4
type Ending = reads_on | walks_away | closes | closes_sending_side

const large_size = 100_000  // This is more than a simulated socket holds.

type Viewer {
  socket: net.Conn,
  unsent: Text = "",
  replies: List<Text> = [],  // What it's owed. Only the start of a report is listed.
  sent_bytes: Int = 0,
  has_sent_bad_line: Bool = false,
}

fn Viewer.request(edit self, line: Str, reply: Str) {
  @unsent.add("{line}\n")
  @sent_bytes += line.size + 1
  if not @has_sent_bad_line { @replies.push(reply) }
  if reply == "error bad request" { @has_sent_bad_line = true }
}

fn Viewer.flush(edit self) {
  expect Net.write(@socket, @unsent) is :sent or @has_sent_bad_line
  @unsent.clear()
}

fn Viewer.play(edit self, move: Move) {
  match move {
    :ask(repeats) => for _ in 0..repeats { @request("page ann waves 10", "waves 10") }
    :fill_queue => while @sent_bytes < 256 << 10 {
      @request("page ann waves 10".pad_end(1024), "waves 10")
    }
    :ask_large => @request("page ann waves 19", "x".repeat(large_size))
    :edit_other => @request("edit waves 1", "")
    :report => @request("report", "pages sent")
    :bad_line => @request("hello", "error bad request")
    :long_line => @request("report".pad_end(1025), "error bad request")
    :pause => {
      @flush()
      wait(3s)
    }
  }
}

test "an edit takes effect once, unless it follows a bad line, whatever else its viewer does" (
  before: Moves,
  after: Moves,
  ending: Ending,
) {
  with_kept_page(() => {
    set_page("waves", 10, "waves 10")
    set_page("waves", 19, "x".repeat(large_size))
    set_page("optics", 24, "new")
    var viewer = Viewer { socket: connect("") }
    for move in before { viewer.play(move) }
    text = if viewer.has_sent_bad_line { "old" } else { "new" }
    is_near = viewer.sent_bytes < 256 << 10
    viewer.request("edit optics 1", "")
    for move in after { viewer.play(move) }
    viewer.flush()

    if ending is :closes { Net.close(viewer.socket) }
    if ending is :closes_sending_side { Net.shutdown(viewer.socket) }
    is_due = is_near or ending is :closes | :closes_sending_side
    if is_due { expect_kept_page_soon(text) }

    if ending is :reads_on {
      for reply in viewer.replies { expect receive_reply(viewer.socket).cut(':').0 == reply }
    }

    wait(2m)
    waited = seconds_for("bo", 24, text)
    expect waited == 0 or not is_due
  })
}

test "a page that's kept isn't sent ahead of an edit that came with its request" {
  with_kept_page(() => {
    save("new")
    expect_reply("page bo optics 24\nedit optics 1\n", "ok 3\nnewok 0\n")
  })
}

test "a viewer that stops reading is cut off, and an edit far back still takes effect" {
  with_kept_page(() => {
    save("new")
    viewer = connect(many("page ann waves 20") + "edit optics 1\n")
    wait(70s)
    expect_kept_page_soon("new")
    expect receive(viewer, huge_size, is_cut_off: true).size < huge_size
  })
}

test "a line may come in pieces, and its time limit doesn't cut short an earlier request" {
  with_kept_page(() => {
    save("new")
    Exec.register("typeset", Script { steps: [:sleep(100s), :stdout("slow")] }, ["waves", "10"])
    viewer = connect("page ann waves 10\nedit optics 2")
    wait(90s)
    expect_kept_page_soon("old")
    send(viewer, "0\n")
    expect_kept_page_soon("new")
    expect_to_receive(viewer, "ok 4\nslowok 0\n")
  })
}

test "a viewer that closes its sending side still gets the replies that are ready" {
  with_kept_page(() => {
    viewer = connect("edit waves 1\npage bo optics 24\npage ann waves 10\nedit waves 1\n")
    Net.shutdown(viewer)
    expect receive(viewer, 100) == "ok 0\nok 3\nold"
  })
}

// A viewer asks for a page until its socket is full of replies that are `reply_size` long. After an
// edit, every reply of which no byte had arrived has to have the new text.
fn expect_only_begun_replies_are_old(reply_size: Int, is_own_edit: Bool) {
  with_kept_page(() => {
    size = reply_size - "ok {reply_size}\n".size
    set_page("waves", 10, "o".repeat(size))
    count = large_size / reply_size + 1
    viewer = connect("page ann waves 10\n".repeat(count))
    wait(10s)
    set_page("waves", 10, "n".repeat(size))
    if is_own_edit { send(viewer, "edit waves 1\n") } else { announce("waves", 1) }
    wait(1s)

    arrived = receive_arrived(viewer)
    replies = arrived + receive(viewer, count * reply_size - arrived.size)
    begun = arrived.size.ceil_div(reply_size)
    texts = replies.split('\n').list()[1..=count].map(body => body.first_bytes(1)).join("")
    expect texts == "o".repeat(begun) + "n".repeat(count - begun)
  })
}

test "an edit takes back a page that a full socket has kept from beginning" {
  expect_only_begun_replies_are_old(32_768, is_own_edit: false)
}

type Doublings = Int where 0 <= it <= 5
type Slack = Int where -2 <= it <= 2

// These sizes fill the socket at, just before or just after the end of a reply.
test "only the replies that had begun are old, wherever a socket fills and whoever edits" (
  doublings: Doublings,
  slack: Slack,
  is_own_edit: Bool,
) {
  expect_only_begun_replies_are_old((2048 << doublings) + slack, is_own_edit)
}

test "closing the sending side brings an edit forward, and the reply that has begun is finished" {
  with_kept_page(() => {
    viewer = connect("page ann waves 20\n" + many("page ann waves 10"))
    wait(5s)
    save("new")
    send(viewer, "edit optics 1\n")
    Net.shutdown(viewer)
    expect_kept_page_soon("new")
    expect receive(viewer, 2 * huge_size) == "ok {huge_size}\n{huge_page()}"
  })
}

// The daemon gives up on an unfinished line after 60 s, and on an unread reply 2 s later than that.
test "an edit takes effect unless its write fails, however late the daemon cuts its viewer off" {
  with_kept_page(() => {
    (start, limit) = each(("edit op", 60s), ("page ann waves 20\nedit op", 66s))
    viewer = connect(start)
    wait(limit + each(-200ms, 20ms, 100ms, 400ms, 1s, 3s))
    save("new")
    is_sent = Net.write(viewer, "tics 1\n") is :sent
    expect_kept_page_soon(if is_sent { "new" } else { "old" })
  })
}

test "a daemon that's stopping sends no page, since it no longer hears of every edit" {
  with_book(() => {
    daemon = start_daemon("")
    (viewer, editor) = (connect("page ann optics 10\n"), connect(""))
    wait(2s)
    daemon.signal(:term)
    wait(100ms)
    save("new")
    is_restarted = each(true, false)
    if is_restarted {
      _ = start_daemon("")
      expect_to_receive(connect("edit optics 1\n"), "ok 0\n")
    } else {
      // The listener may have let go of this connection, or do so after one request.
      for line in ["edit waves 1\n", "edit optics 1\n"] {
        _ = Net.write(editor, line)
        wait(100ms)
      }
    }

    expect receive(viewer, 100) == "error the daemon is shutting down\n"
  })
}

// What each of several viewers may do, all at the same time.
type FirstPages = Int where 1 <= it <= 4

type Turn =
  | read(FirstPages)
  | give_up_on(FirstPages)
  | correct(FirstPages)
  | name(FirstPages)
  | leave
  | think

type Turns = List<Turn> where it.size <= 6

// For each page, how many edits to it or an earlier one have been saved, and acknowledged.
type Versions { saved: [Int; 5] = [0; 5], acknowledged: [Int; 5] = [0; 5] }

shared port Manuscript = Versions { save, acknowledge, oldest_allowed }

fn Versions.save(edit self, edited: FirstPages) -> [Int; 5] {
  for number in edited..5 { @saved[number] += 1 }
  @saved
}

fn Versions.acknowledge(edit self, edited: FirstPages, versions: [Int; 5]) {
  for number in edited..5 {
    @acknowledged[number] = max(@acknowledged[number], versions[number])
  }
}

fn Versions.oldest_allowed(self, number: FirstPages) -> Int { @acknowledged[number] }

fn take_turns(reader: Str, turns: [Turn]) {
  viewer = connect("")
  for turn in turns {
    match turn {
      :read(number) => {
        oldest_allowed = Manuscript.oldest_allowed(number)
        send(viewer, "page {reader} optics {number}\n")
        reply = tasks.limit_waits(2m, () => receive_reply(viewer))
        expect reply.strip_prefix("{number} v")?.to_int() is some(version)
          and version >= oldest_allowed
      }
      :give_up_on(number) => {
        other = connect("page {reader} optics {number}\n")
        wait(1s)
        Net.close(other)
      }
      :correct(edited) => {
        versions = Manuscript.save(edited)
        for number in edited..5 { set_page("optics", number, "{number} v{versions[number]}") }
        send(viewer, "edit optics {edited}\n")
        expect_to_receive(viewer, "ok 0\n")
        Manuscript.acknowledge(edited, versions)
      }
      :name(number) => {
        send(viewer, "next {reader} optics {number}\n")
        expect_to_receive(viewer, "ok 0\n")
      }
      :leave => {
        send(viewer, "leave {reader}\n")
        expect_to_receive(viewer, "ok 0\n")
      }
      :think => wait(2s)
    }
  }
}

test "viewers who read, edit and give up at the same time all get their pages, and no old ones" (
  viewers: [Turns; 3],
  has_two_helpers: Bool,
) with Manuscript = Versions {} {
  with_daemon(if has_two_helpers { "--helpers 2" } else { "--helpers 1" }, () => {
    for number in 1..5 { set_page("optics", number, "{number} v0") }
    _ = tasks.map_index(3, i => take_turns("reader-{i}", viewers[i]))
  })
}

// Runs the helpers on the computer for that long. It doesn't change when they finish.
fn run_on(edit computer: Computer, time: Duration) {
  for _ in 0..time.ms() / 25 {
    computer.advance(25, Exec.start_settings.map(start => start.priority == 19))
    wait(25ms)
  }
}

type Burst = Int where 1 <= it <= 20

test "a guess that's taken over keeps its work, unless it has to wait for a processor" (
  burst_ms: Burst,
  seed: u8,
) {
  set_time_limit(120s)
  with_long_chapter_and("--helpers 1", () => {
    (longest_rest, is_busy) = (each(0, 8 * burst_ms), each(false, true))
    var rng = random.new(seed)
    typesetter = Typesetter {
      burst_ms,
      rests_ms: List.filled_by(99, _ => rng.below(longest_rest + 1)),
    }

    var computer = Computer.new(typesetter, processors: 1, is_busy)
    viewer = take_over_page_2(5s, code: 0)
    run_on(edit computer, if is_busy { 1s } else { 4200ms })
    expect pages_started().starts_with("1 2? 2") == is_busy
    expect receive_reply(viewer) == "optics 2"
    expect record_of("ann") == "used {if is_busy { 0 } else { 1 }} of the last 1 guesses"
  })
}

type OneToFour = Int where 1 <= it <= 4

// On this computer a request's own helper has no advantage, as if the daemon had niceness 19 too.
test "other guesses give way just if they compete with a request, and are finished afterward" (
  threads: OneToFour,
  processors: OneToFour,
  helpers: OneToFour,
  is_taken_over: Bool,
) {
  set_time_limit(120s)
  with_long_chapter_and("--helpers {helpers}", () => {
    for number in 1..=4 {
      _ = read_pages("ann", [number])
      wait(10s)
    }

    var computer = Computer.new(Typesetter { threads, burst_ms: 1000 }, processors, is_busy: false)
    first = Exec.calls.size
    announce("optics", if is_taken_over { 4 } else { 5 })
    run_on(edit computer, 100ms)
    at = if is_taken_over { first } else { Exec.calls.size }
    viewer = connect(if is_taken_over { "page ann optics 4\n" } else { "page bo optics 200\n" })
    run_on(edit computer, 3s)
    expect computer.delay_of(at, 3s) < 1s

    is_crowded = helpers > 1 and threads * helpers > processors
    expect computer.helpers_running() == if is_crowded { 1 } else { helpers }
    run_on(edit computer, 1200ms)
    expect receive_reply(viewer) == if is_taken_over { "optics 4" } else { "optics 200" }
    count = if is_taken_over { 4 } else { 3 }
    expect record_of("ann") == "used {count} of the last {count} guesses"
    wait(20s)
    expect read_pages("ann", [5, 6, 7]) == [0, 0, 0]
  })
}
