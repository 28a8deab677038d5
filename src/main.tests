// These tests run the real main, with simulated sockets, helpers and time.
import random
import tasks
import server/scenarios { CommandResult, run_command, wait }
import ./scenes/support/machine { Computer, Typesetter }
import ./scenes/support/protocol {
  connect, expect_reply, expect_to_receive, fetch_report, receive, receive_reply, send,
}
import ./scenes/support/setup { with_daemon, with_long_chapter, with_long_chapter_and }
import ./scenes/support/steps { announce, read_pages, record_of, seconds_for, take_over_page_2 }
import ./scenes/support/typesetter { pages_started, set_page }

with scenarios

test "the daemon doesn't start with a broken outline or a missing helper" {
  scenarios.run(main, autostart: false, files: [("good", "heat 1"), ("bad", "heat")], () => {
    Exec.only_scripts = true
    broken = run_command("-s book.sock serve --outline bad --helper typeset")
    expect broken.exit_code == 2 and broken.stderr.contains(`"bad": line 1: expected NAME PAGES`)
    missing = run_command("-s book.sock serve --outline good --helper typeset")
    expect missing.exit_code == 2 and missing.stderr.contains("can't run the helper")
  })
}

test "the report says where pages came from, and what became of the guesses" {
  with_daemon("--helpers 1", () => {
    expect read_pages("bo", [1, 2]) == [4, 0]
    expect seconds_for("bo", 3) == 0  // 4 and 5 are guessed.
    expect seconds_for("bo", 4) == 4  // 5, 6 and 7 are guessed.
    wait(1m)
    announce("optics", 6)
    expect read_pages("ann", [3, 2]) == [0, 0]

    expect fetch_report() == """
      pages sent: 6
        guessed in time: 2 (33%)
        guess was under way: 1 (17%)
        rendered for an earlier request: 2 (33%)
        rendered on demand: 1 (17%)
      guesses started: 8
        paid off: 3 (38%)
        still open: 3 (38%)
        spoiled by edits: 2 (25%)
        wasted: 0 (0%)
      reader ann: backward, used 0 of the last 0 guesses
      reader bo: forward, used 3 of the last 3 guesses

      """
  })
}

test "a report before any request has no percentages" {
  with_daemon("", () => {
    report = fetch_report()
    expect report.contains("guesses started: 0\n  paid off: 0\n") and not report.contains("%")
  })
}

test "the commands fetch a page, announce an edit and print the report" {
  with_daemon("", () => {
    expect run_command("-s book.sock page ann optics 3") == CommandResult { stdout: "optics 3" }
    set_page("optics", 3, "new 3")
    expect run_command("-s book.sock edit optics 3") == CommandResult {}
    expect run_command("-s book.sock page ann optics 3") == CommandResult { stdout: "new 3" }
    expect run_command("-s book.sock report").stdout.starts_with("pages sent: 2\n")
  })
}

test "the command says that a reader has left" {
  with_long_chapter(() => {
    _ = seconds_for("ann", 1)
    expect run_command("-s book.sock leave ann") == CommandResult {}
    expect record_of("ann") == "used 0 of the last 0 guesses, away"
  })
}

test "a command that fails prints no page, and says why" {
  with_daemon("", () => {
    expect run_command("-s book.sock edit heat 1")
      == CommandResult { exit_code: 1, stderr: "previews: no such chapter\n" }
    expect run_command("-s book.sock next ann heat 1")
      == CommandResult { exit_code: 1, stderr: "previews: no such chapter\n" }
    expect run_command("-s book.sock next ann optics 0").exit_code == 2
    expect run_command("-s other.sock report").exit_code == 1
    expect run_command("-s book.sock page ann ../optics 1").exit_code == 2
  })
}

test "whenever an edit comes, nobody who is waiting or asks later is sent the old page" {
  with_daemon("--helpers 2", () => {
    edit_time = each(2s, 3900ms, 4s, 4010ms, 5s)
    replies = simulate(only: [], () => tasks.map_index(3, i => {
      if i == 0 {
        wait(edit_time)
        for number in [1, 2] { set_page("optics", number, "edited {number}") }
        announce("optics", 1)
        acknowledged = Clock.monotonic()
        expect_reply("page cy optics 2\n", "ok 8\nedited 2")
        return ("", acknowledged)
      }

      (receive(connect("page reader-{i} optics {i}\n"), 13), Clock.monotonic())
    }))

    // An old page is only allowed if it was already on its way, which takes moments at most.
    for number in 1..=2 {
      (reply, arrived) = replies[number]
      if reply != "ok 8\nedited {number}" {
        expect reply == "ok 8\noptics {number}" and arrived < replies[0].1 + 500ms
      }
    }
  })
}

// What each of several viewers may do, all at the same time.
type FirstPages = Int where 1 <= it <= 4

type Turn =
  | read(FirstPages)
  | give_up_on(FirstPages)
  | correct(FirstPages)
  | name(FirstPages)
  | leave
  | think

type Turns = List<Turn> where it.size <= 6

// For each page, how many edits to it or an earlier one have been saved, and acknowledged.
type Versions { saved: [Int; 5] = [0; 5], acknowledged: [Int; 5] = [0; 5] }

shared port Manuscript = Versions { save, acknowledge, oldest_allowed }

fn Versions.save(edit self, edited: FirstPages) -> [Int; 5] {
  for number in edited..5 { @saved[number] += 1 }
  @saved
}

fn Versions.acknowledge(edit self, edited: FirstPages, versions: [Int; 5]) {
  for number in edited..5 {
    @acknowledged[number] = max(@acknowledged[number], versions[number])
  }
}

fn Versions.oldest_allowed(self, number: FirstPages) -> Int { @acknowledged[number] }

fn take_turns(reader: Str, turns: [Turn]) {
  viewer = connect("")
  for turn in turns {
    match turn {
      :read(number) => {
        oldest_allowed = Manuscript.oldest_allowed(number)
        send(viewer, "page {reader} optics {number}\n")
        reply = tasks.limit_waits(2m, () => receive_reply(viewer))
        expect reply.strip_prefix("{number} v")?.to_int() is some(version)
          and version >= oldest_allowed
      }
      :give_up_on(number) => {
        other = connect("page {reader} optics {number}\n")
        wait(1s)
        Net.close(other)
      }
      :correct(edited) => {
        versions = Manuscript.save(edited)
        for number in edited..5 { set_page("optics", number, "{number} v{versions[number]}") }
        send(viewer, "edit optics {edited}\n")
        expect_to_receive(viewer, "ok 0\n")
        Manuscript.acknowledge(edited, versions)
      }
      :name(number) => {
        send(viewer, "next {reader} optics {number}\n")
        expect_to_receive(viewer, "ok 0\n")
      }
      :leave => {
        send(viewer, "leave {reader}\n")
        expect_to_receive(viewer, "ok 0\n")
      }
      :think => wait(2s)
    }
  }
}

test "viewers who read, edit and give up at the same time all get their pages, and no old ones" (
  viewers: [Turns; 3],
  has_two_helpers: Bool,
) with Manuscript = Versions {} {
  with_daemon(if has_two_helpers { "--helpers 2" } else { "--helpers 1" }, () => {
    for number in 1..5 { set_page("optics", number, "{number} v0") }
    _ = tasks.map_index(3, i => take_turns("reader-{i}", viewers[i]))
  })
}

// Runs the helpers on the computer for that long. It doesn't change when they finish.
fn run_on(edit computer: Computer, time: Duration) {
  for _ in 0..time.ms() / 25 {
    computer.advance(25, Exec.start_settings.map(start => start.priority == 19))
    wait(25ms)
  }
}

type Burst = Int where 1 <= it <= 20

test "a guess that's taken over keeps its work, unless it has to wait for a processor" (
  burst_ms: Burst,
  seed: u8,
) {
  set_time_limit(120s)
  with_long_chapter_and("--helpers 1", () => {
    (longest_rest, is_busy) = (each(0, 8 * burst_ms), each(false, true))
    var rng = random.new(seed)
    typesetter = Typesetter {
      burst_ms,
      rests_ms: List.filled_by(99, _ => rng.below(longest_rest + 1)),
    }

    var computer = Computer.new(typesetter, processors: 1, is_busy)
    viewer = take_over_page_2(5s, code: 0)
    run_on(edit computer, if is_busy { 1s } else { 4200ms })
    expect pages_started().starts_with("1 2? 2") == is_busy
    expect receive_reply(viewer) == "optics 2"
    expect record_of("ann") == "used {if is_busy { 0 } else { 1 }} of the last 1 guesses"
  })
}

type OneToFour = Int where 1 <= it <= 4

// On this computer a request's own helper has no advantage, as if the daemon had niceness 19 too.
test "other guesses give way just if they compete with a request, and are finished afterward" (
  threads: OneToFour,
  processors: OneToFour,
  helpers: OneToFour,
  is_taken_over: Bool,
) {
  set_time_limit(120s)
  with_long_chapter_and("--helpers {helpers}", () => {
    for number in 1..=4 {
      _ = read_pages("ann", [number])
      wait(10s)
    }

    var computer = Computer.new(Typesetter { threads, burst_ms: 1000 }, processors, is_busy: false)
    first = Exec.calls.size
    announce("optics", if is_taken_over { 4 } else { 5 })
    run_on(edit computer, 100ms)
    at = if is_taken_over { first } else { Exec.calls.size }
    viewer = connect(if is_taken_over { "page ann optics 4\n" } else { "page bo optics 200\n" })
    run_on(edit computer, 3s)
    expect computer.delay_of(at, 3s) < 1s

    is_crowded = helpers > 1 and threads * helpers > processors
    expect computer.helpers_running() == if is_crowded { 1 } else { helpers }
    run_on(edit computer, 1200ms)
    expect receive_reply(viewer) == if is_taken_over { "optics 4" } else { "optics 200" }
    count = if is_taken_over { 4 } else { 3 }
    expect record_of("ann") == "used {count} of the last {count} guesses"
    wait(20s)
    expect read_pages("ann", [5, 6, 7]) == [0, 0, 0]
  })
}
