// Viewers who read and edit at the same time.
import tasks
import server/scenarios { wait }
import ./support/protocol { connect, expect_reply, expect_to_receive, receive, receive_reply, send }
import ./support/setup { with_daemon }
import ./support/steps { announce }
import ./support/typesetter { set_page }

with scenarios

test "whenever an edit comes, nobody who is waiting or asks later is sent the old page" {
  with_daemon("--helpers 2", () => {
    edit_time = each(2s, 3900ms, 4s, 4010ms, 5s)
    replies = simulate(only: [], () => tasks.map_index(3, i => {
      if i == 0 {
        wait(edit_time)
        for number in [1, 2] { set_page("optics", number, "edited {number}") }
        announce("optics", 1)
        acknowledged = Clock.monotonic()
        expect_reply("page cy optics 2\n", "ok 8\nedited 2")
        return ("", acknowledged)
      }

      (receive(connect("page reader-{i} optics {i}\n"), 13), Clock.monotonic())
    }))

    // An old page is only allowed if it was already on its way, which takes moments at most.
    for number in 1..=2 {
      (reply, arrived) = replies[number]
      if reply != "ok 8\nedited {number}" {
        expect reply == "ok 8\noptics {number}" and arrived < replies[0].1 + 500ms
      }
    }
  })
}

// What each of several viewers may do, all at the same time.
type FirstPages = Int where 1 <= it <= 4

type Turn =
  | read(FirstPages)
  | give_up_on(FirstPages)
  | correct(FirstPages)
  | name(FirstPages)
  | leave
  | think

type Turns = List<Turn> where it.size <= 6

// For each page, how many edits to it or an earlier one have been saved, and acknowledged.
type Versions { saved: [Int; 5] = [0; 5], acknowledged: [Int; 5] = [0; 5] }

shared port Manuscript = Versions { save, acknowledge, oldest_allowed }

fn Versions.save(edit self, edited: FirstPages) -> [Int; 5] {
  for number in edited..5 { @saved[number] += 1 }
  @saved
}

fn Versions.acknowledge(edit self, edited: FirstPages, versions: [Int; 5]) {
  for number in edited..5 {
    @acknowledged[number] = max(@acknowledged[number], versions[number])
  }
}

fn Versions.oldest_allowed(self, number: FirstPages) -> Int { @acknowledged[number] }

fn take_turns(reader: Str, turns: [Turn]) {
  viewer = connect("")
  for turn in turns {
    match turn {
      :read(number) => {
        oldest_allowed = Manuscript.oldest_allowed(number)
        send(viewer, "page {reader} optics {number}\n")
        reply = tasks.limit_waits(2m, () => receive_reply(viewer))
        expect reply.strip_prefix("{number} v")?.to_int() is some(version)
          and version >= oldest_allowed
      }
      :give_up_on(number) => {
        other = connect("page {reader} optics {number}\n")
        wait(1s)
        Net.close(other)
      }
      :correct(edited) => {
        versions = Manuscript.save(edited)
        for number in edited..5 { set_page("optics", number, "{number} v{versions[number]}") }
        send(viewer, "edit optics {edited}\n")
        expect_to_receive(viewer, "ok 0\n")
        Manuscript.acknowledge(edited, versions)
      }
      :name(number) => {
        send(viewer, "next {reader} optics {number}\n")
        expect_to_receive(viewer, "ok 0\n")
      }
      :leave => {
        send(viewer, "leave {reader}\n")
        expect_to_receive(viewer, "ok 0\n")
      }
      :think => wait(2s)
    }
  }
}

test "viewers who read, edit and give up at the same time all get their pages, and no old ones" (
  viewers: [Turns; 3],
  has_two_helpers: Bool,
) with Manuscript = Versions {} {
  with_daemon(if has_two_helpers { "--helpers 2" } else { "--helpers 1" }, () => {
    for number in 1..5 { set_page("optics", number, "{number} v0") }
    _ = tasks.map_index(3, i => take_turns("reader-{i}", viewers[i]))
  })
}
