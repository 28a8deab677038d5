// Helpers that are starved or crowded, on a model of the scheduler.
import random
import server/scenarios { wait }
import ./support/machine { Computer, Typesetter }
import ./support/protocol { connect, receive_reply }
import ./support/setup { with_long_chapter_and }
import ./support/steps { announce, read_pages, record_of, take_over_page_2 }
import ./support/typesetter { pages_started }

with scenarios

// Runs the helpers on the computer for that long. It doesn't change when they finish.
fn run_on(edit computer: Computer, time: Duration) {
  for _ in 0..time.ms() / 25 {
    computer.advance(25, Exec.start_settings.map(start => start.priority == 19))
    wait(25ms)
  }
}

type Burst = Int where 1 <= it <= 20

test "a guess that's taken over keeps its work, unless it has to wait for a processor" (
  burst_ms: Burst,
  seed: u8,
) {
  set_time_limit(120s)
  with_long_chapter_and("--helpers 1", () => {
    (longest_rest, is_busy) = (each(0, 8 * burst_ms), each(false, true))
    var rng = random.new(seed)
    typesetter = Typesetter {
      burst_ms,
      rests_ms: List.filled_by(99, _ => rng.below(longest_rest + 1)),
    }

    var computer = Computer.new(typesetter, processors: 1, is_busy)
    viewer = take_over_page_2(5s, code: 0)
    run_on(edit computer, if is_busy { 1s } else { 4200ms })
    expect pages_started().starts_with("1 2? 2") == is_busy
    expect receive_reply(viewer) == "optics 2"
    expect record_of("ann") == "used {if is_busy { 0 } else { 1 }} of the last 1 guesses"
  })
}

type OneToFour = Int where 1 <= it <= 4

// On this computer a request's own helper has no advantage, as if the daemon had niceness 19 too.
test "other guesses give way just if they compete with a request, and are finished afterward" (
  threads: OneToFour,
  processors: OneToFour,
  helpers: OneToFour,
  is_taken_over: Bool,
) {
  set_time_limit(120s)
  with_long_chapter_and("--helpers {helpers}", () => {
    for number in 1..=4 {
      _ = read_pages("ann", [number])
      wait(10s)
    }

    var computer = Computer.new(Typesetter { threads, burst_ms: 1000 }, processors, is_busy: false)
    first = Exec.calls.size
    announce("optics", if is_taken_over { 4 } else { 5 })
    run_on(edit computer, 100ms)
    at = if is_taken_over { first } else { Exec.calls.size }
    viewer = connect(if is_taken_over { "page ann optics 4\n" } else { "page bo optics 200\n" })
    run_on(edit computer, 3s)
    expect computer.delay_of(at, 3s) < 1s

    is_crowded = helpers > 1 and threads * helpers > processors
    expect computer.helpers_running() == if is_crowded { 1 } else { helpers }
    run_on(edit computer, 1200ms)
    expect receive_reply(viewer) == if is_taken_over { "optics 4" } else { "optics 200" }
    count = if is_taken_over { 4 } else { 3 }
    expect record_of("ann") == "used {count} of the last {count} guesses"
    wait(20s)
    expect read_pages("ann", [5, 6, 7]) == [0, 0, 0]
  })
}
