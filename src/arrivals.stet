// The daemon reads its sockets in no set order, so it can read a request ahead of an edit that
// reached it first. A request therefore waits for a round, in which every connection that had input
// gets to read it, including those that were yet to be accepted.
import net
import sockets { Sockets }
import tasks

const turns_to_read = 3      // A connection that's woken may first have to end a race of waits.
const max_unaccepted = 4096  // By default, Linux holds no more than this for a listener.

const round_wanted = tasks.Notify.new()
pub const round_ended = tasks.Notify.new()

pub shared port Arrivals = Rounds {
  note_connection,
  connections,
  ask_for_round,
  begin_round,
  end_round,
  has_ended,
}

// Rounds are numbered from 1.
pub type Rounds { connection_count: Int = 0, wanted: Int = 0, begun: Int = 0, ended: Int = 0 }

pub fn Rounds.new() -> Rounds { Rounds {} }

fn Rounds.note_connection(edit self) { @connection_count += 1 }

fn Rounds.connections(self) -> Int { @connection_count }

// A round that's under way won't do, since an edit may have come after it began.
fn Rounds.ask_for_round(edit self) -> Int {
  @wanted = @begun + 1
  round_wanted.wake_all()
  @wanted
}

fn Rounds.begin_round(edit self) -> Int? {
  if @begun == @wanted { return none }
  @begun = @wanted
  @begun
}

fn Rounds.end_round(edit self, round: Int) {
  @ended = round
  round_ended.wake_all()
}

fn Rounds.has_ended(self, round: Int) -> Bool { round <= @ended }

pub fn run_rounds() {
  :ok(near, far) = Sockets.pair() else panic("the daemon couldn't open a pair of sockets")
  while round_wanted.wait_for_item(() => Arrivals.begin_round()) is :ok(round) {
    // The listener only accepts a few at each turn. It takes them in order, so a round needn't wait
    // for the end of a flood.
    first = Arrivals.connections()
    loop {
      earlier = Arrivals.connections()
      if not wait_behind_other_input(near, far) { return }
      if Arrivals.connections() == earlier or earlier - first > max_unaccepted { break }
    }

    Arrivals.end_round(round)
  }
}

// Linux reports sockets in the order that their input came, so a byte that's sent now is noticed
// after all earlier input. A sleep wouldn't do, since it can end with no look at the sockets.
fn wait_behind_other_input(near: net.Conn, far: net.Conn) -> Bool {
  var byte = List<u8>()
  (result, _) = tasks.all(
    () => Net.read(near, edit byte, 1),
    () => {
      _ = tasks.sleep(0s)  // The read has to be waiting first.
      Net.write(far, ".")
    },
  )
  for _ in 0..turns_to_read { _ = tasks.sleep(0s) }
  result is :ok(_)
}
