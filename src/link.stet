// Reads and writes a viewer's socket. Whatever it's waiting for, it goes on reading, and announces
// each edit as its line arrives. The commands then wait here for their turn to be answered.
//
// So a page never overtakes an edit on its own connection. To let in those on other connections,
// src/talk.stet has a page request wait for a round of src/arrivals.stet.
//
// A listener.Connection can't show its input during a write, or after one has failed, so it's only
// used to wait for a viewer who is owed nothing.
import net
import tasks
import server/listener { Connection, EndReason }
import ./arrivals { Arrivals }
import ./desk { Previews }
import ./inbox { Command, Inbox, max_line_with_ending }

// With this much waiting for its turn, reading pauses. It's more than a socket holds, so that a
// batch is read whole.
const max_queued_bytes = 256 << 10

const max_in_one_turn = 100  // How many ready replies may be sent before others get a turn.
const write_timeout = 60s    // How long a viewer may leave a reply stuck.

data Queued { command: Command, line_size: Size }

pub type Link {
  pub readonly inbox: Inbox,
  queue: Deque<Queued> = Deque(),
  queued_bytes: Int = 0,
  has_waited: Bool = true,  // It has been in `wait_for` since it read its latest command.
  // It has read a command that may have overtaken an edit on another connection.
  pub readonly needs_round: Bool = false,
  // The viewer will send no more, though it may still be reading.
  pub readonly has_peer_closed: Bool = false,
  pub readonly written: ProofOnly<List<u8>> = proof_only([]),  // All that the socket has accepted.
}
  claim every method except [send_some, send] { @written == old @written }

  // `ok 0` is only ever sent for an edit that has been announced.
  claim every queued in @queue {
    if queued.command is :edited(page) { @inbox.announced.has(page) }
  }

  // No line counts for more than the longest, so a full queue has over 250 requests.
  claim @queued_bytes == @queue.items().sum(queued => queued.line_size)
  claim every queued in @queue { queued.line_size <= max_line_with_ending }

  claim every pub method except [read_to_end] {
    if succeeds and old @is_caught_up() { @is_caught_up() }
  }

// Whether every edit that has been read has been announced, apart from any that's behind 256 KiB
// of unanswered requests from a viewer who hasn't closed.
pub spec fn Link.is_caught_up(self) -> Bool {
  @inbox.is_caught_up() or (@queued_bytes >= 256 * 1024 and not @has_peer_closed)
}

pub fn Link.new(socket: net.ConnId) -> Link { Link { inbox: Inbox.new(socket) } }

// Once the peer has closed, all that's left is what the socket holds, so that needs no limit.
fn Link.is_queue_full(self) -> Bool { @queued_bytes >= max_queued_bytes and not @has_peer_closed }

fn Link.wants_input(self) -> Bool { not @inbox.has_bad_line and not @is_queue_full() }

// Lets other tasks run, and returns false if the listener has canceled this one.
fn may_go_on() -> Bool { tasks.yield_now() }

// Queues the commands that have arrived, without waiting for more.
fn Link.read_ahead(edit self) {
  claim @is_caught_up()

  // No other task runs meanwhile, so nobody is sent a page partway through a batch of edits.
  claim never uses tasks except [Previews.announce_edit]
  claim never uses Net except [Net.read_some]

  // It only stops short of all that the socket holds at a bad line, or with a full queue.
  claim @inbox.has_bad_line
    or (@queued_bytes >= 256 * 1024 and not @has_peer_closed)
    or last Inbox.read_without_waiting returned :closed | :broken | :ok(0)

  // A read that ends the stream isn't promised to add nothing, so lines are taken after it too.
  var is_drained = false
  while @wants_input() {
    invariant if is_drained {
      last Inbox.read_without_waiting returned :closed | :broken | :ok(0)
    }

    untaken = @inbox.untaken_bytes()
    if @inbox.take_command() is some(command) {
      line_size = untaken - @inbox.untaken_bytes()
      @queue.push_back(Queued { command, line_size })
      @queued_bytes += line_size
      @has_waited = false
      @needs_round = true
      continue
    }

    if is_drained { return }
    result = @inbox.read_without_waiting()
    if result is :closed | :broken { @has_peer_closed = true }
    is_drained = result is :closed | :broken | :ok(0)
  }
}

fn Link.pop(edit self) -> Command? {
  queued = try @queue.pop_front()
  @queued_bytes -= queued.line_size
  queued.command
}

// Other tasks get a turn before each command, so that no viewer can keep the daemon to itself. But
// a few commands that have already sat through a wait are answered in one turn.
fn Link.should_yield(self) -> Bool { not @has_waited or @queue.size >= max_in_one_turn }

// Returns the command whose turn it is, once the edits that are behind it have been announced.
pub fn Link.next(edit self, edit connection: Connection) -> Command {
  proved require @is_caught_up()
  claim if succeeds and result is :edited(page) { @inbox.announced.has(page) }

  // If the connection ends here, no edit that has been read is left behind.
  claim if fails {
    may_go_on returned false or (Inbox.read_through_listener failed _ and @inbox.is_caught_up())
  }

  loop {
    invariant @is_caught_up()

    if @pop() is some(command) {
      if @should_yield() and not may_go_on() { fail EndReason.aborted }
      @read_ahead()
      return command
    }

    @inbox.read_through_listener(edit connection)
    @read_ahead()
  }
}

// Returns once other connections have announced the edits that reached the daemon before the
// commands that have been read here.
pub fn Link.wait_for_round(edit self) {
  proved require @is_caught_up()
  claim if succeeds { Link.read_ahead called }

  @needs_round = false  // A command that arrives during this round will need another.
  round = Arrivals.ask_for_round()
  loop {
    @wait_for(arrivals.round_ended)
    if Arrivals.has_ended(round) { return }
  }
}

// Waits until `key` is woken or the peer does something.
pub fn Link.wait_for(edit self, key: tasks.Notify) {
  proved require @is_caught_up()
  claim if succeeds { @is_caught_up() and Link.read_ahead called }

  @has_waited = true
  tasks.cancel_on_wake(key, () => {
    if @has_peer_closed {
      _ = tasks.sleep(forever)
    } else if @wants_input() {
      _ = Net.wait_for_any([@inbox.socket], [])
    } else {
      @wait_for_close()
    }
  })

  if tasks.is_canceled() { fail EndReason.aborted }
  @read_ahead()
}

fn Link.wait_for_close(edit self) {
  if Net.wait_for_close(@inbox.socket) is :closed { @has_peer_closed = true }
}

// Waits until the peer does something or the socket has room, and returns whether it has room.
fn Link.wait_for_peer_or_room(edit self) -> Bool {
  proved require @is_caught_up()

  socket = @inbox.socket
  if @has_peer_closed { return Net.wait_for_any([], [socket]) is :ready(_) }
  if @wants_input() {
    return Net.wait_for_any([socket], [socket]) is :ready(sides) and sides.has(1)
  }

  tasks.race(() => @wait_for_close(), () => Net.wait_for_any([], [socket])).1 is :ready(_)
}

pub fn Link.wait_for_room(edit self) {
  proved require @is_caught_up()
  claim if succeeds { Link.read_ahead called }

  deadline = Clock.monotonic() + write_timeout
  while Clock.monotonic() < deadline and not tasks.is_canceled() {
    has_room = tasks.limit_waits(deadline - Clock.monotonic(), () => @wait_for_peer_or_room())
    @read_ahead()
    if has_room { return }
  }

  fail EndReason.aborted
}

// Sends what the socket has room for, and returns how much that was. It never waits.
pub fn Link.send_some(edit self, bytes: [u8]) -> Int {
  claim Net.write_some.calls.size == 1
  claim before Net.write_some(socket, offered) { socket == old @inbox.socket and offered == bytes }
  claim if succeeds {
    Net.write_some returned :sent(result)
      and 0 <= result <= bytes.size
      and @written == old @written + bytes[..result]
  }

  :sent(count) = Net.write_some(@inbox.socket, bytes) else fail EndReason.aborted
  @written = proof_only(@written + bytes[..count])
  count
}

pub fn Link.send(edit self, bytes: [u8]) {
  proved require @is_caught_up()
  claim if succeeds { @written == old @written + bytes }

  var sent = 0
  while sent < bytes.size {
    // However little each write takes, no byte is skipped or repeated.
    invariant sent <= bytes.size and @written == old @written + bytes[..sent]

    sent += @send_some(bytes[sent..])
    if sent < bytes.size { @wait_for_room() }
  }
}

// A viewer sends `leave` just before it closes, so that has to count even if it gets no reply.
fn skip_reply(command: Command) {
  if command is :leave(reader) { Previews.leave(reader) }
}

// Takes the edits and leaves that remain, on a connection that will get no more replies. It returns
// once the peer has closed, or has been silent for `patience`.
pub fn Link.read_to_end(edit self, patience: Duration) {
  claim @inbox.has_bad_line
    or may_go_on returned false
    or (@inbox.is_caught_up() and last Inbox.read_within returned false)

  var has_ended = false
  loop {
    invariant if has_ended { last Inbox.read_within returned false }

    @read_ahead()
    was_queue_full = @is_queue_full()
    while @pop() is some(command) { skip_reply(command) }
    if @inbox.has_bad_line or not may_go_on() { return }

    // A full queue stopped read_ahead early, so there may be more lines to take without waiting.
    if was_queue_full { continue }
    if has_ended { return }
    has_ended = not @inbox.read_within(patience)
  }
}
