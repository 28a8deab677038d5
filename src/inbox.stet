// Turns the bytes that a viewer sends into commands, and announces the edits among them.
import net
import tasks
import server/listener { Connection }
import ./book { Name, Page }
import ./desk { Previews }

const max_line_bytes = 1024
const read_bytes = 4096

// The longest line with its CR LF. Only claims use this, so it doesn't come from the limit above.
pub const max_line_with_ending = 1024 + 2

pub type Command =
  | page(reader: Name, page: Page)
  | next(reader: Name, page: Page)
  | edited(Page)
  | leave(reader: Name)
  | report
  | bad

fn parse_command(line: [u8]) -> Command? {
  claim if line.utf8() is some(text) {
    every page: Page {
      (result == :edited(page)) == spells_edit(text.word_list(), page)
    }
  }

  claim result != :bad

  match (try line.utf8()).words().list() {
    ["page", reader, chapter, number] =>
      :page(try book.parse_name(reader), try Page.parse(chapter, number))
    ["next", reader, chapter, number] =>
      :next(try book.parse_name(reader), try Page.parse(chapter, number))
    ["edit", chapter, number] => :edited(try Page.parse(chapter, number))
    ["leave", reader] => :leave(try book.parse_name(reader))
    ["report"] => :report
    else => none
  }
}

spec fn spells_edit(words: [[u8]], page: Page) -> Bool {
  words is [verb, chapter, number]
    and verb == "edit"
    and chapter == page.chapter
    and number.parse_digits(10) == page.number
}

// Removes the first line if it's a whole request. One that's too long is bad even before it ends.
fn take_line(edit input: List<u8>) -> Command? {
  (line, rest) = input.cut('\n')
  if (line.strip_suffix("\r") else line).size > max_line_bytes { return :bad }
  if rest is none { return none }
  command = parse_command(line) else return :bad
  input.remove_range(0, line.size + 1)
  command
}

spec data Line { bytes: List<u8>, command: Command }

pub type Inbox {
  pub readonly socket: net.ConnId,
  input: List<u8> = [],
  pub readonly has_bad_line: Bool = false,
  received: ProofOnly<List<u8>> = proof_only([]),  // All that has been read from the socket.
  lines: ProofOnly<List<Line>> = proof_only([]),   // Those that have been taken.
  pub readonly announced: ProofOnly<List<Page>> = proof_only([]),
}
  // However the bytes were split, each is in one line that has been taken, or is still to be taken.
  claim @received == @lines.flat_map(line => line.bytes + ['\n']) + @input
  claim every line in @lines { is_request(line) }

  // The edits on those lines have each been announced once, in order, and no other has.
  claim @announced == @lines.filter_map(line => edit_in(line.command))

  // It only stops at a line that's bad, and that line is never taken.
  claim if @has_bad_line { begins_with_bad_line(@input) }

  claim every method { @socket == old @socket }
  claim every method except [read_without_waiting, read_within, read_through_listener] {
    @received == old @received
  }
  claim every method except [take_command] { @announced == old @announced }

spec fn is_request(line: Line) -> Bool {
  not line.bytes.has('\n')
    and not is_too_long(line.bytes)
    and parse_command(line.bytes) == line.command
}

spec fn edit_in(command: Command) -> Page? {
  if command is :edited(page) { page } else { none }
}

spec fn is_too_long(line: [u8]) -> Bool {
  line.size > if line.last() == '\r' { 1025 } else { 1024 }
}

spec fn begins_with_bad_line(input: [u8]) -> Bool {
  (line, rest) = input.cut('\n')
  is_too_long(line) or (rest is not none and parse_command(line) is none)
}

// Whether every edit that has been read, up to any bad line, has been announced.
pub spec fn Inbox.is_caught_up(self) -> Bool { @has_bad_line or not @input.has('\n') }

pub fn Inbox.new(socket: net.ConnId) -> Inbox { Inbox { socket } }

pub fn Inbox.untaken_bytes(self) -> Size { @input.size }

pub fn Inbox.take_command(edit self) -> Command? {
  claim if result is none | some(:bad) { @is_caught_up() }
  claim 0 <= (old @input).size - @input.size <= max_line_with_ending
  claim @announced == old @announced + Previews.announce_edit.calls.map(call => call.args.edited)
  claim if result is some(:edited(page)) { @announced == old @announced + [page] }

  if @has_bad_line { return none }
  spec line = @input.cut('\n').0
  command = try take_line(edit @input)
  if command is :bad {
    @has_bad_line = true
    return command
  }

  @lines = proof_only(@lines + [Line { bytes: line, command }])

  // Even if its chapter has left the outline, since it may be put back with its old pages.
  if command is :edited(page) {
    Previews.announce_edit(page)
    @announced = proof_only(@announced + [page])
  }

  command
}

// Returns :ok(0) if nothing has arrived.
pub fn Inbox.read_without_waiting(edit self) -> Net.read_some {
  claim Net.read_some.calls.size == 1
  claim any Net.read_some(socket, input) returned outcome {
    socket == @socket and outcome == result and @has_received(old self, input)
  }

  spec earlier = @input.size
  result = Net.read_some(@socket, edit @input, read_bytes)
  @received = proof_only(@received + @input[earlier..])
  result
}

// Returns false if the peer has closed, or has been silent for `patience`.
pub fn Inbox.read_within(edit self, patience: Duration) -> Bool {
  proved require @is_caught_up()
  claim Net.read.calls.size == 1
  claim any Net.read(socket, input) returned outcome {
    socket == @socket and (outcome is :ok(_)) == result and @has_received(old self, input)
  }

  spec earlier = @input.size
  result = tasks.limit_waits(patience, () => Net.read(@socket, edit @input, read_bytes))
  @received = proof_only(@received + @input[earlier..])
  result is :ok(_)
}

// Whether `received` has grown by just what a read added to the input.
spec fn Inbox.has_received(self, earlier: Inbox, input: [u8]) -> Bool {
  input.starts_with(earlier.input) and @received == earlier.received + input[earlier.input.size..]
}

// Waits for input under the listener's time limits, for a viewer who is owed nothing.
pub fn Inbox.read_through_listener(edit self, edit connection: Connection) {
  proved require @is_caught_up()
  claim old connection.consumed + @received[(old @received).size..] == connection.consumed
    and (old @received).is_prefix_of(@received)
  claim if succeeds { connection.buffered().is_empty() } else { self == old self }

  if @input.is_empty() { connection.mark_idle() }
  connection.fill_buffer()
  @input.extend(connection.buffered())
  @received = proof_only(@received + connection.buffered())
  connection.skip(connection.buffered_size())
}
