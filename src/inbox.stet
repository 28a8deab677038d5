// Turns the bytes that a viewer sends into commands, and announces the edits among them.
import net
import tasks
import server/listener { Connection }
import ./book { Name, Page }
import ./desk { Previews }

const max_line_bytes = 1024
const read_bytes = 4096

pub type Command = page(reader: Name, page: Page) | edited(Page) | report | bad

fn parse_command(line: [u8]) -> Command? {
  match (try line.utf8()).words().list() {
    ["page", reader, chapter, number] =>
      :page(try book.parse_name(reader), try Page.parse(chapter, number))
    ["edit", chapter, number] => :edited(try Page.parse(chapter, number))
    ["report"] => :report
    else => none
  }
}

// Removes the first line if it's whole. One that's too long is bad even before it ends.
fn take_line(edit input: List<u8>) -> Command? {
  (line, rest) = input.cut('\n')
  if (line.strip_suffix("\r") else line).size > max_line_bytes { return :bad }
  if rest is none { return none }
  command: Command = parse_command(line) else :bad
  input.remove_range(0, line.size + 1)
  command
}

pub type Inbox {
  pub readonly socket: net.ConnId,
  input: List<u8> = [],
  pub readonly has_bad_line: Bool = false,
}

pub fn Inbox.new(socket: net.ConnId) -> Inbox { Inbox { socket } }

// Every line is taken here, so each edit is announced once, and nothing counts after a bad line.
pub fn Inbox.take_command(edit self) -> Command? {
  if @has_bad_line { return none }
  command = try take_line(edit @input)
  match command {
    // Even if its chapter has left the outline, since it may be put back with its old pages.
    :edited(page) => Previews.announce_edit(page)
    :bad => @has_bad_line = true
    :page(_, _) | :report => {}
  }

  command
}

// Reads what has arrived, without waiting.
pub fn Inbox.read_some(edit self) -> Net.read_some {
  Net.read_some(@socket, edit @input, read_bytes)
}

// Returns false if the peer has closed, or has been silent for `patience`.
pub fn Inbox.read(edit self, patience: Duration) -> Bool {
  tasks.limit_waits(patience, () => Net.read(@socket, edit @input, read_bytes)) is :ok(_)
}

// Waits for input under the listener's time limits, for a viewer who is owed nothing.
pub fn Inbox.read_from(edit self, edit connection: Connection) {
  if @input.is_empty() { connection.mark_idle() }
  connection.fill_buffer()
  @input.extend(connection.buffered())
  connection.skip(connection.buffered_size())
}
