// The scenes' client for the daemon's protocol.
import net

// Sends the lines on a new connection, which stays open until it's dropped.
pub fn connect(lines: Str) -> net.Conn {
  viewer = net.connect_at("book.sock") catch e { panic("the connection failed: {e}") }
  send(viewer, lines)
  viewer
}

pub fn send(viewer: net.Conn, lines: Str) { expect Net.write(viewer, lines) is :sent }

// Reads `size` bytes, or fewer if the daemon hangs up. It only resets a viewer that it cuts off.
pub fn receive(viewer: net.Conn, size: Int, is_cut_off: Bool = false) -> Text {
  var received = List<u8>()
  while received.size < size {
    result = Net.read(viewer, edit received, size - received.size)
    if result is :closed or (is_cut_off and result is :malformed) { break }
    expect result is :ok(_)
  }

  received.utf8_lossy()
}

// Reads all that has arrived, without waiting for more.
pub fn receive_arrived(viewer: net.Conn) -> Text {
  var arrived = List<u8>()
  while Net.read_some(viewer, edit arrived, 64 << 10) is :ok(count) and count > 0 {}
  arrived.utf8_lossy()
}

// Returns the next reply's body, or its error line.
pub fn receive_reply(viewer: net.Conn) -> Text {
  var header = ""
  loop {
    byte = receive(viewer, 1)
    if byte is "" | "\n" { break }
    header.add(byte)
  }

  size = header.strip_prefix("ok ")?.to_int() else return header
  receive(viewer, size)
}

pub fn expect_to_receive(viewer: net.Conn, replies: Str) {
  expect receive(viewer, replies.size) == replies
}

// Sends the lines on a connection of their own, which has to get these replies and nothing more.
pub fn expect_reply(lines: Str, replies: Str) {
  viewer = connect(lines)
  expect_to_receive(viewer, replies)
  expect receive_arrived(viewer) == ""
}

pub fn fetch_report() -> Text {
  viewer = connect("report\n")
  report = receive_reply(viewer)
  expect receive_arrived(viewer) == ""
  report
}
