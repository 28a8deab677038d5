// Sends one request to the daemon, for the commands that scripts and editors run.
import error
import net
import system
import server/listener
import ./helper

const max_header_bytes = 4096

// Returns the reply's body, once all of it has arrived.
pub fn call(socket: Path, request: Str) -> List<u8> {
  link = net.connect_at(socket)
  var daemon = listener.wrap_outgoing(link.id(), forever)  // The daemon limits each page's time.
  exchange(edit daemon, request) catch listener.EndReason(_) {
    fail error.other("the connection ended before the reply did")
  }
}

fn exchange(edit daemon: listener.Connection, request: Str) -> List<u8> {
  daemon.send("{request}\n")
  match daemon.read_line(max_header_bytes).utf8_lossy().cut(' ') {
    ("ok", some(digits)) if digits.to_int() is some(size) and 0 <= size <= helper.max_image_bytes =>
      daemon.read_exact(size)
    ("error", some(message)) => fail error.other("{system.unquoted_line(message)}")
    else => fail error.other("that socket isn't the daemon's")
  }
}
