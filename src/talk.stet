// Handles one connection. A request is a line, and a reply is either `error MESSAGE`, or `ok SIZE`
// followed by that many bytes.
import net
import server/listener
import ./book { Name, Page }
import ./desk { Previews }

const max_line_bytes = 1024
const no_chapter = "no such chapter"

pub const options: listener.Options = listener.Options {
  idle_timeout: forever,  // A viewer stays connected while its reader is at lunch.
  read_timeout: 60s,
  shutdown_timeout: 4s,
}

type Command = page(reader: Name, page: Page) | edited(Page) | report

fn parse_command(line: [u8]) -> Command? {
  match (try line.utf8()).words().list() {
    ["page", reader, chapter, number] =>
      :page(try book.parse_name(reader), try Page.parse(chapter, number))
    ["edit", chapter, number] => :edited(try Page.parse(chapter, number))
    ["report"] => :report
    else => none
  }
}

pub fn handle_connection(edit connection: listener.Connection) {
  loop {
    connection.mark_idle()
    line = connection.read_line(max_line_bytes)

    // A bad line closes the connection, since the client may be speaking some other protocol.
    command = parse_command(line) else return send_error(edit connection, "bad request")
    match command {
      :page(reader, page) => send_page(edit connection, reader, page)
      :edited(page) => announce_edit(edit connection, page)
      :report => send_ok(edit connection, Previews.report().text())
    }

    connection.flush()  // A reply mustn't be held back while the next request waits.
  }
}

// A place in the queue, which is given up however the connection ends.
unique type Ticket { number: Int } cleanup Previews.withdraw(number)

fn send_page(edit connection: listener.Connection, reader: Name, page: Page) {
  if not Previews.has_chapter(page.chapter) { return send_error(edit connection, no_chapter) }
  ticket = Ticket { number: Previews.ask(reader, page) }
  loop {
    match Previews.collect(ticket.number) {
      // Nothing may wait between collecting a page and sending it, or an edit could come between.
      some(:page(rendering, _)) => return send_ok(edit connection, rendering.image.value)
      some(:failed(reason)) => return send_error(edit connection, reason)
      none => {
        result = connection.wait_for(
          desk.answered(ticket.number),
          forever,
          () => Previews.is_answered(ticket.number),
        )
        if result is :peer_closed { fail listener.EndReason.closed }
      }
    }
  }
}

fn announce_edit(edit connection: listener.Connection, page: Page) {
  // This comes first, since a chapter that has left the outline may be put back with its old pages.
  Previews.announce_edit(page)
  if not Previews.has_chapter(page.chapter) { return send_error(edit connection, no_chapter) }
  send_ok(edit connection, "")
}

fn send_ok(edit connection: listener.Connection, body: [u8]) {
  connection.send("ok {body.size}\n")
  connection.send(body)
}

fn send_error(edit connection: listener.Connection, message: Str) {
  connection.send("error {message}\n")
}

// The listener calls this when a connection ends, unless handle_connection returned normally.
pub fn send_goodbye(socket: net.Conn, reason: listener.EndReason) {
  match reason {
    :full => _ = Net.write(socket, "error too many connections\n")
    :too_long => _ = Net.write(socket, "error bad request\n")
    :draining | :idle | :stopped(_) | :closed | :aborted => {}
  }
}
