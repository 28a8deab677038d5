// Handles one connection. A request is a line, and a reply is either `error MESSAGE`, or `ok SIZE`
// followed by that many bytes.
import net
import server/listener
import ./book { Name, Page }
import ./desk { Previews }
import ./link { Command, Link }

const no_chapter = "no such chapter"

pub const options: listener.Options = listener.Options {
  idle_timeout: forever,  // A viewer stays connected while its reader is at lunch.
  read_timeout: 60s,
  shutdown_timeout: 4s,
  queues_new_callers: false,  // A new caller may have brought an edit.
}

pub fn handle_connection(edit connection: listener.Connection) {
  var viewer = Link.new(connection.socket)
  loop {
    command = viewer.next(edit connection)
    answer(edit viewer, command) catch reason {
      viewer.read_to_end(patience: 2s)
      fail reason
    }

    // A bad line closes the connection, since the client may be speaking some other protocol.
    if command is :bad { return }
  }
}

fn answer(edit viewer: Link, command: Command) {
  match command {
    :page(reader, page) => send_page(edit viewer, reader, page)
    :edited(page) => acknowledge_edit(edit viewer, page)
    :report => send_ok(edit viewer, Previews.report().text())
    :bad => send_error(edit viewer, "bad request")
  }
}

// A place in the queue, which is given up however the connection ends.
unique type Ticket { number: Int } cleanup Previews.withdraw(number)

fn send_page(edit viewer: Link, reader: Name, page: Page) {
  if not Previews.has_chapter(page.chapter) { return send_error(edit viewer, no_chapter) }
  ticket = Ticket { number: Previews.ask(reader, page) }
  loop {
    match Previews.answer_to(ticket.number) {
      some(:page(rendering, _)) => {
        // Nothing may wait between getting a page and its first byte, or an edit could come
        // between.
        (head, tail) = frame(rendering.image.value)
        sent = viewer.send_some(head)
        if sent > 0 {
          Previews.note_sent(ticket.number)
          viewer.send(head[sent..])
          return viewer.send(tail)
        }

        viewer.wait_for_room()
      }
      some(:failed(reason)) => return send_error(edit viewer, reason)
      none => viewer.wait_for(desk.answered(ticket.number))
    }
  }
}

// The edit was announced when it was read.
fn acknowledge_edit(edit viewer: Link, page: Page) {
  if not Previews.has_chapter(page.chapter) { return send_error(edit viewer, no_chapter) }
  send_ok(edit viewer, "")
}

// Returns an `ok` reply in two parts, so that a small one takes one write and a large one isn't
// copied.
fn frame(body: [u8]) -> (List<u8>, [u8]) {
  start = body.first_items(4096)
  (concat(["ok {body.size}\n", start]), body[start.size..])
}

fn send_ok(edit viewer: Link, body: [u8]) {
  (head, tail) = frame(body)
  viewer.send(head)
  viewer.send(tail)
}

fn send_error(edit viewer: Link, message: Str) { viewer.send("error {message}\n") }

// The listener calls this when a connection ends, unless handle_connection returned normally.
pub fn send_goodbye(socket: net.Conn, reason: listener.EndReason) {
  match reason {
    :full => {
      _ = Net.write(socket, "error too many connections\n")
      Net.shutdown(socket)

      // A save script may never read that error, so its edits still have to count. The wait is
      // short, since the listener only turns a few clients away at a time.
      var viewer = Link.new(socket.id())
      viewer.read_to_end(patience: 100ms)
    }
    :too_long | :draining | :idle | :stopped(_) | :closed | :aborted => {}
  }
}
