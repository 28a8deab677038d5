// Handles one connection. A request is a line, and a reply is either `error MESSAGE`, or `ok SIZE`
// followed by that many bytes.
import net
import tasks
import server/listener
import ./arrivals { Arrivals }
import ./book { Name, Page }
import ./desk { Previews }
import ./helper { Image }
import ./inbox { Command, Inbox }
import ./link { Link }

const no_chapter = "no such chapter"
const shutting_down = "the daemon is shutting down"
const head_bytes = 4096

pub const options: listener.Options = listener.Options {
  idle_timeout: forever,  // A viewer stays connected while its reader is at lunch.
  read_timeout: 60s,
  shutdown_timeout: 4s,
  queues_new_callers: false,                      // A new caller may have brought an edit.
  evict_when_full: :never,                        // So may a silent one, just as it's being ended.
  limits: tasks.Limits { cpu: :per_slice(10m) },  // A batch of edits is announced with no pause.
}

pub fn handle_connection(edit connection: listener.Connection) {
  // All that's read goes into one Inbox.
  claim Inbox.new.calls.size <= 1
  claim never uses Net.read except [
    Inbox.read_without_waiting,
    Inbox.read_within,
    Inbox.read_through_listener,
  ]

  // It ends at a bad line, while waiting for a request, or else only after reading to the end.
  claim if succeeds {
    last Link.next returned :bad
  } else {
    Link.next failed _ or Link.read_to_end called
  }

  // A Link's `written` is all that's sent. Filling a buffer only flushes one that's never used.
  claim never uses Net.write except [Link.send_some, listener.Connection.fill_buffer]

  Arrivals.note_connection()
  var viewer = Link.new(connection.socket)
  loop {
    command = viewer.next(edit connection)
    answer(edit viewer, command) catch reason {
      viewer.read_to_end(patience: 2s)
      fail reason
    }

    // A bad line closes the connection, since the client may be speaking some other protocol.
    if command is :bad { return }
  }
}

fn answer(edit viewer: Link, command: Command) {
  proved require viewer.is_caught_up()
  claim if succeeds { viewer.is_caught_up() }

  match command {
    :page(reader, page) => send_page(edit viewer, reader, page)
    :next(reader, page) => name_next(edit viewer, reader, page)
    :edited(page) => acknowledge_edit(edit viewer, page)
    :leave(reader) => {
      Previews.leave(reader)
      send_ok(edit viewer, "")
    }
    :report => send_ok(edit viewer, Previews.report().text())
    :bad => send_error(edit viewer, "bad request")
  }
}

// A place in the queue, which is given up however the connection ends.
unique type Ticket { number: Int } cleanup Previews.withdraw(number)

fn send_page(edit viewer: Link, reader: Name, page: Page) {
  proved require viewer.is_caught_up()
  claim if succeeds { viewer.is_caught_up() }

  // The desk is asked once, for this page, and that ticket is the only one whose answer is sent.
  claim Previews.ask.calls.size <= 1
  claim before Previews.ask(name, asked, _) { name == reader and asked == page }
  claim before begin_page(_, ticket) { Previews.ask returned ticket }

  // The viewer is sent the desk's whole answer and nothing else, unless the connection ends.
  claim if succeeds {
    (Previews.has_chapter(page.chapter) returned false
        and viewer.written == old viewer.written + error_reply(no_chapter))
      or (last begin_page returned attempt and match attempt {
        :begun(_, image) => viewer.written == old viewer.written + ok_reply(image.value)
        :failed(reason) => viewer.written == old viewer.written + error_reply(reason)
        :stopping => viewer.written == old viewer.written + error_reply(shutting_down)
        :no_room | :not_ready => false
      })
  }

  if not Previews.has_chapter(page.chapter) { return send_error(edit viewer, no_chapter) }

  // A request's first wait is for a round, which lets in the edits that came before it. That's
  // usually in the loop below, so that its helper can begin meanwhile. But the desk answers for a
  // cached page at once, and judges its guess too, so then the edits have to be in beforehand.
  if viewer.needs_round and Previews.is_cached(page) { viewer.wait_for_round() }
  ticket = Ticket { number: Previews.ask(reader, page, Clock.monotonic()) }
  loop {
    invariant viewer.written == old viewer.written

    match begin_page(edit viewer, ticket.number) {
      :begun(rest_of_head, image) => {
        viewer.send(rest_of_head)
        return viewer.send(tail_of(image.value))
      }
      :failed(reason) => return send_error(edit viewer, reason)
      :stopping => return send_error(edit viewer, shutting_down)
      :no_room => viewer.wait_for_room()
      :not_ready if viewer.has_peer_closed => fail listener.EndReason.closed
      :not_ready if viewer.needs_round => viewer.wait_for_round()
      :not_ready => viewer.wait_for(desk.answered(ticket.number))
    }
  }
}

type Attempt =
  | begun(rest_of_head: List<u8>, image: Image)
  | failed(reason: Text)
  | stopping
  | no_room
  | not_ready

// Sends the start of a request's page, if the page is ready and the socket has room.
fn begin_page(edit viewer: Link, ticket: Int) -> Attempt {
  claim never uses Previews.announce_edit
  claim if succeeds and old viewer.is_caught_up() { viewer.is_caught_up() }

  // A page only begins while every edit can still reach this daemon.
  claim before Link.send_some(_, _) { last listener.is_stopping returned false }

  claim if succeeds {
    last Previews.answer_to(ticket) returned answer and match result {
      :begun(_, image) => answer is some(:page(rendering, _)) and rendering.image == image
      :failed(reason) => answer == :failed(reason)
      :stopping => listener.is_stopping returned true
      :no_room => Link.send_some returned 0
      :not_ready => answer is none
    }
  }

  // A page only leaves here once its first byte has been sent, and nothing else is sent.
  claim if succeeds {
    if result is :begun(rest_of_head, image) {
      viewer.written.size > (old viewer.written).size
        and viewer.written + rest_of_head + tail_of(image.value)
          == old viewer.written + ok_reply(image.value)
    } else {
      viewer.written == old viewer.written
    }
  }

  // Tasks only switch at waits, so no edit can come between getting a page and its first byte.
  without_waiting(() => match Previews.answer_to(ticket) {
    _ if listener.is_stopping() => :stopping
    some(:page(rendering, _)) => {
      head = head_of(rendering.image.value)
      sent = viewer.send_some(head)
      if sent == 0 { return Attempt.no_room }
      Previews.note_sent(ticket)
      :begun(copy head[sent..], rendering.image)
    }
    some(:failed(reason)) => :failed(reason)
    none => :not_ready
  })
}

// Work that could wait doesn't compile. A claim that `cost.wait_time()` is 0 would allow a yield.
fn without_waiting<E>(work: nonblocking fn() -> Attempt fails E) -> Attempt { work() }

fn name_next(edit viewer: Link, reader: Name, page: Page) {
  proved require viewer.is_caught_up()
  claim if succeeds { viewer.is_caught_up() }

  if not Previews.has_chapter(page.chapter) { return send_error(edit viewer, no_chapter) }
  Previews.name_next(reader, page)
  send_ok(edit viewer, "")
}

// The edit was announced when it was read.
fn acknowledge_edit(edit viewer: Link, page: Page) {
  proved require viewer.is_caught_up()
  claim if succeeds { viewer.is_caught_up() }

  if not Previews.has_chapter(page.chapter) { return send_error(edit viewer, no_chapter) }
  send_ok(edit viewer, "")
}

spec fn ok_reply(body: [u8]) -> [u8] {
  opaque

  "ok {body.size}\n".bytes + body
}

spec fn error_reply(message: Str) -> [u8] {
  opaque

  "error {message}\n".bytes
}

// An `ok` reply is sent in two parts, so that a small one takes one write and a large one isn't
// copied.
fn head_of(body: [u8]) -> List<u8> {
  claim result + tail_of(body) == ok_reply(body)

  concat(["ok {body.size}\n", body.first_items(head_bytes)])
}

fn tail_of(body: [u8]) -> [u8] { body[min(head_bytes, body.size)..] }

fn send_ok(edit viewer: Link, body: [u8]) {
  proved require viewer.is_caught_up()
  claim if succeeds {
    viewer.is_caught_up() and viewer.written == old viewer.written + ok_reply(body)
  }

  viewer.send(head_of(body))
  viewer.send(tail_of(body))
}

fn send_error(edit viewer: Link, message: Str) {
  proved require viewer.is_caught_up()
  claim if succeeds {
    viewer.is_caught_up() and viewer.written == old viewer.written + error_reply(message)
  }

  viewer.send("error {message}\n")
}

// The listener calls this when a connection ends, unless handle_connection returned normally.
pub fn send_goodbye(socket: net.Conn, reason: listener.EndReason) {
  claim if reason is :full { Link.read_to_end called }

  match reason {
    :full => {
      Arrivals.note_connection()
      _ = Net.write(socket, "error too many connections\n")
      Net.shutdown(socket)

      // A save script may never read that error, so its edits still have to count. The wait is
      // short, since the listener only turns a few clients away at a time.
      var viewer = Link.new(socket.id())
      viewer.read_to_end(patience: 100ms)
    }
    :too_long | :draining | :idle | :stopped(_) | :closed | :aborted => {}
  }

  // Otherwise the listener would read on and discard, and a late edit would seem to have been sent.
  Net.close(socket)
}
