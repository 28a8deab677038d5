import cli
import error
import io
import net
import settings
import tasks
import unix
import server/listener
import ./arrivals { Arrivals, Rounds }
import ./book { Name, PageNumber }
import ./client
import ./desk { Desk, Previews }
import ./helper { Helper }
import ./inbox
import ./outline { Outline }
import ./pool { HelperCount }
import ./runner
import ./talk
import ./watch { ProcessList, Processes }

// There's no other way to get a page from the desk, or to announce an edit.
claim never uses Previews.answer_to except [talk.begin_page]
claim never uses Previews.announce_edit except [inbox.Inbox.take_command]

// Renders page previews ahead of time.
data Options {
  socket: cli.File,  // the daemon's Unix socket
  command: Command,
}

type Command =
  | serve(Serve)                                         // run the daemon
  | page(reader: Name, chapter: Name, page: PageNumber)  // print a page's preview
  | next(reader: Name, chapter: Name, page: PageNumber)  // say which page a reader will want next
  | edited(chapter: Name, page: PageNumber)              // announce an edit that has been saved
  | leave(reader: Name)                                  // say that a reader has gone
  | report                                               // say how often guessing has paid off

data Serve {
  outline: cli.File,           // the list of chapters, which is read again when it changes
  helper: cli.Setting,         // the typesetter, which is given a chapter and a page number
  helpers: HelperCount?,       // how many pages to render at once (default: one for each processor)
  cache_mib: CacheSize = 256,  // how much memory to keep rendered pages in
  timeout: Timeout = 2m,       // the time limit for one page
  away_after: Timeout = 10m,   // how long to go on guessing after a reader's latest page request
}

type CacheSize = Int where 0 <= it <= 1 << 36
type Timeout = Duration where it > 0s

Options is cli.Cli { socket as "-s --socket PATH", command as "COMMAND" }

Command is cli.Cli { edited as "edit" }

Serve is cli.Cli {
  helper as "--helper PROGRAM",
  timeout as "--timeout DURATION",
  away_after as "--away-after DURATION"
}

fn read_outline(file: Path) -> Outline {
  text = io.read_text(file)
  outline.parse(text) catch e { fail error.other("{file.display()}: {e}") }
}

fn follow_outline(file: Path) {
  settings.on_reload([file], 1s, _ => read_outline(file), latest => Previews.set_outline(latest))
}

fn serve(socket: Path, options: Serve) -> u8 {
  outline_file = options.outline.path()
  contents = read_outline(outline_file) catch e { return io.report(2, "previews: {e}") }
  typesetter = Helper { program: options.helper, timeout: options.timeout }
  typesetter.check_exists() catch e { return io.report(2, "previews: can't run the helper: {e}") }

  helpers = options.helpers else Process.cpu_count()
  state = Desk.new(contents, helpers, options.cache_mib << 20, options.away_after)
  with Previews = take state, Arrivals = Rounds.new(), Processes = ProcessList.new() {
    has_listened = listener.serve(
      net.socket_at(socket),
      0,
      talk.options,
      _ => Console.line("listening on {socket.display()}"),
      talk.handle_connection,
      talk.send_goodbye,
      background: () => {
        _ = tasks.all(
          () => runner.run_jobs(typesetter),
          runner.watch_departures,
          watch.watch_helpers,
          arrivals.run_rounds,
          () => follow_outline(outline_file),
        )
      },
    )
    if has_listened { 0 } else { 1 }
  }
}

fn print_reply(socket: Path, request: Str) -> u8 {
  io.write_stdout(client.call(socket, request)) catch e { return io.report(1, "previews: {e}") }
  0
}

pub fn main() -> u8 {
  options = cli.read<Options>("previews") catch e { return cli.report(e) }
  socket = options.socket.path()
  match options.command {
    :serve(serve_options) => serve(socket, serve_options)
    :page(reader, chapter, page) => print_reply(socket, "page {reader} {chapter} {page}")
    :next(reader, chapter, page) => print_reply(socket, "next {reader} {chapter} {page}")
    :edited(chapter, page) => print_reply(socket, "edit {chapter} {page}")
    :leave(reader) => print_reply(socket, "leave {reader}")
    :report => print_reply(socket, "report")
  }
}
