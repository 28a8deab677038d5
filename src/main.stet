import cli
import net
import unix
import server/listener
import ./desk { Desk, Previews }
import ./helper { Helper }
import ./pool { HelperCount }
import ./runner
import ./talk

// Renders page previews ahead of time.
data Options {
  socket: cli.File,  // the daemon's Unix socket
  command: Command,
}

type Command =
  | serve(Serve)  // run the daemon

data Serve {
  helper: cli.Setting,         // the typesetter, which is given a chapter and a page number
  helpers: HelperCount?,       // how many pages to render at once (default: one for each processor)
  cache_mib: CacheSize = 256,  // how much memory to keep rendered pages in
  timeout: Timeout = 2m,       // the time limit for one page
}

type CacheSize = Int where 0 <= it <= 1 << 36
type Timeout = Duration where it > 0s

Options is cli.Cli { socket as "-s --socket PATH", command as "COMMAND" }

Serve is cli.Cli {
  helper as "--helper PROGRAM", timeout as "--timeout DURATION"
}

fn serve(socket: Path, options: Serve) -> u8 {
  typesetter = Helper { program: options.helper, timeout: options.timeout }
  with Previews = Desk.new(options.helpers else Process.cpu_count(), options.cache_mib << 20) {
    has_listened = listener.serve(
      net.socket_at(socket),
      0,
      talk.options,
      _ => Console.line("listening on {socket.display()}"),
      talk.handle_connection,
      talk.send_goodbye,
      background: () => runner.run_jobs(typesetter),
    )
    if has_listened { 0 } else { 1 }
  }
}

fn main() -> u8 {
  options = cli.read<Options>("previews") catch e { return cli.report(e) }
  match options.command {
    :serve(serve_options) => serve(options.socket.path(), serve_options)
  }
}
