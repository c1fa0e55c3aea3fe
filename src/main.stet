// snapshots --listen HOST:PORT
//
// Keeps timestamped feature values, and answers as-of reads up to the watermark.
import cli
import net
import tasks
import server/listener
import ./engine { Core, Engine }
import ./state { State }
import ./talk

data Options is cli.Cli {
  listen: net.Address,  // where clients connect
}

// The exit code is 2 for a bad option, and 1 for any other failure.
fn main() {
  options = cli.read<Options>("snapshots")
  with Engine = Core.new(State.new()) { serve(options.listen) }
}

fn serve(address: net.Address) {
  has_listened = listener.serve(
    address.host,
    address.port,
    talk.options,
    port => Console.line("listening on {address.line_with_port(port)}"),
    connection => talk.handle_connection(edit connection),
    talk.send_goodbye,
  )
  if not has_listened { tasks.quit(1) }
}
