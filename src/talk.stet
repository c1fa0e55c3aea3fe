// Handles one connection: it reads each line, has the engine run it, and sends the reply.
import net
import tasks
import server/listener
import ./engine { Engine }
import ./protocol { failure_text, max_line_size, Query, Reply }
import ./terms { Cell }

const chunk_size = 64 << 10

pub const options: listener.Options = listener.Options {
  idle_timeout: 10m,
  request_read_timeout: 60s,
  shutdown_timeout: 4s,
  files_per_connection: 0,
  limits: tasks.Limits { cpu: :per_slice(10s), memory: 64 * max_line_size },
}

pub fn handle_connection(edit connection: listener.Connection) {
  loop {
    connection.mark_idle()  // A shutdown doesn't wait for a connection that is between requests.
    line = connection.read_line(max_line_size)

    // A bad line closes the connection, since the client may be speaking some other protocol.
    request = protocol.parse(line) else return connection.send(failure_text(:bad_request))
    reply = Engine.run(request)
    if reply is :failed(failure) { return connection.send(failure_text(failure)) }

    // Reads and refusals wait too, or a power failure could undo the watermark that they relied on.
    if not engine.wait_until_saved() { return connection.send(failure_text(:unconfirmed)) }
    send_reply(edit connection, reply)
  }
}

fn send_reply(edit connection: listener.Connection, reply: Reply) {
  var output = reply.text()
  if reply is :snapshot(query) { add_rows(edit connection, edit output, query) }
  connection.send(output)
}

// Adds a snapshot's rows to `output`, which is sent whenever it's full. Other clients' changes go
// on in between, which is safe because none of them can alter a snapshot that may be read.
fn add_rows(edit connection: listener.Connection, edit output: Text, query: Query) {
  for entity in query.entities {
    for feature in query.features {
      cell = Cell { entity, feature }
      output.add(protocol.row_text(cell, Engine.read(cell, query.time)))
      if output.size >= chunk_size {
        connection.send(replace(edit output, ""))
        if not tasks.yield_now() { fail listener.EndReason.aborted }
      }
    }
  }
}

// The listener calls this whenever a connection ends, unless handle_connection returned normally.
pub fn send_goodbye(socket: net.Conn, reason: listener.EndReason) {
  match reason {
    :full => _ = Net.write(socket, failure_text(:busy).bytes)
    :too_long => _ = Net.write(socket, failure_text(:too_long).bytes)
    :draining | :idle | :stopped(_) | :closed | :aborted => {}
  }
}
