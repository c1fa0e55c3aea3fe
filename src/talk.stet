// Handles one connection: it reads lines, has the engine run them, and sends the replies.
import tasks
import server/auth_throttle
import server/listener
import ./access { Access }
import ./closing { send_goodbye, wait_for_close }
import ./engine { Engine }
import ./memory
import ./protocol { failure_text, Join, max_line_size, Read, Reply }
import ./terms { Cell, groups_in, Name, split_pair, Time }
import ./trash

const max_batch_size = 1_024
const chunk_size = 64 << 10

pub fn options(access: Access) -> listener.Options {
  listener.Options {
    idle_timeout: 10m,
    request_read_timeout: 60s,
    shutdown_timeout: 4s,
    files_per_connection: 0,
    limits: tasks.Limits { cpu: :per_slice(10s), memory: memory.max_per_connection },

    // Any number of strangers could wait in that line, before the lobby had seen them.
    queues_new_callers: access is :open,
  }
}

pub fn handle_connection(edit connection: listener.Connection, who_may_connect: Access) {
  // A client that hasn't been let in can't run anything, and all that it hears is fixed text.
  claim before Engine.run(_) { Access.admit returned true }
  claim before listener.Connection.send(_, bytes) {
    Access.admit returned true
      or bytes == "ERR denied\n"
      or (bytes == "OK\n" and auth_throttle.verify_token_text returned :valid(_))
  }

  // After a request has been run, the client hears nothing but `unconfirmed` until a later sync.
  claim before listener.Connection.send(_, bytes) {
    bytes == "ERR unconfirmed\n"
      or after Engine.run(_) returned _ { engine.wait_until_saved returned true }
  }

  // Rows are looked up after that sync, so they have to be at a time that was sealed before it.
  claim before Engine.read(group, _, time) {
    (any Engine.run(_) returned :read(read) { read.group == group and read.time == time })
      or any Engine.run(_) returned :join(join) {
        groups_in(join.pairs).has(group) and join.time == time
      }
  }

  // No line is run after a failure, an unknown group or a refused drop, so a progress report can't
  // overtake a write that was lost, and a second load can't be mixed with the first.
  claim never uses Engine.run except [run_next]
  claim before run_next(_) {
    not run_next returned :failed(_)
      and not run_next returned :refused(:unknown_group)
      and not run_next returned :refused(:cannot_drop)
      and not engine.wait_until_saved returned false
      and not Access.admit returned false
      and not access.check_token returned false
  }

  // Nor is a line dropped unheard: after the sign-in, only run_next takes any input.
  claim never uses Net.read except [listener.Connection.read_line, wait_for_close]
  claim before wait_for_close(_) { access.check_token returned false }
  claim never uses listener.Connection.skip except [listener.Connection.read_line]
  claim never uses listener.Connection.read_line except [access.check_token, run_next]

  // Flushing and reading only pass on what was given to `send`.
  claim never uses Net.write except [
    listener.Connection.send,
    listener.Connection.flush,
    listener.Connection.read_line,
    send_goodbye,
  ]

  claim before send_goodbye(_, _) { Engine.run never called }

  if not who_may_connect.admit(edit connection) { return }
  loop {
    connection.mark_idle()  // A shutdown doesn't wait for a connection that is between requests.
    replies = run_batch(edit connection)

    // Reads and refusals wait too, or a power failure could undo the watermark that they relied on.
    if not engine.wait_until_saved() { return connection.send(failure_text(:unconfirmed)) }
    send_replies(edit connection, replies)
    if replies.last() is some(reply) and reply.ends_connection() { return }
  }
}

// Waits for a request, and runs it and those that arrived with it, so that they share one sync.
fn run_batch(edit connection: listener.Connection) -> List<Reply> {
  var replies = List<Reply>()
  loop {
    invariant every earlier in replies { earlier is :failed(_) or Engine.run returned earlier }

    reply = run_next(edit connection)

    // The lines after a drop may need its memory.
    if reply is :dropped(id) { trash.wait_until_freed(id) }

    // A listing can be large, so a batch holds only one.
    is_last = reply.ends_connection() or reply is :listing(_)
    replies.push(reply)
    if is_last or replies.size >= max_batch_size or not connection.buffered().has('\n') {
      return replies
    }
  }
}

fn run_next(edit connection: listener.Connection) -> Reply {
  // It runs one line, just as it was parsed, and returns the engine's reply or else a failure.
  claim listener.Connection.read_line.calls.size <= 1 and Engine.run.calls.size <= 1
  claim before protocol.parse(text) {
    last listener.Connection.read_line returned received and received == text
  }

  claim before Engine.run(request) {
    last protocol.parse returned some(parsed) and parsed == request
  }

  claim if succeeds {
    result is :failed(:too_long | :bad_request) or Engine.run returned result
  }

  line = connection.read_line(max_line_size) catch :too_long { return :failed(:too_long) }
  Engine.run(protocol.parse(line) else return :failed(:bad_request))
}

fn send_replies(edit connection: listener.Connection, replies: [Reply]) {
  var output = ""
  for reply in replies {
    output.add(reply.text())
    if reply is :read(read) { add_read(edit connection, edit output, read) }
    if reply is :join(join) { add_join(edit connection, edit output, join) }
  }

  connection.send(output)
  connection.flush()
}

fn add_read(edit connection: listener.Connection, edit output: Text, read: Read) {
  Read { group, time, entities, features } = read
  for entity in entities.split(',') {
    add_rows(edit connection, edit output, Rows { group, time, entity, features })
  }
}

fn add_join(edit connection: listener.Connection, edit output: Text, join: Join) {
  claim before Engine.read(group, _, time) {
    groups_in(join.pairs).has(group) and time == join.time
  }

  for entity in join.entities.split(',') {
    for at, pair in join.pairs.split('\n') {
      (name, features) = split_pair(pair)
      group: Name = name
      prove groups_in(join.pairs)[at] == group
      rows = Rows { group, time: join.time, entity, features, shown_group: name }
      add_rows(edit connection, edit output, rows)
    }
  }
}

// The rows for one entity in one group, which are what reads and joins are both made of.
data Rows { group: read Name, time: Time, entity: Str, features: Str, shown_group: Str? = none }

// Looks up rows and adds them to `output`, which is sent whenever it's full. Other clients' changes
// go on in between, which is safe because none of them can alter a time that may be read.
fn add_rows(edit connection: listener.Connection, edit output: Text, rows: Rows) {
  for feature in rows.features.split(',') {
    cell = Cell { entity: rows.entity, feature }
    protocol.add_row(edit output, cell, rows.shown_group, Engine.read(rows.group, cell, rows.time))
    send_if_full(edit connection, edit output)
  }
}

fn send_if_full(edit connection: listener.Connection, edit output: Text) {
  if output.size >= chunk_size {
    connection.send(replace(edit output, ""))
    if not tasks.yield_now() { fail listener.EndReason.aborted }
  }
}
