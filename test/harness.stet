// Starts the built server, and talks to it, for the scripts.
import conns { Conns }
import exec
import net
import settings

// ## Starting and stopping

pub fn given_port() -> net.Port { settings.port("PORT") else panic("PORT isn't set") }

pub fn start_server(
  port: net.Port,
  flags: List<Text> = [],
  limits: List<exec.ResourceLimit> = [],
  folder: Str = "data",
  memory_limit: Setting = "200M",
  has_token: Bool = false,
) -> exec.Child {
  tokens = exec.EnvVar { name: "TOKENS", value: "ann:0123456789abcdef0123456789abcdef" }
  server = launch(port, ["--data", folder] + flags, memory_limit, exec.Start {
    error: :inherit,
    settings: if has_token { [tokens] } else { [] },
    limits,
  })

  if not is_listening(server) { panic("the server didn't start") }
  server
}

// Returns none if the server says that its memory limit is too low.
pub fn start_if_room(port: net.Port, memory_limit: Setting) -> exec.Child? {
  server = launch(port, ["--data", "data"], memory_limit, exec.Start { error: :pipe })
  if is_listening(server) { return server }

  errors = Exec.stream(server, :error) else panic("its errors were piped")
  var said = List<u8>()
  while errors.next() is some(piece) { said.extend(piece) }
  if exec.wait_for_end(server) is not :exited(2) or not said.contains("raise STET_MEMORY") {
    Log.line("it said {said.utf8_lossy()}")
    panic("the server didn't say why it stopped")
  }

  none
}

fn launch(
  port: net.Port,
  flags: List<Text>,
  memory_limit: Setting,
  take options: exec.Start,
) -> exec.Child {
  program = Env.get("PROGRAM") else panic("PROGRAM isn't set")
  command = exec.any_program(program, ["--listen", "127.0.0.1:{port}"] + flags)
  options.output = :pipe
  options.settings.push(exec.EnvVar { name: "STET_MEMORY", value: memory_limit })
  :started(server) = exec.start(command, options) else panic("the server didn't start")
  server
}

fn is_listening(server: exec.Child) -> Bool { Exec.stream(server, :output)?.next() is not none }

pub fn shut_down(server: exec.Child) {
  if exec.stop(server, :term, 10s) is not :exited(0) { panic("the server didn't stop cleanly") }
}

// ## Talking to the server

// Sends each script on a connection of its own, all at once, and returns what each got back.
pub fn exchange(port: net.Port, scripts: [Text]) -> List<Text> {
  var clients = Conns<Int>.new(conns.Limits {
    max_unsent_bytes: 1 << 20,
    max_connections: scripts.size,
    idle_timeout: 2m,
    write_timeout: 2m,
  })

  for i, script in scripts {
    if not clients.add(i, net.connect("127.0.0.1", port)) { panic("no room for a client") }
    if clients.send(i, script) is not :queued { panic("a script wasn't sent") }
    clients.shutdown(i)
  }

  var received = List.filled(scripts.size, List<u8>())
  while not clients.is_empty() {
    clients.wait()
    while clients.next() is some(event) {
      if event is :data(i, bytes) { received[i].extend(bytes) }
    }
  }

  received.map(bytes => bytes.utf8_lossy())
}

pub fn expect_reply(port: net.Port, what: Str, request: Str, reply: Str) {
  if exchange(port, [request])[0] != reply { panic("wrong reply to {what}") }
}

// Sends a request on a connection that stays open, and returns the one line of its reply.
pub fn ask(client: net.Conn, request: Str) -> Text {
  _ = Net.write(client, request)
  var reply = List<u8>()
  while not reply.ends_with("\n") and Net.read(client, edit reply, 100) is :ok(_) {}
  reply.utf8_lossy()
}

// ## Filling its memory

// A load is sent in rounds, and in each round this many connections send this many lines at once.
pub data Pace { connection_count: Size = 1, lines_each: Size = 10_000 }

// Sends line(0), line(1) and so on, until one gets `ERR full` or `count` have been sent, and
// returns how many got the reply `accepted`.
fn write_until_full(
  port: net.Port,
  count: Int,
  line: fn(Int) -> Text,
  accepted: Str = "OK none\n",
  pace: Pace = Pace {},
) -> Int {
  var fitted = 0
  while fitted < count {
    round_size = min(pace.connection_count * pace.lines_each, count - fitted)
    lines = List.filled_by(round_size, i => line(fitted + i))
    scripts = lines.chunks(pace.lines_each).map(chunk => chunk.join(""))
    var is_full = false
    for i, reply in exchange(port, scripts) {
      fitted += reply.count(accepted)
      if reply.replace(accepted, "") == "ERR full\n" {
        is_full = true
      } else if reply != accepted.repeat(scripts[i].count("\n")) {
        panic("wrong reply while filling memory")
      }
    }

    if is_full { break }
  }

  fitted
}

// Writes until the memory is full, which has to take fewer than `most` lines, and returns how many
// fitted.
pub fn fill(
  port: net.Port,
  line: fn(Int) -> Text,
  most: Int = 5_000_000,
  accepted: Str = "OK none\n",
  pace: Pace = Pace {},
) -> ignorable Int {
  fitted = write_until_full(port, most, line, accepted, pace)
  if fitted == most { panic("the server took more than its memory limit") }
  fitted
}

pub fn expect_written(port: net.Port, count: Int, line: fn(Int) -> Text) {
  fitted = write_until_full(port, count, line)
  if fitted < count { panic("only {fitted} of {count} writes fitted") }
}

pub const large_value = "v".repeat(60_000)
pub const largest_value = "v".repeat(65_536)

// Holds back the room for `count` large values while `load` fills the memory, and then frees it.
pub fn leave_room_for<E>(client: net.Conn, count: Int, load: fn() fails E) {
  writes = List.filled_by(count, i => "IN spare WRITE e{i} f 1 {large_value}\n")
  if not (["CREATE spare\n"] + writes).all(request => ask(client, request) == "OK none\n") {
    panic("there was no room to hold back")
  }

  load()
  if ask(client, "DROP spare\n") != "OK\n" { panic("wrong reply to a drop") }
}

// ## Signing in

pub const sign_in_line = "AUTH 0123456789abcdef0123456789abcdef\n"

pub fn sign_in(port: net.Port) -> net.Conn {
  client = net.connect("127.0.0.1", port)
  if ask(client, sign_in_line) != "OK\n" { panic("a client couldn't sign in") }
  client
}

// Opens 5,000 connections that each send these bytes, and leaves them open.
pub fn crowd(port: net.Port, sent: Str) -> List<net.Conn> {
  List.filled_by(5_000, _ => {
    stranger = net.connect("127.0.0.1", port)
    _ = Net.write(stranger, sent)
    stranger
  })
}
