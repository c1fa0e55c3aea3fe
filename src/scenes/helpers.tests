// What the scenes share. A scene is a test that runs the real main on a simulated network, disk and
// clock.
import tasks
import server/scenarios {
  checkpoint, close, kill, power_loss, send_sigterm, start, wait, write_bytes,
}
import /src/main
import /src/model { ClockTick }

// ## Starting and stopping

// Runs a scene on a machine where the server has never been started.
pub fn with_machine(scene: fn()) { scenarios.run(main.main, autostart: false, scene) }

// Runs a scene with a server that's listening, and has an empty log in the folder `data`.
pub fn with_server(scene: fn()) {
  with_machine(() => {
    start_on("data", ["--new"])
    start_on("data")
    scene()
  })
}

// A later `start([])`, or a simulated restart, uses the same arguments again.
pub fn start_on(folder: Str, flags: List<Text> = []) {
  start(["--listen", "127.0.0.1:8090", "--data", folder] + flags)
}

pub type Ending = shutdown | crash | power_failure

pub fn stop(ending: Ending) {
  match ending {
    :shutdown => send_sigterm()
    :crash => kill()
    :power_failure => power_loss()
  }
}

pub fn restart(ending: Ending, flags: List<Text> = []) {
  stop(ending)
  close("client")
  start_on("data", flags)
}

// ## Talking to the server

// Sends text on the named connection, which stays open, and returns what arrives within a second.
pub fn send(connection: Str, text: Str) -> Text {
  write_bytes(connection, text, 1s).bytes().utf8_lossy()
}

// Sends one request, and returns its reply without the last newline.
pub fn ask(request: Str) -> Text { send("client", "{request}\n").trim_suffix("\n") }

// Sends lines on a new connection, and expects just this reply before it's closed.
pub fn expect_closed(lines: Str, reply: Str, timeout: Duration = 1s) {
  received = write_bytes("doomed", "{lines}\n", timeout)
  expect received.bytes().utf8_lossy() == "{reply}\n"
  expect received.is_closed()
  close("doomed")
}

// Returns none if the client can't tell what became of its request.
pub fn try_line(connection: Str, line: Str) -> Text? {
  // A simulation may cancel this client's own write, and write_bytes then abandons the whole test.
  reply = tasks.uncanceled(forever, () => write_bytes(connection, line, 60s))
  text = reply.bytes().utf8_lossy()
  if not reply.is_closed() and text != "" { return text }
  close(connection)
  if text is "" | "ERR unconfirmed\n" { none } else { text }
}

// ## Its disk

// The log compacts itself within about an hour of any change.
pub fn compact() { wait(61m, jumps: 10) }

// Returns each file in a folder, or none if there's no such folder.
pub fn files_in(folder: Str) -> Map<Text, List<u8>>? {
  scenarios.main_host().edit_disk(disk => {
    if not disk.is_folder(folder) { return none }
    disk.files.filter((path, _) => path.starts_with("{folder}/"))
  })
}

// ## Its clock

const start_of_2027 = Moment.from_seconds(1_798_761_600)

// A scene can stop its own clock, but not on an exact microsecond.
type StoppedClock {}

StoppedClock is Clock {
  fn now(self) -> Moment { start_of_2027 }
  fn monotonic(self) -> MonotonicTime { Clock.monotonic() }
  fn monotonic_micros(self) -> Int { Clock.monotonic_micros() }
}

fn main_at_start_of_2027() -> u8 {
  with Clock = StoppedClock {} { main.main() }
}

// Does what `with_machine` does, with the server's clock stopped at the start of 2027.
pub fn with_machine_in_2027(scene: fn()) {
  scenarios.run(main_at_start_of_2027, autostart: false, scene)
}

// Stops the server's clock halfway through the second that's five minutes before a tick, and
// returns that second.
pub fn stop_clock_before(tick: ClockTick) -> Int {
  seconds = tick - 300
  server = scenarios.main_host()
  server.set_clock_speed(0)
  server.move_clock(Duration.from_ms(seconds * 1_000 + 500 - checkpoint().at))
  seconds
}
