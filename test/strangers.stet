// Sends a crowd of connections that don't sign in to the built server, when its memory is nearly
// full.
import net
import tasks
import ./harness { ask, crowd, large_value, leave_room_for, shut_down, sign_in, start_server }

fn main() {
  port = harness.given_port()
  long_token = "AUTH " + "x".repeat(16_000)
  for (folder, sent) in [
    ("silent", ""),
    ("unfinished", long_token),
    ("denied", "hello\n"),
    ("talkative", "{long_token}\n{large_value}"),
    ("endless", large_value),
    ("browsers", "GET / HTTP/1.1\r\nHost: a\r\n\r\n"),
  ] {
    check_crowd(port, folder, sent)
  }
}

fn check_crowd(port: net.Port, folder: Str, sent: Str) {
  Log.line("the strangers are {folder}")
  server = start_server(port, ["--new"], folder: folder, memory_limit: "50M", has_token: true)
  leave_room_for(sign_in(port), 50, () => {
    filler = sign_in(port)
    var time = 0
    while ask(filler, "WRITE filler f {time} {large_value}\n") == "OK none\n" { time += 1 }
  })

  early = sign_in(port)
  strangers = crowd(port, sent)
  write(early, "early", 15)
  write(sign_in(port), "late", 15)
  sign_in_together(port)
  _ = take strangers
  shut_down(server)
}

// They all connect before any of them sends its token.
fn sign_in_together(port: net.Port) {
  clients = List.filled_by(200, _ => net.connect("127.0.0.1", port))
  _ = tasks.sleep(200ms)
  if not clients.all(client => ask(client, harness.sign_in_line) == "OK\n") {
    panic("a client was kept out")
  }
}

fn write(client: net.Conn, entity: Str, count: Int) {
  for time in 0..count {
    if ask(client, "WRITE {entity} f {time} {large_value}\n") != "OK none\n" {
      panic("strangers stopped a write")
    }
  }
}
