// Takes one folder through each of the built server's jobs in turn, with little memory and nearly
// every place for a group or a pipeline taken. Each step goes on from the one before.
import exec
import net
import ./harness { ask, expect_reply, expect_written, fill, shut_down, sign_in, start_server }
import ./sample

const memory_limit: Setting = "150M"

fn main() {
  port = harness.given_port()
  var server = start_server(port, ["--new"], memory_limit: memory_limit)
  set_up(port)

  // A backfill that's loaded newest first fills the memory, and can be read past and dropped.
  fitted = fill(port, i => backfill_line("g004", i))
  check_large_read(port)
  server = restart(server, port)
  check_large_read(port)
  sample.check_join(port)
  expect_reply(port, "a drop after a restart", "DROP g004\n", "OK\n")

  // Most of it leaves room for more, after a restart too.
  expect_written(port, fitted * 9 / 10, i => backfill_line("g005", i))
  server = restart(server, port)
  expect_reply(port, "a write after a restart", "IN g005 WRITE ann score 5 0.5\n", "OK none\n")

  // Under too low a limit, it doesn't start, and loses nothing.
  shut_down(server)
  if harness.start_if_room(port, "30M") is some(started) {
    shut_down(started)
    panic("it listened without room")
  }

  server = start_server(port, memory_limit: memory_limit)
  sample.check_join(port)

  // A drop's memory is free as soon as it's answered.
  reload = "DROP g005\nCREATE g005\nIN g005 PIPELINES\n"
  expect_reply(port, "a drop and what follows it", reload, "OK\nOK none\nOK 0\n")
  expect_written(port, 130_000, i => "IN g005 WRITE e{i} f 5 v\n")

  // Strangers don't stop those who sign in.
  shut_down(server)
  server = start_server(port, memory_limit: memory_limit, has_token: true)
  for sent in ["", "AUTH " + "x".repeat(16_000)] { write_among_strangers(port, sent) }

  // The watermark follows the slowest of many pipelines, after a crash too.
  server = restart(server, port)
  report_progress(port)
  _ = exec.stop(server, :kill, 10s)
  server = start_server(port, memory_limit: memory_limit)
  reports = "IN risk PROGRESS p3 30000\nIN risk PROGRESS p1 30000\n"
  expect_reply(port, "reports after a crash", reports, "OK 1003\nOK 1004\n")
  shut_down(server)
}

fn restart(take server: exec.Child, port: net.Port) -> exec.Child {
  shut_down(server)
  start_server(port, memory_limit: memory_limit)
}

// Leaves 998 groups, and the pipelines p and p1 to p9997 in `risk`, all at 150.
fn set_up(port: net.Port) {
  sample.load(port)
  risk = "CREATE risk\nIN risk REGISTER p\nIN risk PROGRESS p 150\n"
  expect_reply(port, "setting up risk", risk, "OK none\nOK none\nOK 150\n")
  expect_written(port, 995, i => "CREATE g{(i + 4).zero_pad(3)}\n")
  registrations = List.filled_by(9_997, i => "IN risk REGISTER p{i + 1}\n").join("")
  expect_reply(port, "REGISTER", registrations, "OK 150\n".repeat(9_997))
}

// Each entity gets 129 values, newest first.
fn backfill_line(group: Str, i: Int) -> Text {
  "IN {group} WRITE user{i / 129} score {129 - i % 129} 0.5\n"
}

fn write_among_strangers(port: net.Port, sent: Str) {
  early = sign_in(port)
  strangers = harness.crowd(port, sent)
  if ask(early, "IN g005 WRITE ann f 5 v\n") != "OK none\n"
      or ask(sign_in(port), "IN g005 WRITE bob f 5 v\n") != "OK none\n" {
    panic("strangers stopped a write")
  }

  _ = take strangers
}

fn report_progress(port: net.Port) {
  reports = List.filled_by(9_997, i => "IN risk PROGRESS p{i + 1} {1_001 + i}\n").join("")
  expect_reply(port, "a round of reports", reports, "OK 150\n".repeat(9_997))
  for (request, watermark) in [
    ("PROGRESS p 20000", 1_001),
    ("REMOVE p1", 1_002),
    ("PROGRESS p2 900", 1_002),
    ("PROGRESS p2 30000", 1_003),
    ("REGISTER p1", 1_003),
  ] {
    expect_reply(port, request, "IN risk {request}\n", "OK {watermark}\n")
  }
}

fn check_large_read(port: net.Port) {
  request = "READ 150 {List.filled(250_000, "ann").join(",")} plan\n"
  expect_reply(port, "a large read", request, "OK 250000\n" + "ann plan 100 gold\n".repeat(250_000))
}
