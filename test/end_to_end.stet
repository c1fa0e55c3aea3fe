// Takes one folder through each of the built server's jobs in turn, with little memory and nearly
// every place for a group or a pipeline taken. Each step goes on from the one before.
import exec
import net
import tasks
import ./harness { ask, expect_reply, expect_written, fill, shut_down, sign_in, start_server }
import ./sample

const memory_limit: Setting = "150M"

fn main() {
  port = harness.given_port()
  var server = start_server(port, ["--new"], memory_limit: memory_limit)
  set_up(port)

  // A backfill that's loaded newest first fills the memory, and can be read past and dropped.
  fitted = fill(port, i => backfill_line("g004", i))
  check_large_read(port)
  server = restart(server, port)
  check_large_read(port)
  sample.check_join(port)
  expect_reply(port, "a drop after a restart", "DROP g004\n", "OK\n")

  // Most of it leaves room for more, after a restart too.
  expect_written(port, fitted * 9 / 10, i => backfill_line("g005", i))
  server = restart(server, port)
  expect_reply(port, "a write after a restart", "IN g005 WRITE ann score 5 0.5\n", "OK none\n")

  // Under too low a limit, it doesn't start, and loses nothing.
  shut_down(server)
  if harness.start_if_room(port, "30M") is some(started) {
    shut_down(started)
    panic("it listened without room")
  }

  server = start_server(port, memory_limit: memory_limit)
  sample.check_join(port)

  // A drop's memory is free as soon as it's answered.
  reload = "DROP g005\nCREATE g005\nIN g005 PIPELINES\n"
  expect_reply(port, "a drop and what follows it", reload, "OK\nOK none\nOK 0\n")
  expect_written(port, 130_000, i => "IN g005 WRITE e{i} f 5 v\n")

  // Strangers don't stop those who sign in.
  shut_down(server)
  server = start_server(port, memory_limit: memory_limit, has_token: true)
  for sent in ["", "AUTH " + "x".repeat(16_000)] { write_among_strangers(port, sent) }

  // The watermark follows the slowest of many pipelines, after a crash too.
  server = restart(server, port)
  report_progress(port)
  _ = exec.stop(server, :kill, 10s)
  server = start_server(port, memory_limit: memory_limit)
  reports = "IN risk PROGRESS p3 30000\nIN risk PROGRESS p1 30000\n"
  expect_reply(port, "reports after a crash", reports, "OK 1003\nOK 1004\n")

  check_forgotten_progress(port)
  check_lookalike_names(port)
  check_order_around_drop(port)
  drop_held_back_load(port)

  // A long history is filled in from behind, and outlasts a crash.
  write_long_history(port)
  _ = exec.stop(server, :kill, 10s)
  server = start_server(port, memory_limit: memory_limit)
  check_long_history(port)

  // A shutdown doesn't run an unfinished line.
  shut_down(server)
  shut_down_among_strangers(start_server(port, memory_limit: memory_limit, has_token: true), port)
  server = start_server(port, memory_limit: memory_limit)
  expect_replies(port, [("IN g008 WATERMARK", "OK 400")])
  shut_down(server)
}

fn restart(take server: exec.Child, port: net.Port) -> exec.Child {
  shut_down(server)
  start_server(port, memory_limit: memory_limit)
}

// Leaves 998 groups, and the pipelines p and p1 to p9997 in `risk`, all at 150.
fn set_up(port: net.Port) {
  sample.load(port)
  risk = "CREATE risk\nIN risk REGISTER p\nIN risk PROGRESS p 150\n"
  expect_reply(port, "setting up risk", risk, "OK none\nOK none\nOK 150\n")
  expect_written(port, 995, i => "CREATE g{(i + 4).zero_pad(3)}\n")
  registrations = List.filled_by(9_997, i => "IN risk REGISTER p{i + 1}\n").join("")
  expect_reply(port, "REGISTER", registrations, "OK 150\n".repeat(9_997))
}

// Each entity gets 129 values, newest first.
fn backfill_line(group: Str, i: Int) -> Text {
  "IN {group} WRITE user{i / 129} score {129 - i % 129} 0.5\n"
}

fn write_among_strangers(port: net.Port, sent: Str) {
  early = sign_in(port)
  strangers = harness.crowd(port, sent)
  if ask(early, "IN g005 WRITE ann f 5 v\n") != "OK none\n"
      or ask(sign_in(port), "IN g005 WRITE bob f 5 v\n") != "OK none\n" {
    panic("strangers stopped a write")
  }

  _ = take strangers
}

fn report_progress(port: net.Port) {
  reports = List.filled_by(9_997, i => "IN risk PROGRESS p{i + 1} {1_001 + i}\n").join("")
  expect_reply(port, "a round of reports", reports, "OK 150\n".repeat(9_997))
  expect_replies(port, [
    ("IN risk PROGRESS p 20000", "OK 1001"),
    ("IN risk REMOVE p1", "OK 1002"),
    ("IN risk PROGRESS p2 900", "OK 1002"),
    ("IN risk PROGRESS p2 30000", "OK 1003"),
    ("IN risk REGISTER p1", "OK 1003"),
  ])
}

fn check_large_read(port: net.Port) {
  request = "READ 150 {List.filled(250_000, "ann").join(",")} plan\n"
  expect_reply(port, "a large read", request, "OK 250000\n" + "ann plan 100 gold\n".repeat(250_000))
}

// Sends each request on a new connection. The requests and replies leave out their last newlines.
fn expect_replies(port: net.Port, dialog: [(Text, Text)]) {
  for (request, reply) in dialog { expect_reply(port, request, "{request}\n", "{reply}\n") }
}

// A write may be behind a pipeline's progress, and a removed pipeline's progress is forgotten.
fn check_forgotten_progress(port: net.Port) {
  expect_replies(port, [
    ("IN risk WRITE cy score 1005 0.3", "OK 1004"),
    ("IN risk REMOVE p", "OK 1004"),
    ("IN risk REGISTER p", "OK 1004"),
    ("IN risk PROGRESS p4 30000", "OK 1004"),
    ("IN risk READ 1005 cy score", "ERR early 1004"),
    ("IN risk PROGRESS p 1006", "OK 1005"),
    ("IN risk READ 1005 cy score", "OK 1\ncy score 1005 0.3"),
  ])
}

// Names are compared byte for byte.
fn check_lookalike_names(port: net.Port) {
  (composed, decomposed) = ("\u{e9}", "e\u{301}")
  rows = "{composed} left 130 yes\n{decomposed} left none\nAnn left 130 yes\nann left 110 no"
  expect_replies(port, [
    ("IN churn WRITE {composed} left 130 yes", "OK 120"),
    ("IN churn WRITE Ann left 130 yes", "OK 120"),
    ("IN churn PROGRESS Loader 130", "ERR unknown_pipeline"),
    ("IN churn PROGRESS loader 130", "OK 130"),
    ("IN churn READ 130 {composed},{decomposed},Ann,ann left", "OK 4\n{rows}"),
  ])
}

// Replies of every kind keep their order, and the line after an unknown group isn't run.
fn check_order_around_drop(port: net.Port) {
  dialog = [
    ("IN churn WRITE cy left 140 none", "OK 130\n"),
    ("IN churn PROGRESS loader 140", "OK 140\n"),
    ("JOIN 140 cy churn left risk score", "OK 2\ncy churn left 140 none\ncy risk score none\n"),
    ("DROP g007", "OK\n"),
    ("IN churn PIPELINES", "OK 1\nloader 140\n"),
    ("IN churn READ 140 cy left", "OK 1\ncy left 140 none\n"),
    ("IN g007 WATERMARK", "ERR unknown_group\n"),
    ("IN churn PROGRESS loader 999", ""),
  ]

  client = net.connect("127.0.0.1", port)
  _ = Net.write(client, dialog.map(pair => "{pair.0}\r\n").join(""))
  if read_until_closed(client) != dialog.map(pair => pair.1).join("") {
    panic("wrong replies around a drop")
  }

  expect_replies(port, [("IN churn WATERMARK", "OK 140")])
}

// A load that reported as it went can be dropped, if another pipeline held it back.
fn drop_held_back_load(port: net.Port) {
  expect_replies(port, [
    ("IN risk REMOVE p9996", "OK 1005"),
    ("IN risk REMOVE p9997", "OK 1005"),
    ("IN g008 REGISTER hold", "OK none"),
    ("IN g008 REGISTER loader", "OK none"),
    ("IN g008 PROGRESS loader 5000", "OK none"),
    ("DROP g008", "OK"),
    ("CREATE g008", "OK none"),
    ("IN g008 REGISTER loader", "OK none"),
    ("IN g008 PROGRESS loader 0", "OK 0"),
  ])
}

fn write_long_history(port: net.Port) {
  writes = List.filled_by(200, i => "IN g008 WRITE ann n {2 + 2 * i} first\n")
    + List.filled_by(133, i => "IN g008 WRITE ann n {399 - 3 * i} second\n")
  expect_reply(port, "a long history", writes.join(""), "OK 0\n".repeat(writes.size))
}

fn check_long_history(port: net.Port) {
  expect_replies(port, [
    ("IN g008 PROGRESS loader 400", "OK 400"),
    ("IN g008 READ 1 ann n", "OK 1\nann n none"),
    ("IN g008 READ 113 ann n", "OK 1\nann n 112 first"),
    ("IN g008 READ 115 ann n", "OK 1\nann n 114 second"),
  ])

  var requests = "", replies = "", latest = ""
  for time in 2..=400 {
    if time % 2 == 0 { latest = "{time} first" }
    if time % 3 == 0 { latest = "{time} second" }
    requests.add("IN g008 READ {time} ann n\n")
    replies.add("OK 1\nann n {latest}\n")
  }

  expect_reply(port, "a read of each time", requests, replies)
}

// Of 301 strangers, the first is turned out. The second signs in, and is partway through a line
// when the server is shut down.
fn shut_down_among_strangers(server: exec.Child, port: net.Port) {
  clients = List.filled_by(301, _ => net.connect("127.0.0.1", port))
  if read_until_closed(clients[0]) != "" { panic("a stranger that was turned out got a reply") }
  if ask(clients[1], harness.sign_in_line) != "OK\n" { panic("a client couldn't sign in") }
  _ = Net.write(clients[1], "IN g008 PROGRESS loader 900")
  if exec.stop(server, :term, 5s) is not :exited(0) { panic("the server didn't stop in time") }
  _ = take clients
}

fn read_until_closed(client: net.Conn) -> Text {
  var received = List<u8>()
  loop {
    match tasks.limit_waits(30s, () => Net.read(client, edit received, 1_000)) {
      :ok(_) => {}
      :closed => return received.utf8_lossy()
      else => panic("the server didn't close a connection")
    }
  }
}
