// Tries the built server on real sockets: many pipelines at once, the largest requests, and the
// same answers after it's killed, after it's shut down and when its memory is full. Then it tries
// the most groups and pipelines, and too many connections.
import exec
import net
import ./harness { ask, exchange, expect_reply, fill, largest_value, Pace, shut_down, start_server }

const pipeline_count = 200
const writes_each = 2_000
const few_files = 128

fn main() {
  port = harness.given_port()
  first = start_server(port, ["--new", "--clock", "ms"])
  run_pipelines(port)
  report_future(port)
  write_largest_value(port)
  backfill(port)
  check_answers(port)
  _ = exec.stop(first, :kill, 10s)

  second = start_server(port)
  check_answers(port)
  fill(port, filler_line, most: 4_800, accepted: "OK {later}\n", pace: Pace { lines_each: 16 })
  check_answers(port)
  create_most_groups(port)
  register_most_pipelines(port)
  shut_down(second)

  third = start_server(port)
  check_answers(port)
  shut_down(third)

  fourth = start_server(port, limits: [
    exec.ResourceLimit { resource: :files, soft: few_files, hard: few_files },
  ])
  check_longest_listing(port)
  check_most_groups(port)
  fill_connections(port)
  shut_down(fourth)
}

// Each pipeline backfills one entity, newest first, and then reports that it's done. That's enough
// data for the log to be compacted while they write.
fn run_pipelines(port: net.Port) {
  registrations = List.filled_by(pipeline_count, i => "REGISTER p{i}\n").join("")
  expect_reply(port, "REGISTER", registrations, "OK none\n".repeat(pipeline_count))

  scripts = List.filled_by(pipeline_count, i => {
    var script = ""
    for time in reverse 0..writes_each { script.add("WRITE e{i} f0 {time} value {i}/{time}\n") }
    script + "PROGRESS p{i} {writes_each}\n"
  })

  // Only the last pipeline to finish moves the watermark.
  replies = exchange(port, scripts)
  held_back = "OK none\n".repeat(writes_each + 1)
  finished = "OK none\n".repeat(writes_each) + "OK {writes_each}\n"
  if replies.count(it => it == finished) != 1
      or replies.count(it => it == held_back) != pipeline_count - 1 {
    panic("wrong replies to the pipelines")
  }
}

fn report_future(port: net.Port) {
  for time in [(Clock.now() + 10m).ms(), Clock.now().micros(), Int.max_value()] {
    expect_reply(port, "future progress", "PROGRESS p0 {time}\n", "ERR future {writes_each}\n")
  }
}

const longest_name = "n".repeat(256)
const later = writes_each + 1

fn write_largest_value(port: net.Port) {
  request = "WRITE {longest_name} {longest_name} {later} {largest_value}\n"
  expect_reply(port, "the largest write", request, "OK {writes_each}\n")
  _ = exchange(port, List.filled_by(pipeline_count, i => "PROGRESS p{i} {later}\n"))
}

// Loads history from below main's watermark into the group `g`, and leaves it with no pipeline.
fn backfill(port: net.Port) {
  writes = List.filled_by(1_000, i => "IN g WRITE e{i} f0 5 old {i}\n").join("")
  requests = "CREATE g\nIN g REGISTER p\n{writes}IN g PROGRESS p 9\nIN g REMOVE p\n"
  expect_reply(port, "a backfill", requests, "OK none\n".repeat(1_002) + "OK 9\nOK 9\n")
}

fn filler_line(i: Int) -> Text {
  "WRITE filler-{i / 16} f{i % 16} {later + 1} {largest_value}\n"
}

fn check_answers(port: net.Port) {
  expect_reply(port, "a late write", "WRITE e0 f0 {later} x\n", "ERR late {later}\n")
  check_every_value(port)
  check_most_cells(port)
  check_longest_line(port)
  check_largest_join(port)
  check_most_pairs(port)
}

fn check_every_value(port: net.Port) {
  entities = List.filled_by(pipeline_count, i => "e{i}").join(",")
  var requests = "", replies = ""
  for time in 0..writes_each {
    requests.add("READ {time} {entities} f0\n")
    replies.add("OK {pipeline_count}\n")
    for i in 0..pipeline_count { replies.add("e{i} f0 {time} value {i}/{time}\n") }
  }

  expect_reply(port, "a read of each time", requests, replies)
}

fn check_most_cells(port: net.Port) {
  var reply = "OK 1000000\n"
  for i in 0..1_000 {
    for j in 0..1_000 {
      reply.add(
        if i < pipeline_count and j == 0 { "e{i} f0 7 value {i}/7\n" } else { "e{i} f{j} none\n" }
      )
    }
  }

  entities = List.filled_by(1_000, i => "e{i}").join(",")
  features = List.filled_by(1_000, j => "f{j}").join(",")
  expect_reply(port, "the largest read", "READ 7 {entities} {features}\n", reply)
}

// The request is nearly 1 MiB of the shortest names, and the reply is larger than a connection's
// memory limit.
fn check_longest_line(port: net.Port) {
  entities = "x,".repeat(390_000) + List.filled(1_024, longest_name).join(",")
  row = "{longest_name} {longest_name} {later} {largest_value}\n"
  reply = "OK 391024\n" + "x {longest_name} none\n".repeat(390_000) + row.repeat(1_024)
  expect_reply(port, "the longest line", "READ {later} {entities} {longest_name}\n", reply)
}

fn check_largest_join(port: net.Port) {
  var reply = "OK 1000000\n"
  for i in 0..1_000 {
    reply.add(
      if i < pipeline_count { "e{i} main f0 7 value {i}/7\n" } else { "e{i} main f0 none\n" }
    )
    for j in 1..500 { reply.add("e{i} main f{j} none\n") }
    reply.add("e{i} g f0 5 old {i}\n")
    for j in 1..500 { reply.add("e{i} g f{j} none\n") }
  }

  entities = List.filled_by(1_000, i => "e{i}").join(",")
  features = List.filled_by(500, j => "f{j}").join(",")
  expect_reply(port, "the largest join", "JOIN 7 {entities} main {features} g {features}\n", reply)
}

// The request is nearly 1 MiB of the shortest pairs.
fn check_most_pairs(port: net.Port) {
  pairs = "g x ".repeat(262_000) + "main f0"
  rows = "e1 g x none\n".repeat(262_000) + "e1 main f0 7 value 1/7\n"
  expect_reply(port, "the most pairs", "JOIN 7 e1,e1,e1 {pairs}\n", "OK 786003\n" + rows.repeat(3))
  expect_reply(port, "an early join", "JOIN 10 e1 {pairs}\n", "ERR early 9 g\n")
}

fn long_name(i: Int) -> Text { i.zero_pad(256) }

// The memory is full by now, which stops a write to any group, but not the making of one.
fn create_most_groups(port: net.Port) {
  requests = List.filled_by(998, i => "CREATE {long_name(i)}\n").join("")
  expect_reply(port, "the most groups", requests, "OK none\n".repeat(998))
  check_most_groups(port)
  fill(port, i => "IN g WRITE filler f{i} 10 {largest_value}\n", most: 64, accepted: "OK 9\n")
}

fn check_most_groups(port: net.Port) {
  expect_reply(port, "a group too many", "CREATE extra\n", "ERR too_many_groups\n")
  empty = List.filled_by(998, i => "{long_name(i)} none\n").join("")
  listing = "OK 1000\n{empty}g 9\nmain {later}\n"
  expect_reply(port, "the longest list of groups", "GROUPS\n".repeat(100), listing.repeat(100))
}

// The memory is full by now, which mustn't stop a pipeline from joining or leaving.
fn register_most_pipelines(port: net.Port) {
  removals = List.filled_by(pipeline_count, i => "REMOVE p{i}\n").join("")
  expect_reply(port, "REMOVE", removals, "OK {later}\n".repeat(pipeline_count))

  for thousand in 0..10 {
    requests = List.filled_by(1_000, i => "REGISTER {long_name(thousand * 1_000 + i)}\n")
    expect_reply(port, "the most pipelines", requests.join(""), "OK {later}\n".repeat(1_000))
  }

  expect_reply(port, "a pipeline too many", "REGISTER extra\n", "ERR too_many_pipelines\n")
  expect_reply(port, "one in another group", "IN g REGISTER p\n", "ERR too_many_pipelines\n")
  check_longest_listing(port)
}

fn check_longest_listing(port: net.Port) {
  listing = "OK 10000\n" + List.filled_by(10_000, i => "{long_name(i)} {later}\n").join("")
  expect_reply(port, "the longest listing", "PIPELINES\n".repeat(8), listing.repeat(8))
}

fn fill_connections(port: net.Port) {
  var clients = List<net.Conn>()
  loop {
    client = net.connect("127.0.0.1", port)
    reply = ask(client, "WATERMARK\n")
    if reply == "ERR busy\n" { break }
    if reply != "OK {later}\n" { panic("wrong reply while filling the connections") }
    if clients.size >= few_files { panic("the server took more connections than it has files") }
    clients.push(client)
  }

  if clients.size < few_files / 4 { panic("the server was busy too soon") }
  removal = "REMOVE {long_name(0)}\n"
  if ask(net.connect("127.0.0.1", port), removal) != "ERR busy\n" { panic("a client got in") }

  // Those that got in are still served, and the request that was turned away wasn't run.
  if ask(clients[0], removal) != "OK {later}\n" { panic("a busy server ran a request") }
  if not clients.all(client => ask(client, "WATERMARK\n") == "OK {later}\n") {
    panic("a client lost its place")
  }
}
