// Drops a group that has filled the built server's memory, and checks that the memory can be used
// again at once, and that the drop outlasts a crash.
import exec
import ./harness { expect_reply, expect_written, fill, largest_value, shut_down, start_server }
import ./sample

const memory_limit: Setting = "150M"

fn main() {
  port = harness.given_port()
  first = start_server(port, ["--new"], memory_limit: memory_limit)
  sample.load(port)
  expect_reply(port, "CREATE", "CREATE g002\nCREATE g003\n", "OK none\nOK none\n")
  sample.check_join(port)

  // Nearly all of its memory can be used again, as often as it's dropped.
  fitted = fill(port, i => new_entity_line("g002", i), most: 2_000_000)
  for _ in 0..2 {
    expect_reply(port, "a drop when full", "DROP g002\nCREATE g002\n", "OK\nOK none\n")
    refitted = fill(port, i => new_entity_line("g002", i), most: 2_000_000)
    if refitted < fitted * 9 / 10 { panic("a dropped group kept its memory") }
  }

  // The lines that are sent with a drop have its memory too.
  large_writes = List.filled_by(500, i => "IN g002 WRITE e{i} f 5 {largest_value}\n").join("")
  requests = "DROP g002\nCREATE g002\n{large_writes}DROP g002\n"
  expect_reply(port, "a drop when full", requests, "OK\n" + "OK none\n".repeat(501) + "OK\n")
  expect_written(port, 100_000, i => new_entity_line("g003", i))

  _ = exec.stop(first, :kill, 10s)
  second = start_server(port, memory_limit: memory_limit)
  expect_reply(port, "GROUPS after a drop", "GROUPS\n", "OK 3\nchurn 120\ng003 none\nmain 150\n")
  sample.check_join(port)
  expect_reply(port, "a write after that restart", "WRITE bob plan 200 free\n", "OK 150\n")
  shut_down(second)
}

fn new_entity_line(group: Str, i: Int) -> Text { "IN {group} WRITE e{i} f 5 v\n" }
