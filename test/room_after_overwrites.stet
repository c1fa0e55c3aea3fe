// Restarts the built server on a log that leaves holes in memory as it's loaded, where the server
// that wrote it had none.
import io
import net
import ./harness {
  exchange, expect_reply, expect_written, fill, large_value, leave_room_for, shut_down,
  start_server,
}

const memory_limit: Setting = "150M"
const entity_count = 80_000
const value = "v".repeat(600)

fn main() {
  port = harness.given_port()
  first = start_server(port, ["--new"], memory_limit: memory_limit)
  leave_room_for(net.connect("127.0.0.1", port), 100, () => overwrite_and_fill(port))
  _ = exchange(port, ["REGISTER p\nREGISTER q\nPROGRESS p 1\nPROGRESS q 7\n"])
  check_answers(port)
  shut_down(first)

  second = start_server(port, memory_limit: memory_limit)
  check_answers(port)
  writes = List.filled_by(60, i => "WRITE e{i} g 2 {large_value}\n").join("")
  expect_reply(port, "writes after the restart", writes, "OK 1\n".repeat(60))
  shut_down(second)
  if io.list_names("data").size != 3 { panic("it left a file behind") }
}

fn overwrite_and_fill(port: net.Port) {
  expect_written(port, entity_count, i => "WRITE e{i} f 1 \n")
  for remainder in [0, 1] {
    expect_written(port, entity_count / 2, i => "WRITE e{2 * i + remainder} f 1 {value}\n")
  }

  // The even ones came together, so what they free can be used for anything. But the compacted log
  // has them in between the odd ones.
  compact(port)
  expect_written(port, entity_count / 2, i => "WRITE e{2 * i} f 1 short\n")
  fill(port, i => "WRITE larger f {-i} {value}{value}\n")
}

// Adds to the log until it's compacted.
fn compact(port: net.Port) {
  var size = 0
  while log_size() >= size {
    size = log_size()
    expect_written(port, 10, _ => "WRITE ann bio 1 {large_value}\n")
  }
}

fn log_size() -> Int { [0, 1].sum(i => io.stat("data/changes.{i}")?.size else 0) }

fn check_answers(port: net.Port) {
  expect_reply(port, "PIPELINES", "PIPELINES\n", "OK 2\np 1\nq 7\n")
  entities = List.filled_by(entity_count, i => "e{i}").join(",")
  rows = List.filled_by(entity_count, i => "e{i} f 1 {if i % 2 == 0 { "short" } else { value }}\n")
  expect_reply(port, "a read", "READ 1 {entities} f\n", "OK {entity_count}\n" + rows.join(""))
}
