// Fills the built server's memory with loads of many shapes, and checks that each restart leaves
// about as much room as there was, from the log as it was written and from a compacted one.
import net
import random
import tasks
import ./harness {
  expect_reply, expect_written, fill, large_value, leave_room_for, shut_down, start_server,
}

const memory_limit: Setting = "80M"

// Room is counted in large values. The runtime measures its memory in steps of up to 2 MB.
const tolerance = 40

type Order = oldest_first | newest_first | shuffled

// Each entity gets `length` values, and `width` entities are loaded side by side.
data Shape { order: Order, length: Int, width: Int, value_size: Int }

fn main() {
  port = harness.given_port()
  var rng = random.new(1)
  var shapes = List.filled_by(9, i => {
    // Lists tend to waste the most when they're a little longer than a power of two.
    power = 1 << rng.between(5, 9)
    Shape {
      order: Order.all[i % 3],
      length: power + rng.between(1, power / 4),
      width: [1, 100, 2_000][i / 3],
      value_size: rng.below(30),
    }
  })

  // The compacted part of this one's log is in order, and the rest falls in between.
  shapes.push(Shape { order: :shuffled, length: 1_000_000, width: 1, value_size: 3 })
  tasks.each_index(2, lane => {
    own_port = net.Port(Int(port) + lane)
    for i in lane..shapes.size by 2 { check_restarts(own_port, "load{i}", shapes[i]) }
  })

  // That mustn't come from taking less, even at the lengths that leave the least to waste.
  for (length, width, least) in [(1, 1, 151_000), (16, 1, 639_000), (128, 100, 774_000)] {
    server = start_server(port, ["--new"], folder: "length{length}", memory_limit: memory_limit)
    shape = Shape { order: :oldest_first, length, width, value_size: 3 }
    if load(port, shape) < least { panic("a load that comes oldest first fitted less") }
    shut_down(server)
  }
}

fn check_restarts(port: net.Port, folder: Str, shape: Shape) {
  var server = start_server(port, ["--new"], folder: folder, memory_limit: memory_limit)
  leave_room_for(net.connect("127.0.0.1", port), 100, () => load(port, shape))
  before = room(port)

  for is_compacted in [false, true] {
    // This more than doubles the log.
    if is_compacted {
      expect_written(port, 1_000, _ => "WRITE ann bio 1 {large_value}\n")
    }

    shut_down(server)
    server = start_server(port, folder: folder, memory_limit: memory_limit)
    after = room(port)
    Log.line("{shape} had room for {before} before a restart, and {after} after it")
    if after < before - tolerance { panic("a restart took away room") }
  }

  shut_down(server)
}

// Writes until the memory is full, and returns how many values that took.
fn load(port: net.Port, shape: Shape) -> ignorable Int {
  var times = List.filled_by(shape.length, i => i), rng = random.new(shape.length)
  match shape.order {
    :oldest_first => {}
    :newest_first => times.reverse()
    :shuffled => rng.shuffle(edit times)
  }

  value = "v".repeat(shape.value_size)
  fill(port, i => {
    entity = i / (shape.width * shape.length) * shape.width + i % shape.width
    "WRITE e{entity} f {times[i / shape.width % shape.length]} {value}\n"
  })
}

// Returns how many large values would fit.
fn room(port: net.Port) -> Int {
  expect_reply(port, "CREATE", "CREATE gauge\n", "OK none\n")
  fitted = fill(port, i => "IN gauge WRITE e{i} f 1 {large_value}\n", most: 700)
  expect_reply(port, "DROP", "DROP gauge\n", "OK\n")
  fitted
}
