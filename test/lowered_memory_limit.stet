// Starts the built server on the same data under every memory limit from ample to far too low. It
// has to answer if it says that it's listening, and otherwise say what's wrong and lose nothing.
import exec
import net
import system
import ./harness { exchange, expect_reply, expect_written, fill, shut_down, start_server }

// These are memory limits, in megabytes.
const first_limit = 60
const lowest_limit = 16  // The runtime takes any less for a bad setting.
const lowest_ample_limit = 36

// They fall from 40 to the lowest, and then go back to the one that the data was written under.
const later_limits: List<Int> = List.filled_by(41 - lowest_limit, i => 40 - i) + [first_limit]

fn main() {
  port = harness.given_port()
  first = start_server(port, ["--new"], memory_limit: megabytes(first_limit))
  _ = exchange(port, ["REGISTER p\nWRITE ann plan 100 gold\nPROGRESS p 150\nCREATE full\n"])

  // Each later start gets a group to drop.
  expect_written(port, later_limits.size, i => "CREATE g{later_limits[i]}\n")
  fill(port, i => "IN full WRITE e{i / 20} f {i} v\n")
  shut_down(first)

  for limit in later_limits {
    if harness.start_if_room(port, megabytes(limit)) is some(server) {
      Log.line("it's listening with {limit}M")
      check_answers(port, "g{limit}")
      _ = exec.stop(server, if limit % 2 == 0 { :term } else { :kill }, 10s)
    } else if limit >= lowest_ample_limit {
      panic("it refused a limit that leaves it a quarter free")
    }
  }
}

fn megabytes(count: Int) -> Setting { system.any_setting("{count}M") }

fn check_answers(port: net.Port, group: Str) {
  expect_reply(port, "a small read", "READ 150 ann plan\n", "OK 1\nann plan 100 gold\n")
  expect_reply(port, "a drop", "DROP {group}\n", "OK\n")
}
