// Starts the built server on the same data under every memory limit from ample to far too low. It
// has to answer if it says that it's listening, and otherwise say what's wrong and lose nothing.
import exec
import net
import settings
import system
import ./harness { exchange, expect_reply, expect_written, fill, shut_down, start_server }

const filled_at = 60
const lowest_limit = 16  // The runtime takes any less for a bad setting.

fn main() {
  port = settings.port("PORT") else panic("PORT isn't set")
  first = start_server(port, ["--new"], memory_limit: megabytes(filled_at))
  _ = exchange(port, ["REGISTER p\nWRITE ann plan 100 gold\nPROGRESS p 150\nCREATE full\n"])
  expect_written(port, filled_at, i => "CREATE g{i + 1}\n")
  fill(port, i => "IN full WRITE e{i / 20} f {i} v\n")
  shut_down(first)

  for limit in List.filled_by(41 - lowest_limit, i => 40 - i) + [filled_at] {
    if harness.start_if_room(port, megabytes(limit)) is some(server) {
      Log.line("it's listening with {limit}M")
      check_answers(port, "g{limit}")
      _ = exec.stop(server, if limit % 2 == 0 { :term } else { :kill }, 10s)
    } else if limit >= 36 {
      panic("it refused a limit that leaves it a quarter free")
    }
  }
}

fn megabytes(count: Int) -> Setting { system.any_setting("{count}M") }

fn check_answers(port: net.Port, group: Str) {
  expect_reply(port, "a small read", "READ 150 ann plan\n", "OK 1\nann plan 100 gold\n")
  expect_reply(port, "a drop", "DROP {group}\n", "OK\n")
}
