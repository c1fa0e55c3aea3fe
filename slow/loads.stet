// Loads and checks that the slow scripts share.
import net
import random
import tasks
import /test/harness { ask, exchange, expect_reply, fill, Pace }

// Gives `main` one value, and then writes to the group `g` on four connections until the memory is
// full. `line` is given a count that rises, and a random number below two million.
pub fn load_large_group(port: net.Port, line: fn(Int, Int) -> Text) {
  _ = exchange(port, ["REGISTER p\nWRITE ann plan 100 gold\nPROGRESS p 150\n"])
  expect_reply(port, "CREATE", "CREATE g\n", "OK none\n")
  var rng = random.new(1)
  fitted = fill(
    port,
    i => "IN g WRITE {line(i + 1, rng.below(2_000_000))}\n",
    most: 1_000_000_000,
    pace: Pace { connection_count: 4, lines_each: 20_000 },
  )
  Log.line("{fitted} values fitted")
}

// Two million entities, each of which gets a new score now and then.
pub fn score(count: Int, drawn: Int) -> Text { "user{drawn} score {count} 0.1234" }

// Drops `g` and creates it again, while another client reads, and drops a small group of its own.
pub fn check_drop(port: net.Port) {
  other = net.connect("127.0.0.1", port)
  began = Clock.monotonic()
  ((), longest) = tasks.race(
    () => {
      replies = exchange(port, ["DROP g\nCREATE g\nIN g WRITE ann score 1 0.5\n"]) catch _ {
        panic("couldn't connect")
      }

      Log.line("the drop took {Clock.monotonic() - began}")
      if replies[0] != "OK\nOK none\nOK none\n" { panic("wrong reply to a large drop") }
    },
    () => longest_wait(other),
  )

  Log.line("another client waited up to {longest}")
  if longest >= 1s { panic("a drop held up another client") }
}

// Keeps making small requests until it's canceled.
fn longest_wait(client: net.Conn) -> Duration {
  var longest = 0s
  while tasks.sleep(10ms) is :woke {
    for (request, ending) in [
      ("READ 150 ann plan\n", "gold\n"),
      ("CREATE small\n", "OK none\n"),
      ("DROP small\n", "OK\n"),
    ] {
      began = Clock.monotonic()
      reply = tasks.uncanceled(2m, () => ask(client, request))
      if not reply.ends_with(ending) {
        Log.line("{request} got {reply}")
        panic("wrong reply during a drop")
      }

      longest = max(longest, Clock.monotonic() - began)
    }
  }

  longest
}
