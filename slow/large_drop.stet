// Drops a group that has filled a limit of 8 GB. It takes about ten minutes.
import /test/harness { shut_down, start_server }
import ./loads

fn main() {
  port = harness.given_port()
  server = start_server(port, ["--new"], memory_limit: "8G")
  loads.load_large_group(port, loads.score)
  loads.check_drop(port)
  shut_down(server)
}
