// Shuts down a server that has filled a limit of 8 GB. It takes about ten minutes.
import exec
import /test/harness { start_server }
import ./loads

fn main() {
  port = harness.given_port()
  server = start_server(port, ["--new"], memory_limit: "8G")
  loads.load_large_group(port, loads.score)
  began = Clock.monotonic()
  ending = exec.stop(server, :term, 2m)
  took = Clock.monotonic() - began
  Log.line("the shutdown took {took}")
  if ending is not :exited(0) or took > 4s { panic("the server didn't stop cleanly and in time") }
}
