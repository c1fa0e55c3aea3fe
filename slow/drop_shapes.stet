// Drops groups that have filled the memory in the most different ways. It takes about ten minutes.
import /test/harness { shut_down, start_server }
import ./loads

type Shape = one_value_each | one_long_history | largest_values

fn main() {
  port = harness.given_port()
  for shape in Shape.all {
    Log.line("filling the memory with {shape}")
    server = start_server(port, ["--new"], folder: shape.name, memory_limit: "4G")
    loads.load_large_group(port, (count, drawn) => match shape {
      :one_value_each => "user{count} score 1 0.5"
      :one_long_history => "ann score {count} 0.5"
      :largest_values =>
        "user{drawn} bio 1 {"v".repeat(if count % 100 == 0 { 65_536 } else { 2_000 })}"
    })

    loads.check_drop(port)
    shut_down(server)
  }
}
