// How the watermark follows the pipelines as they register, report and leave.
import server/scenarios
import ./helpers { ask, restart, send, with_server }

test "the watermark follows the slowest pipeline" with scenarios {
  with_server(() => {
    expect ask("WATERMARK") == "OK none"
    expect ask("REGISTER orders") == "OK none"
    expect ask("REGISTER clicks") == "OK none"
    expect ask("PROGRESS clicks 30") == "OK none"
    expect ask("PIPELINES") == "OK 2\nclicks 30\norders none"
    expect ask("PROGRESS orders 10") == "OK 10"
    expect ask("PROGRESS orders 50") == "OK 30"
    expect send("another client", "WATERMARK\r\n") == "OK 30\n"
  })
}

test "older progress and a second registration change nothing" with scenarios {
  with_server(() => {
    _ = ask("REGISTER clicks\nREGISTER orders\nPROGRESS clicks 30\nPROGRESS orders 10")
    expect ask("PROGRESS orders 5") == "OK 10"
    expect ask("PROGRESS clicks 20") == "OK 10"
    expect ask("REGISTER clicks") == "OK 10"
    expect ask("PIPELINES") == "OK 2\nclicks 30\norders 10"
  })
}

test "a new pipeline holds the watermark where it is" with scenarios {
  with_server(() => {
    _ = ask("REGISTER clicks\nPROGRESS clicks 30")
    expect ask("REGISTER orders") == "OK 30"
    expect ask("PROGRESS clicks 90") == "OK 30"
    expect ask("PROGRESS orders 7") == "OK 30"
    expect ask("PROGRESS orders 40") == "OK 40"
  })
}

test "removing a pipeline never lowers the watermark" with scenarios {
  with_server(() => {
    _ = ask("REGISTER clicks\nREGISTER orders\nPROGRESS clicks 30\nPROGRESS orders 10")
    expect ask("REMOVE orders") == "OK 30"
    expect ask("REMOVE clicks") == "OK 30"
    expect ask("REMOVE clicks") == "ERR unknown_pipeline"
    expect ask("PROGRESS clicks 99") == "ERR unknown_pipeline"
    expect ask("REGISTER orders") == "OK 30"
  })
}

test "a registration past 10,000 is refused, and isn't logged" with scenarios {
  with_server(() => {
    registrations = List.filled_by(10_000, i => "REGISTER p{i}\n").join("")
    expect send("client", registrations) == "OK none\n".repeat(10_000)
    expect ask("REGISTER extra\nPROGRESS extra 1\nREGISTER p0")
      == "ERR too_many_pipelines\nERR unknown_pipeline\nOK none"

    restart(:power_failure)
    expect ask("REGISTER extra") == "ERR too_many_pipelines"
    expect ask("REMOVE p0\nREGISTER extra") == "OK none\nOK none"
  })
}
