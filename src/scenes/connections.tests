// How lines arrive on a connection, and what ends it.
import server/scenarios { checkpoint, close, send_sigterm, set_disk_fault, wait, write_bytes_until }
import ./helpers { ask, expect_closed, restart, send, with_server }

test "a bad line closes the connection, and the lines after it aren't run" with scenarios {
  with_server(() => {
    expect_closed("WATERMARK\nHELLO\nREGISTER clicks", "OK none\nERR bad_request")
    expect ask("PIPELINES") == "OK 0"
  })
}

test "a line that's too long closes the connection, after the earlier replies" with scenarios {
  with_server(() => {
    expect_closed("REGISTER p\n{"x".repeat((1 << 20) + 1)}\nREMOVE p", "OK none\nERR too_long")
    expect ask("PIPELINES") == "OK 1\np none"
  })
}

test "a line may arrive in pieces, but isn't run if it's cut off" with scenarios {
  with_server(() => {
    expect send("pipeline", "REGISTER p\nPROGRESS p 1") == "OK none\n"
    expect send("pipeline", "0\nWRITE ann plan 15 gol") == "OK 10\n"
    close("pipeline")
    expect ask("PROGRESS p 20\nREAD 20 ann plan") == "OK 20\nOK 1\nann plan none"
  })
}

test "clients that hang up before their replies don't disturb the others" with scenarios {
  with_server(() => {
    value = "v".repeat(60_000)
    _ = ask("REGISTER p\nWRITE ann bio 1 {value}\nPROGRESS p 1")
    set_disk_fault(:slow(5s))
    expect send("pipeline", "WRITE ann plan 5 gold\nPROGRESS p 10\n") == ""
    expect send("reader", "READ 1 ann,ann,ann,ann bio\n") == ""
    expect send("client", "READ 10 ann plan\n") == ""
    close("pipeline")
    close("reader")

    set_disk_fault(:ok)
    wait(10s)
    expect send("client", "") == "OK 1\nann plan 5 gold\n"
    restart(:power_failure)
    expect ask("READ 10 ann plan") == "OK 1\nann plan 5 gold"
  })
}

test "requests that arrive together share a sync, and are answered in order" with scenarios {
  with_server(() => {
    _ = ask("REGISTER p")
    set_disk_fault(:slow(200ms))
    requests = List.filled_by(100, i => "WRITE ann n {i} v{i}\nPROGRESS p {i}\nREAD {i} ann n\n")
    replies = List.filled_by(
      100,
      i => "OK {if i == 0 { "none" } else { "{i - 1}" }}\nOK {i}\nOK 1\nann n {i} v{i}\n",
    )
    expected = replies.join("")

    // The server reads these in two pieces. A sync for each change would take 40 s.
    reply = write_bytes_until(
      "client",
      requests.join(""),
      1s,
      so_far => so_far.bytes().size >= expected.size,
    )
    expect reply.bytes() == expected
  })
}

test "a shutdown doesn't wait for an idle client" with scenarios {
  with_server(() => {
    expect ask("WATERMARK") == "OK none"
    since = checkpoint()
    send_sigterm()
    expect since.exit_codes() == [0]
    expect checkpoint().at - since.at < 1000
  })
}
