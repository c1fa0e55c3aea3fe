// Nothing that a client was told is undone by a restart, or by a disk that's slow, full or failing.
import server/scenarios { close, kill, set_disk_fault, start, wait }
import ./helpers { ask, Ending, expect_closed, restart, send, with_server }

test "values, ties, progress and the watermark survive a restart" with scenarios {
  ending = each(Ending.all)
  with_server(() => {
    _ = ask("REGISTER p\nREGISTER q\nREGISTER gone\nWRITE ann plan 5 free\nWRITE ann plan 5 gold")
    _ = ask("WRITE ann plan 15 silver\nPROGRESS p 10\nPROGRESS q 20\nREMOVE gone")
    restart(ending)
    expect ask("PIPELINES") == "OK 2\np 10\nq 20"
    expect ask("READ 10 ann plan") == "OK 1\nann plan 5 gold"
    expect ask("WRITE ann plan 10 late") == "ERR late 10"

    _ = ask("REMOVE p\nREMOVE q")
    restart(ending)
    expect ask("READ 20 ann plan") == "OK 1\nann plan 15 silver"
  })
}

// One client makes a change on a slow disk, and another then sends a request that would show it.
// Neither may hear anything until the disk has caught up.
fn expect_silence_until_saved(change: Str, change_reply: Str, request: Str, reply: Str) {
  set_disk_fault(:slow(5s))
  expect send("changer", change) == ""
  expect send("client", request) == ""

  set_disk_fault(:ok)
  wait(10s)
  expect send("changer", "") == change_reply
  expect send("client", "") == reply
}

test "nobody hears of a watermark before it's on disk" with scenarios {
  (request, reply) = each(
    ("READ 10 ann plan\n", "OK 1\nann plan none\n"),
    ("READ 11 ann plan\n", "ERR early 10\n"),
    ("JOIN 10 ann main plan\n", "OK 1\nann main plan none\n"),
    ("WRITE ann plan 10 gold\n", "ERR late 10\n"),
    ("WATERMARK\n", "OK 10\n"),
    ("PIPELINES\n", "OK 1\np 10\n"),
    ("REGISTER p\n", "OK 10\n"),
    ("PROGRESS p 5\n", "OK 10\n"),
    ("WATERMARK\nHELLO\n", "OK 10\nERR bad_request\n"),
  )
  with_server(() => {
    _ = ask("REGISTER p")
    expect_silence_until_saved("PROGRESS p 10\n", "OK 10\n", request, reply)
  })
}

test "nobody hears that a pipeline has joined or left before that's on disk" with scenarios {
  (change, request, reply) = each(
    ("REGISTER q\n", "PIPELINES\n", "OK 2\np none\nq none\n"),
    ("REGISTER q\n", "REGISTER q\n", "OK none\n"),
    ("REMOVE p\n", "PIPELINES\n", "OK 0\n"),
    ("REMOVE p\n", "PROGRESS p 10\n", "ERR unknown_pipeline\n"),
    ("REMOVE p\n", "REMOVE p\n", "ERR unknown_pipeline\n"),
  )
  with_server(() => {
    _ = ask("REGISTER p")
    expect_silence_until_saved(change, "OK none\n", request, reply)
  })
}

test "nobody hears of a group before it's on disk" with scenarios {
  (request, reply) = each(
    ("GROUPS\n", "OK 2\nmain none\nrisk none\n"),
    ("CREATE risk\n", "OK none\n"),
    ("IN risk WATERMARK\n", "OK none\n"),
    ("JOIN 1 ann risk score\n", "ERR early none risk\n"),
  )
  with_server(() => expect_silence_until_saved("CREATE risk\n", "OK none\n", request, reply))
}

test "nobody hears of a drop before it's on disk" with scenarios {
  (request, reply) = each(
    ("GROUPS\n", "OK 1\nmain none\n"),
    ("DROP risk\n", "ERR unknown_group\n"),
    ("IN risk WATERMARK\n", "ERR unknown_group\n"),
    ("JOIN 1 ann risk score\n", "ERR unknown_group\n"),
  )
  with_server(() => {
    _ = ask("CREATE risk")
    expect_silence_until_saved("DROP risk\n", "OK\n", request, reply)
  })
}

test "on a full disk reads go on, and a failed write stops the progress behind it" with scenarios {
  with_server(() => {
    _ = ask("REGISTER p\nWRITE ann plan 5 free\nPROGRESS p 10")
    set_disk_fault(:full)
    expect_closed("WRITE ann plan 15 gold\nWATERMARK\nPROGRESS p 20", "ERR full")
    expect ask("READ 10 ann plan") == "OK 1\nann plan 5 free"

    set_disk_fault(:ok)
    wait(5s)
    expect ask("WRITE ann plan 15 gold\nPROGRESS p 20") == "OK 10\nOK 20"
  })
}

test "after a crash on a full disk, the server starts, and recovers once there's room"
    with scenarios {
  with_server(() => {
    _ = ask("REGISTER p\nWRITE ann plan 5 free\nPROGRESS p 10")
    set_disk_fault(:slow(5s))
    expect ask("PROGRESS p 20") == ""
    kill()
    close("client")
    set_disk_fault(:full)
    start([])

    // The crash came during a sync, so the log vouches for nothing until it has made a copy.
    expect send("reader", "READ 10 ann plan\n") == "ERR unconfirmed\n"
    set_disk_fault(:ok)
    wait(1m)
    expect ask("READ 10 ann plan") == "OK 1\nann plan 5 free"
  })
}

test "a change that can't be synced isn't confirmed" with scenarios {
  with_server(() => {
    _ = ask("REGISTER p")
    set_disk_fault(:error)
    expect_closed("PROGRESS p 10", "ERR unconfirmed", timeout: 5s)

    set_disk_fault(:ok)
    wait(5s)
    expect ask("WATERMARK") == "OK 10"
    restart(:power_failure)
    expect ask("WATERMARK") == "OK 10"
  })
}
