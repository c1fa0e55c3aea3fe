// Compacting the log changes no answer, whatever happens meanwhile.
import runtime
import tasks
import server/scenarios {
  becomes_true, checkpoint, close, count_files_containing, send_sigterm, set_disk_fault, start,
  wait,
}
import ./helpers { ask, compact, Ending, restart, send, try_line, with_server }

test "compacting the log drops what's obsolete, and changes no answer" with scenarios {
  (has_pipelines, ending) = (each(true, false), each(Ending.all))
  with_server(() => {
    _ = ask("REGISTER p\nWRITE ann plan 5 overwritten\nWRITE ann plan 5 gold\nPROGRESS p 10")
    _ = ask(List.filled_by(300, i => "WRITE bob n {11 + i} {i}").join("\n"))
    if not has_pipelines { _ = ask("REMOVE p") }
    pipelines = ask("PIPELINES")
    expect count_files_containing("overwritten") == 1

    wait(6m)
    expect count_files_containing("overwritten") == 0
    restart(ending)
    expect ask("PIPELINES") == pipelines
    expect ask("READ 10 ann plan") == "OK 1\nann plan 5 gold"
    expect ask("WRITE ann plan 10 late") == "ERR late 10"

    _ = ask("REGISTER p\nPROGRESS p 999")
    reads = List.filled_by(300, i => "READ {11 + i} bob n").join("\n")
    expect ask(reads) == List.filled_by(300, i => "OK 1\nbob n {11 + i} {i}").join("\n")
  })
}

test "a compaction keeps the oddest values at the oddest times, in every cell" with scenarios {
  times = [-Int.max_value(), -(1 << 32), -3, -2, -1, 0, 1, 1 << 32, Int.max_value()]
  value = each("", " ", "none", "caf\u{e9}\t\u{0}", "v".repeat(65_536))
  entities = ["first", "n".repeat(256), "last"]
  with_server(() => {
    _ = ask("WRITE first f 0 overwritten")
    for entity in entities {
      for time in times { expect ask("WRITE {entity} f {time} {value}") == "OK none" }
    }

    _ = ask("REGISTER p\nPROGRESS p {Int.max_value()}")
    compact()
    expect count_files_containing("overwritten") == 0
    restart(:power_failure)
    for entity in entities {
      for time in times {
        expect ask("READ {time} {entity} f") == "OK 1\n{entity} f {time} {value}"
      }
    }
  })
}

test "a compaction keeps each pipeline's progress, and lets none hide another" with scenarios {
  (setup, listing, watermark) = each(
    ("REGISTER p\nREGISTER q\nPROGRESS q -5", "OK 2\np none\nq -5", "none"),
    ("REGISTER p\nREGISTER q\nPROGRESS p 9\nPROGRESS q -5", "OK 2\np 9\nq -5", "-5"),
    (
      "REGISTER stand-in\nPROGRESS stand-in 0\nREGISTER p\nPROGRESS stand-in 9",
      "OK 2\np 0\nstand-in 9",
      "0",
    ),
    ("REGISTER p\nPROGRESS p -9223372036854775807\nREMOVE p", "OK 0", "-9223372036854775807"),
  )
  with_server(() => {
    _ = ask("REGISTER departed\nREMOVE departed\n{setup}")
    compact()
    expect count_files_containing("departed") == 0
    restart(:power_failure)
    expect ask("PIPELINES\nWATERMARK") == "{listing}\nOK {watermark}"
  })
}

// If a change were replayed twice, or against the wrong watermark, it would be refused, and the
// server wouldn't start.
test "changes that race with a compaction are replayed exactly once" with scenarios {
  ending = each(Ending.all)
  with_server(() => {
    value = "v".repeat(60_000)
    _ = ask("REGISTER p0\nREGISTER p1\nWRITE e0 f 0 overwritten")
    set_disk_fault(:slow(30ms))
    _ = tasks.map_index(2, i => {
      for time in 0..45 {
        _ = send(
          "racer {i}",
          "REGISTER t{i}\nWRITE e{i} f {time} {value}\nREMOVE t{i}\nPROGRESS p{i} {time}\n",
        )
      }
    })

    set_disk_fault(:ok)
    wait(1s)
    expect count_files_containing("overwritten") == 0
    restart(ending)
    expect ask("PIPELINES") == "OK 2\np0 44\np1 44"
    for time in 0..45 {
      expect ask("READ {time} e0,e1 f") == "OK 2\ne0 f {time} {value}\ne1 f {time} {value}"
    }
  })
}

test "a shutdown partway through a compaction loses nothing" with scenarios {
  with_server(() => {
    // A compaction waits for the disk every few megabytes, so the first part has to hold that much.
    value = "v".repeat(60_000)
    _ = ask(List.filled_by(130, i => "WRITE ann bio {i} {i}{value}").join("\n"))
    _ = ask("WRITE ann plan 5 overwritten\nWRITE ann plan 5 gold\nREGISTER p\nPROGRESS p 200")
    _ = ask(List.filled(100, "PROGRESS p 200").join("\n"))
    set_disk_fault(:slow(2s))
    expect becomes_true(6m, () => count_files_containing("0{value}") == 2)
    send_sigterm()
    expect count_files_containing("overwritten") == 1

    set_disk_fault(:ok)
    close("client")
    start([])
    expect ask("PIPELINES\nREAD 5 ann plan") == "OK 1\np 200\nOK 1\nann plan 5 gold"
    for i in 0..130 {
      expect ask("READ {i} ann bio") == "OK 1\nann bio {i} {i}{value}"
    }
  })
}

test "a failure during a compaction loses nothing" with scenarios {
  with_server(() => {
    // These are enough for the compaction to have three parts.
    _ = ask(List.filled_by(300, i => "WRITE e{i % 3} f {-i} {i}").join("\n"))
    _ = ask("WRITE ann plan 5 overwritten")
    _ = ask("REGISTER p\nWRITE ann plan 5 gold\nPROGRESS p 10")
    _ = ask(List.filled_by(100, i => "PROGRESS p {i % 10}").join("\n"))
    close("client")
    wait(295s, jumps: 5)
    expect count_files_containing("overwritten") == 1
    simulate(() => wait(10s))

    expect ask("WRITE ann plan 15 silver") == "OK 10"
    restart(:power_failure)
    expect ask("PROGRESS p 20\nREAD 10 ann plan\nREAD 20 ann plan")
      == "OK 20\nOK 1\nann plan 5 gold\nOK 1\nann plan 15 silver"
    expect ask(List.filled_by(300, i => "READ {-i} e{i % 3} f").join("\n"))
      == List.filled_by(300, i => "OK 1\ne{i % 3} f {-i} {i}").join("\n")
  })
}

// ## A drop during a compaction

// Starts a compaction that waits for a slow disk while it's listing main, before it gets to
// `churn`.
fn stall_compaction() {
  value = "v".repeat(60_000)
  _ = ask(List.filled_by(130, i => "WRITE ann bio {i} {i}{value}").join("\n"))
  _ = ask("CREATE churn\nIN churn REGISTER p\nIN churn WRITE ann left 90 superseded")
  _ = ask("IN churn WRITE ann left 90 botched\nIN churn WRITE bob left 90 botched")
  _ = ask(List.filled(100, "IN churn REGISTER p").join("\n"))
  wait(280s, jumps: 5)
  set_disk_fault(:slow(2s))
  expect becomes_true(1m, () => large_file_count() == 2)
}

fn large_file_count() -> Int {
  scenarios.main_host().edit_disk(disk => disk.files.count((_, saved) => saved.size > 1 << 20))
}

const read_churn = "IN churn REGISTER p\nIN churn PROGRESS p 90\nIN churn READ 90 ann,bob left"

test "a compaction goes on past a group that's dropped during it" with scenarios {
  (is_created_again, ending) = (each(false, true), each(Ending.all))
  with_server(() => {
    stall_compaction()
    since = checkpoint()
    _ = ask(if is_created_again { "DROP churn\nCREATE churn" } else { "DROP churn" })
    wait(30s)
    expect since.exit_codes().is_empty() and large_file_count() == 1
    expect count_files_containing("botched") == 0

    set_disk_fault(:ok)
    restart(ending)
    expect ask("GROUPS").contains("churn") == is_created_again
    expect ask("CREATE churn\nIN churn PIPELINES") == "OK none\nOK 0"
    expect ask(read_churn) == "OK none\nOK 90\nOK 2\nann left none\nbob left none"
  })
}

test "a compaction is put off if a restart would lack room for a group dropped during it"
    with scenarios {
  is_dropped_meanwhile = each(false, true)
  with_server(() => {
    _ = ask("CREATE earlier\nDROP earlier")
    stall_compaction()
    runtime.simulate_memory_shortage(true)
    if is_dropped_meanwhile { _ = ask("DROP churn") }
    wait(30s)
    expect large_file_count() == 1
    expect count_files_containing("superseded") == if is_dropped_meanwhile { 1 } else { 0 }

    // The log only tries again once it has grown.
    set_disk_fault(:ok)
    runtime.simulate_memory_shortage(false)
    _ = ask(List.filled(40, "WRITE bob bio 1 {"v".repeat(60_000)}").join("\n"))
    compact()
    expect count_files_containing("superseded") == 0
    restart(:power_failure)
    expect ask("GROUPS").contains("churn") != is_dropped_meanwhile
  })
}

// The compaction leaves out the group's values, so it mustn't outlast a drop that's lost.
test "a group that's dropped during a compaction is gone or whole, whatever fails" with scenarios {
  set_time_limit(120s)
  with_server(() => {
    stall_compaction()
    reply = simulate(() => {
      heard = try_line("operator", "DROP churn\n")
      wait(10s)
      heard
    })

    set_disk_fault(:ok)
    restart(:power_failure)
    if ask("GROUPS") != "OK 1\nmain none" {
      expect reply != "OK\n"
      expect ask(read_churn) == "OK none\nOK 90\nOK 2\nann left 90 botched\nbob left 90 botched"
    }
  })
}
