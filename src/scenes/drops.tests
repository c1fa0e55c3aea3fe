// Dropping a group, and loading it again.
import tasks
import server/scenarios { count_files_containing, set_disk_fault }
import ./helpers { ask, compact, Ending, expect_closed, restart, send, with_server }

// Scenes have no memory limit, so test/drop_when_full.stet tries a drop on a full server.
test "a botched backfill is dropped and loaded again, with every place taken" with scenarios {
  with_server(() => {
    latest = Int.max_value()
    _ = ask("REGISTER p\nWRITE ann plan 100 gold\nPROGRESS p {latest}")
    _ = ask("CREATE Geo\nIN Geo REGISTER q\nIN Geo PROGRESS q 150\nIN Geo REMOVE q")
    _ = ask("CREATE risk\nIN risk REGISTER p\nIN risk PROGRESS p 150")
    _ = ask(List.filled_by(9_998, i => "IN risk REGISTER p{i}").join("\n"))
    added = List.filled_by(997, i => "g{i.zero_pad(3)}")
    _ = ask(added.map(name => "CREATE {name}").join("\n"))
    from_g002 = added[2..].map(name => "{name} none\n").join("") + "main {latest}\nrisk 150"

    expect ask("CREATE churn\nDROP g000") == "ERR too_many_groups\nOK"
    expect ask("GROUPS") == "OK 999\nGeo 150\ng001 none\n{from_g002}"
    expect ask("CREATE churn") == "OK none"

    expect ask("IN risk REMOVE p0") == "OK 150"
    for request in ["REGISTER loader", "WRITE ann left 90 yes", "WRITE bob left 95 yes"] {
      expect ask("IN churn {request}") == "OK none"
    }

    expect ask("IN g001 REGISTER q") == "ERR too_many_pipelines"
    expect ask("DROP churn\nIN g001 REGISTER q\nIN risk WATERMARK") == "OK\nOK none\nOK 150"

    expect_closed("IN churn WRITE ann left 90 no", "ERR unknown_group")
    expect_closed("JOIN 120 ann main plan churn left", "ERR unknown_group")
    expect_closed("DROP churn\nCREATE never", "ERR unknown_group")
    expect_closed("DROP main\nCREATE never", "ERR cannot_drop")

    for line in ["DROP", "DROP g002 g003", "DROP g002,g003", "IN g002 DROP g002"] {
      expect_closed(line, "ERR bad_request")
    }

    expect ask("GROUPS") == "OK 999\nGeo 150\ng001 none\n{from_g002}"
    expect ask("READ 150 ann plan") == "OK 1\nann plan 100 gold"

    expect ask("CREATE churn\nIN churn PIPELINES") == "OK none\nOK 0"
    expect ask("IN churn PROGRESS loader 120\nDROP g001") == "ERR unknown_pipeline\nOK"
    expect ask("IN churn REGISTER loader\nIN churn WRITE ann left 110 no") == "OK none\nOK none"

    restart(:crash)
    expect ask("GROUPS") == "OK 999\nGeo 150\nchurn none\n{from_g002}"
    expect ask("IN churn PROGRESS loader 120") == "OK 120"
    expect ask("IN churn READ 100 ann left") == "OK 1\nann left none"
    expect ask("JOIN 120 ann,bob churn left main plan")
      == "OK 4\nann churn left 110 no\nann main plan 100 gold\nbob churn left none\nbob main plan none"
  })
}

test "an answered read can't be changed by dropping its group and loading it again" with scenarios {
  (is_compacted, ending) = (each(false, true), each(Ending.all))
  with_server(() => {
    load = "CREATE risk\nIN risk REGISTER p\nIN risk WRITE ann score 90"
    _ = ask("{load} 0.2\nIN risk PROGRESS p 150")
    expect ask("IN risk READ 100 ann score") == "OK 1\nann score 90 0.2"
    expect_closed("DROP risk\n{load} 0.9\nIN risk PROGRESS p 200", "ERR cannot_drop")

    expect ask("IN risk REMOVE p") == "OK 150"
    if is_compacted { compact() }
    restart(ending)
    expect_closed("DROP risk", "ERR cannot_drop")
    expect ask("IN risk READ 100 ann score") == "OK 1\nann score 90 0.2"
  })
}

test "what was dropped never comes back, and a compaction takes it off the disk" with scenarios {
  (is_compacted_before, is_compacted_after) = (each(false, true), each(false, true))
  ending = each(Ending.all)
  with_server(() => {
    for name in ["gone", "again"] {
      _ = ask("CREATE {name}\nIN {name} REGISTER botched\nIN {name} WRITE ann left 90 botched")
    }

    if is_compacted_before { compact() }
    expect send("operator", "DROP gone\nDROP again\nCREATE again\n") == "OK\nOK\nOK none\n"
    if is_compacted_after {
      compact()
      expect count_files_containing("botched") == 0
    }

    restart(ending)
    expect ask("GROUPS\nIN again PIPELINES") == "OK 2\nagain none\nmain none\nOK 0"
    expect ask("IN again REGISTER p\nIN again PROGRESS p 90\nIN again READ 90 ann left")
      == "OK none\nOK 90\nOK 1\nann left none"
  })
}

test "groups that are freed in many parts are dropped at once, among other requests"
    with scenarios {
  ending = each(Ending.all)
  with_server(() => {
    value = "v".repeat(60_000)
    for name in ["a", "b"] {
      _ = ask("CREATE {name}")
      _ = ask(List.filled_by(20, i => "IN {name} WRITE e{i} f 1 {value}").join("\n"))
    }

    replies = tasks.all(
      () => send("first", "DROP a\nCREATE a\nIN a WRITE e0 f 1 new\n"),
      () => send("second", "DROP b\n"),
      () => send("third", "CREATE c\nDROP c\nWATERMARK\n"),
    )
    expect replies == ("OK\nOK none\nOK none\n", "OK\n", "OK none\nOK\nOK none\n")

    restart(ending)
    expect ask("GROUPS\nIN a REGISTER p\nIN a PROGRESS p 1\nIN a READ 1 e0,e1 f")
      == "OK 2\na none\nmain none\nOK none\nOK 1\nOK 2\ne0 f 1 new\ne1 f none"
  })
}

test "a drop that can't be logged isn't made" with scenarios {
  with_server(() => {
    _ = ask("CREATE risk\nIN risk REGISTER p")
    set_disk_fault(:full)
    expect_closed("DROP risk\nGROUPS", "ERR full")
    expect ask("IN risk PIPELINES") == "OK 1\np none"
  })
}
