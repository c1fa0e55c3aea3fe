// Creating groups, and backfilling a feature in one.
import server/scenarios { count_files_containing }
import ./helpers {
  ask, compact, Ending, expect_closed, restart, send, start_on, with_machine_in_2027, with_server,
}

test "the same names in two groups are unrelated, and IN covers only its own line" with scenarios {
  with_server(() => {
    _ = ask("REGISTER p\nWRITE ann plan 5 gold\nPROGRESS p 10\nCREATE risk")
    expect ask("IN risk REMOVE p\nIN risk REGISTER p\nWATERMARK")
      == "ERR unknown_pipeline\nOK none\nOK 10"
    expect ask("IN risk WRITE ann plan 5 free\nIN risk PROGRESS p 20") == "OK none\nOK 20"
    expect ask("IN risk READ 10 ann plan\nREAD 10 ann plan")
      == "OK 1\nann plan 5 free\nOK 1\nann plan 5 gold"
    expect ask("IN risk REMOVE p\nIN risk PIPELINES\nPIPELINES") == "OK 20\nOK 0\nOK 1\np 10"
  })
}

test "an unknown group closes the connection, so no report overtakes it" with scenarios {
  request = each(
    "REGISTER p",
    "PROGRESS p 5",
    "REMOVE p",
    "WRITE ann score 5 0.2",
    "READ 5 ann score",
    "WATERMARK",
    "PIPELINES",
  )
  with_server(() => {
    expect_closed(
      "CREATE risk\nIN risk REGISTER p\nIN rsik {request}\nIN risk PROGRESS p 10",
      "OK none\nOK none\nERR unknown_group",
    )
    expect ask("GROUPS") == "OK 2\nmain none\nrisk none"
  })
}

test "every group is saved, even one that's empty or has no pipelines left" with scenarios {
  (is_compacted, ending) = (each(false, true), each(Ending.all))
  with_server(() => {
    _ = ask("CREATE empty\nCREATE left\nIN left REGISTER departed\nIN left WRITE ann plan 5 gold")
    _ = ask("IN left PROGRESS departed 10\nIN left REMOVE departed")
    _ = ask("CREATE busy\nIN busy REGISTER p\nIN busy REGISTER q\nIN busy PROGRESS q 7")
    if is_compacted {
      compact()
      expect count_files_containing("departed") == 0
    }

    restart(ending)
    expect ask("GROUPS") == "OK 4\nbusy none\nempty none\nleft 10\nmain none"
    expect ask("IN busy PIPELINES\nIN left PIPELINES") == "OK 2\np none\nq 7\nOK 0"
    expect ask("IN left READ 10 ann plan") == "OK 1\nann plan 5 gold"
  })
}

test "a new feature is backfilled in its own group, and joined with main" with scenarios {
  with_machine_in_2027(() => {
    latest = Int.max_value()
    start_on("data", ["--new"])
    _ = ask("REGISTER p\nWRITE ann plan 100 gold\nWRITE ann plan 1900000000000 silver")
    _ = ask("PROGRESS p {latest}")
    restart(:shutdown)

    expect ask("READ 150 ann score") == "OK 1\nann score none"
    expect ask("WRITE ann score 90 0.2") == "ERR late {latest}"
    expect_closed("IN risk WRITE ann score 90 0.2\nCREATE never", "ERR unknown_group")
    expect ask("GROUPS") == "OK 1\nmain {latest}"

    expect ask("CREATE risk\nCREATE main") == "OK none\nOK {latest}"
    expect ask("IN risk PROGRESS p 50") == "ERR unknown_pipeline"
    expect ask("IN risk REGISTER p") == "OK none"
    for version in ["140 0.5", "90 0.2", "140 0.7"] {
      expect ask("IN risk WRITE ann score {version}") == "OK none"
    }

    expect ask("IN risk READ 100 ann score\nWATERMARK") == "ERR early none\nOK {latest}"

    expect ask("IN risk PROGRESS p 150\nCREATE risk") == "OK 150\nOK 150"
    expect ask("IN risk WRITE bob score 150 0.9") == "ERR late 150"
    expect ask("IN risk READ 150 ann score,plan") == "OK 2\nann score 140 0.7\nann plan none"
    expect ask("IN main READ 150 ann score") == "OK 1\nann score none"

    join = "JOIN 120 ann,bob risk score main plan,score"
    rows = """
      OK 6
      ann risk score 90 0.2
      ann main plan 100 gold
      ann main score none
      bob risk score none
      bob main plan none
      bob main score none
      """
    expect ask(join) == rows
    expect ask("JOIN 151 ann main plan risk score") == "ERR early 150 risk"

    expect ask("CREATE Geo") == "OK none"
    expect ask(join) == rows
    expect ask("JOIN 151 ann risk score Geo city") == "ERR early none Geo"
    expect ask("IN Geo REGISTER q\nIN Geo PROGRESS q 150\nIN Geo REMOVE q")
      == "OK none\nOK 150\nOK 150"
    expect ask("JOIN 151 ann risk score Geo city") == "ERR early 150 risk"
    expect ask("GROUPS") == "OK 3\nGeo 150\nmain {latest}\nrisk 150"

    expect_closed("JOIN 151 ann risk score nope x", "ERR unknown_group")
    for line in [
      "JOIN 150 ann risk",
      "IN risk IN main WATERMARK",
      "IN risk GROUPS",
      "IN nope READ x ann score",
      "JOIN 150 {name_list(1_000)} main {name_list(500)} risk {name_list(501)}",
    ] {
      expect_closed(line, "ERR bad_request")
    }

    restart(:crash, ["--clock", "s"])
    expect ask("GROUPS") == "OK 3\nGeo 150\nmain {latest}\nrisk 150"
    expect ask(join) == rows
    expect ask("IN risk PROGRESS p 1900000000000") == "ERR future 150"
    expect ask("IN risk PIPELINES") == "OK 1\np 150"

    expect send("client", List.filled_by(9_998, i => "IN risk REGISTER p{i}\n").join(""))
      == "OK 150\n".repeat(9_998)
    expect ask("IN Geo REGISTER q") == "ERR too_many_pipelines"
    added = List.filled_by(997, i => "g{i.zero_pad(3)}")
    expect send("client", added.map(name => "CREATE {name}\n").join("")) == "OK none\n".repeat(997)
    expect ask("CREATE extra\nCREATE risk") == "ERR too_many_groups\nOK 150"

    // The second restart is from a compacted log, which has to find room to raise Geo's watermark.
    empty_groups = added.map(name => "{name} none\n").join("")
    for _ in 0..2 {
      restart(:shutdown)
      expect ask("GROUPS") == "OK 1000\nGeo 150\n{empty_groups}main {latest}\nrisk 150"
      expect ask("IN Geo WATERMARK\nIN Geo REGISTER q") == "OK 150\nERR too_many_pipelines"
      expect ask("IN risk REGISTER p") == "OK 150"  // A log that hasn't grown isn't compacted.
      compact()
      expect count_files_containing("0.5") == 0
    }
  })
}

fn name_list(count: Size) -> Text { List.filled_by(count, i => "n{i}").join(",") }
