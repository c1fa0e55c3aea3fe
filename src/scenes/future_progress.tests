// What --clock refuses.
import server/scenarios { run_command, send_sigterm }
import ./helpers { ask, files_in, restart, start_on, with_machine_in_2027, with_server }

test "--clock refuses progress over five minutes ahead, and judges nothing else" with scenarios {
  with_machine_in_2027(() => {
    start_on("data", ["--new"])
    _ = ask("REGISTER p\nWRITE ann plan 100 gold\nPROGRESS p 150")
    restart(:shutdown, ["--clock", "ms"])
    expect ask("PROGRESS p 1798761600000000") == "ERR future 150"
    expect ask("PROGRESS p 1798761900001") == "ERR future 150"
    expect ask("PROGRESS ghost 1798761600000000") == "ERR unknown_pipeline"
    expect ask("PIPELINES") == "OK 1\np 150"
    expect ask("READ 150 ann plan") == "OK 1\nann plan 100 gold"
    expect ask("PROGRESS p 1798761900000") == "OK 1798761900000"
    expect ask("WRITE ann plan 1900000000000 silver") == "OK 1798761900000"

    // What's saved is now far ahead of the clock.
    restart(:crash, ["--clock", "s"])
    expect ask("WATERMARK") == "OK 1798761900000"
    expect ask("PROGRESS p 1798761900") == "OK 1798761900000"
    expect ask("PROGRESS p 1798761901") == "ERR future 1798761900000"

    restart(:shutdown)
    expect ask("PROGRESS p 9223372036854775807") == "OK 9223372036854775807"
    expect ask("READ 1900000000000 ann plan") == "OK 1\nann plan 1900000000000 silver"
  })
}

test "--clock judges a first report, and one that wouldn't move the watermark" with scenarios {
  (unit, latest) = each(("us", 1_798_761_900_000_000), ("ns", 1_798_761_900_000_000_000))
  with_machine_in_2027(() => {
    start_on("other", ["--new", "--clock", unit])
    expect ask("REGISTER a\nREGISTER b") == "OK none\nOK none"
    expect ask("PROGRESS a {latest + 1}\nPROGRESS a {latest}") == "ERR future none\nOK none"
    expect ask("REMOVE b") == "OK {latest}"
  })
}

test "an unknown unit for --clock is a bad setting, and begins no log" with scenarios {
  unit = each("days", "m", "MS", "''", "")
  with_server(() => {
    send_sigterm()
    refused = run_command("--listen 127.0.0.1:8090 --data data --clock {unit}")
    expect refused.exit_code == 2 and refused.stderr.contains("--clock")
    expect run_command("--listen 127.0.0.1:8090 --data fresh --new --clock {unit}").exit_code == 2
    expect files_in("fresh") is none
  })
}
