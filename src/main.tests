// When the server starts, and when it refuses to. The scenes on other topics are in scenes/.
import io
import server/scenarios {
  checkpoint, close, kill, power_loss, read_file, read_file_bytes, remove_file, run_command,
  send_sigterm, start, write_file,
}
import server/wal
import ./records
import ./terms { Cell, Time, Value, Version }
import ./scenes/helpers {
  ask, Ending, files_in, restart, start_on, stop, with_machine, with_server,
}

// What's left of one of the log's files. A cut after its first line of 15 bytes is left out, since
// that can pass for a write that a crash cut off, as README.md says.
type Remains = whole | gone | cut_to(InFirstLine) | zeros(ZeroCount)
type InFirstLine = Size where it < 15
type ZeroCount = Size where it <= 20

fn reduce_file(path: Str, remains: Remains) {
  saved = read_file_bytes(path) else return
  match remains {
    :whole => {}
    :gone => remove_file(path)
    :cut_to(size) => write_file(path, saved.first_items(size))
    :zeros(count) => write_file(path, List.filled(count, u8(0)))
  }
}

// ## The first start

// Expects a start to exit with 2, naming the folder and --new, and to change nothing.
fn expect_refused(folder: Str, flags: Str = "") {
  before = files_in(folder)
  refused = run_command("--listen 127.0.0.1:8091 --data {folder} {flags}")
  expect refused.exit_code == 2
  expect refused.stderr.contains(folder) and refused.stderr.contains("--new")
  expect files_in(folder) == before
}

test "only the first start takes --new, and it has to" with scenarios {
  with_machine(() => {
    expect_refused("fresh")
    expect files_in("fresh") is none
    scenarios.main_host().run_function(() => io.make_folders("fresh"))
    expect_refused("fresh")
    expect files_in("fresh")?.size == 0

    start_on("fresh", ["--new"])
    kill()
    expect_refused("fresh", "--new")
    start_on("fresh")
    expect ask("REGISTER p\nWRITE ann plan 100 gold\nPROGRESS p 150") == "OK none\nOK none\nOK 150"
    expect_refused("fresh", "--new")
    send_sigterm()
    expect_refused("fresh", "--new")
    expect files_in("fresh")?.size == 3

    // The note of where a log ended isn't a log, and doesn't get in the way of a new one.
    write_file(
      "copy/changes.end",
      read_file_bytes("fresh/changes.end") else panic("there's no note"),
    )
    expect_refused("copy")
    close("client")
    start_on("copy", ["--new"])
    expect ask("REGISTER q") == "OK none"
    power_loss()
    close("client")
    start_on("copy")
    expect ask("PIPELINES") == "OK 1\nq none"
  })
}

test "once a first start is listening, a start without --new works" with scenarios {
  (folder, ending) = (each("data", "deep/in/fresh"), each(Ending.all))
  with_machine(() => {
    start_on(folder, ["--new"])
    stop(ending)
    start_on(folder)
    expect ask("WATERMARK") == "OK none"
  })
}

test "a first start that gets to listen leaves a log that opens, whatever fails" with scenarios {
  with_machine(() => {
    since = checkpoint()
    simulate(() => start_on("fresh", ["--new"]))

    // A simulated shutdown gives 0, and a failed disk 1. A simulated restart passes --new again,
    // which gives 2.
    expect since.exit_codes().all(code => code is 0 | 1 | 2)
    if since.output().contains("listening") {
      power_loss()
      start_on("fresh")
      expect ask("WATERMARK") == "OK none"
    }
  })
}

// That's what a first start leaves if the disk fills just after that line, and it then listens.
test "a log that has only its first line opens" with scenarios {
  with_server(() => {
    kill()
    reduce_file("data/changes.1", :cut_to(0))
    start([])
    expect ask("WATERMARK") == "OK none"
  })
}

test "--new leaves any log as it is, even a damaged one" (
  ending: Ending,
  first: Remains,
  second: Remains,
) with scenarios {
  with_server(() => {
    _ = ask("REGISTER p\nWRITE ann plan 100 gold\nPROGRESS p 150")
    stop(ending)
    reduce_file("data/changes.0", first)
    reduce_file("data/changes.1", second)
    if first != :gone or second != :gone { expect_refused("data", "--new") }
  })
}

// ## Refusing to start

test "the server won't start on a mistyped folder, or the empty one that a missing mount leaves"
    with scenarios {
  folder = each("dtaa", "mount")
  with_server(() => {
    _ = ask("REGISTER p\nWRITE ann plan 100 gold\nPROGRESS p 150")
    expect ask("READ 150 ann plan") == "OK 1\nann plan 100 gold"
    send_sigterm()
    scenarios.main_host().run_function(() => io.make_folders("mount"))

    since = checkpoint()
    start_on(folder)
    expect since.exit_codes() == [2]
    expect since.was_logged(folder) and since.was_logged("--new")

    close("client")
    start_on("data")
    expect ask("READ 150 ann plan") == "OK 1\nann plan 100 gold"
  })
}

test "whatever is left of the log, the server gives the same answer or doesn't start" (
  earlier_ending: Ending?,
  ending: Ending,
  first: Remains,
  second: Remains,
) with scenarios {
  with_server(() => {
    _ = ask("REGISTER p\nWRITE ann plan 100 gold\nPROGRESS p 150")
    close("client")
    if earlier_ending is some(earlier) {
      stop(earlier)
      start([])  // This may move the log to its other file.
    }

    stop(ending)
    reduce_file("data/changes.0", first)
    reduce_file("data/changes.1", second)

    // A start that's refused mustn't leave anything that the next one takes for a log.
    for _ in 0..2 {
      since = checkpoint()
      start([])
      if since.output().contains("listening") {
        expect ask("REGISTER p\nPROGRESS p 200\nREAD 150 ann plan")
          == "OK 150\nOK 200\nOK 1\nann plan 100 gold"
        return
      }

      expect first != :whole or second != :whole
      expect since.exit_codes() == [if first == :gone and second == :gone { 2 } else { 4 }]
    }
  })
}

test "the server won't start on a blank log, which the library would begin again" with scenarios {
  (path, contents) = each(
    ("data/changes.0", "\u{0}".repeat(16)),
    ("data/changes.1", "\u{0}".repeat(16)),
    ("data/changes.0", "\n21\u{0}\u{0}213496 1 \n"),  // a first line with a hole in it
    ("data/changes.1", "\n2184213496 1 \n"),          // a whole one, in the wrong file
  )
  scenarios.run(main, autostart: false, files: [(path, contents)], () => {
    since = checkpoint()
    start_on("data")
    expect since.exit_codes() == [4]
    expect files_in("data")?.size == 1 and read_file(path) == contents
  })
}

// Adds records to the log of a server that isn't running, as a faulty version might have.
fn append_to_log(added: [List<u8>]) {
  scenarios.main_host().run_function(() => {
    var log = wal.open_blocking("data", "changes", _ => true)
    for record in added { log.append(record) }
    wal.ended(log)
  })
}

fn write_record(time: Time, value: Value) -> List<u8> {
  cell = Cell { entity: "ann", feature: "plan" }
  records.encode(:change("main", :write(cell, Version { time, value })))
}

test "the server won't start if a logged change breaks the rules, or can't be read" with scenarios {
  bad_record = each(
    write_record(10, "late"),
    records.encode(:change("main", :progress("unknown", 20))),
    records.encode(:change("main", :remove("unknown"))),
    records.encode(:change("unknown", :register("p"))),
    records.encode(:drop("unknown")),
    records.encode(:drop("main")),
    concat([write_record(15, "gold"), "trailing"]),
    concat(["not a change"]),
  )
  with_server(() => {
    _ = ask("REGISTER p\nWRITE ann plan 5 free\nPROGRESS p 10")
    send_sigterm()

    // A record that keeps the rules is replayed, so it isn't the appending that does the harm.
    append_to_log([write_record(11, "silver")])
    close("client")
    start([])
    expect ask("PROGRESS p 11\nREAD 11 ann plan") == "OK 11\nOK 1\nann plan 11 silver"
    send_sigterm()

    append_to_log([bad_record, write_record(30, "gold")])
    since = checkpoint()
    start([])
    start([])  // The first try mustn't have repaired the log by dropping part of it.
    expect since.exit_codes() == [4, 4]
    expect not since.output().contains("listening")
  })
}

type Damage = changed_byte | cut_short

test "the server won't start on a damaged log, and does once that's restored" with scenarios {
  damage = each(Damage.all)
  with_server(() => {
    _ = ask("REGISTER p\nWRITE ann plan 5 free")
    _ = ask("PROGRESS p 10")
    send_sigterm()
    saved = read_file_bytes("data/changes.0") else panic("there's no log")
    at = saved.find_bytes("free") else panic("the value isn't in the log")
    write_file("data/changes.0", match damage {
      :changed_byte => saved.replace("free", "tree")
      :cut_short => copy saved[..at]
    })

    since = checkpoint()
    start([])
    expect since.exit_codes() == [4]

    write_file("data/changes.0", saved)
    close("client")
    start([])
    expect ask("READ 10 ann plan") == "OK 1\nann plan 5 free"
  })
}

test "a second server can't take the data or the port of the first" with scenarios {
  (arguments, exit_code) = each(
    ("--listen 127.0.0.1:8091 --data data", 3),
    ("--listen 127.0.0.1:8090 --data other --new", 1),
  )
  with_server(() => {
    _ = ask("REGISTER p\nPROGRESS p 10")
    expect run_command(arguments).exit_code == exit_code
    expect ask("PROGRESS p 20") == "OK 20"
    restart(:power_failure)
    expect ask("WATERMARK") == "OK 20"
  })
}
