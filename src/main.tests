// These tests run the real main on a simulated network and clock.
import io
import json
import server/scenarios {
  checkpoint, close, count_files_containing, kill, power_loss, read_file, read_file_bytes,
  remove_file, run_command, send_sigterm, set_disk_fault, start, wait, write_bytes,
  write_bytes_until, write_file,
}
import server/wal
import ./records
import ./terms { Cell, Time, Value, Version }
import ./scenes/helpers {
  ask, Ending, expect_closed, files_in, restart, send, start_on, stop, with_machine, with_server,
}

// ## The first start

// Expects a start to exit with 2, naming the folder and --new, and to change nothing.
fn expect_refused(folder: Str, flags: Str = "") {
  before = files_in(folder)
  refused = run_command("--listen 127.0.0.1:8091 --data {folder} {flags}")
  expect refused.exit_code == 2
  expect refused.stderr.contains(folder) and refused.stderr.contains("--new")
  expect files_in(folder) == before
}

test "only the first start takes --new, and it has to" with scenarios {
  with_machine(() => {
    expect_refused("fresh")
    expect files_in("fresh") is none
    scenarios.main_host().run_function(() => io.make_folders("fresh"))
    expect_refused("fresh")
    expect files_in("fresh")?.size == 0

    start_on("fresh", ["--new"])
    kill()
    expect_refused("fresh", "--new")
    start_on("fresh")
    expect ask("REGISTER p\nWRITE ann plan 100 gold\nPROGRESS p 150") == "OK none\nOK none\nOK 150"
    expect_refused("fresh", "--new")
    send_sigterm()
    expect_refused("fresh", "--new")
    expect files_in("fresh")?.size == 3

    // The note of where a log ended isn't a log, and doesn't get in the way of a new one.
    write_file(
      "copy/changes.end",
      read_file_bytes("fresh/changes.end") else panic("there's no note"),
    )
    expect_refused("copy")
    close("client")
    start_on("copy", ["--new"])
    expect ask("REGISTER q") == "OK none"
    power_loss()
    close("client")
    start_on("copy")
    expect ask("PIPELINES") == "OK 1\nq none"
  })
}

test "once a first start is listening, a start without --new works" with scenarios {
  (folder, ending) = (each("data", "deep/in/fresh"), each(Ending.all))
  with_machine(() => {
    start_on(folder, ["--new"])
    stop(ending)
    start_on(folder)
    expect ask("WATERMARK") == "OK none"
  })
}

test "a first start that gets to listen leaves a log that opens, whatever fails" with scenarios {
  with_machine(() => {
    since = checkpoint()
    simulate(() => start_on("fresh", ["--new"]))

    // A simulated shutdown gives 0, and a failed disk 1. A simulated restart passes --new again,
    // which gives 2.
    expect since.exit_codes().all(code => code is 0 | 1 | 2)
    if since.output().contains("listening") {
      power_loss()
      start_on("fresh")
      expect ask("WATERMARK") == "OK none"
    }
  })
}

// That's what a first start leaves if the disk fills just after that line, and it then listens.
test "a log that has only its first line opens" with scenarios {
  with_server(() => {
    kill()
    reduce_file("data/changes.1", :cut_to(0))
    start([])
    expect ask("WATERMARK") == "OK none"
  })
}

test "--new leaves any log as it is, even a damaged one" (
  ending: Ending,
  first: Remains,
  second: Remains,
) with scenarios {
  with_server(() => {
    _ = ask("REGISTER p\nWRITE ann plan 100 gold\nPROGRESS p 150")
    stop(ending)
    reduce_file("data/changes.0", first)
    reduce_file("data/changes.1", second)
    if first != :gone or second != :gone { expect_refused("data", "--new") }
  })
}

// ## Refusing to start

test "the server won't start on a mistyped folder, or the empty one that a missing mount leaves"
    with scenarios {
  folder = each("dtaa", "mount")
  with_server(() => {
    _ = ask("REGISTER p\nWRITE ann plan 100 gold\nPROGRESS p 150")
    expect ask("READ 150 ann plan") == "OK 1\nann plan 100 gold"
    send_sigterm()
    scenarios.main_host().run_function(() => io.make_folders("mount"))

    since = checkpoint()
    start_on(folder)
    expect since.exit_codes() == [2]
    expect since.was_logged(folder) and since.was_logged("--new")

    close("client")
    start_on("data")
    expect ask("READ 150 ann plan") == "OK 1\nann plan 100 gold"
  })
}

// What's left of one of the log's files. A cut after its first line of 15 bytes is left out, since
// that can pass for a write that a crash cut off, as README.md says.
type Remains = whole | gone | cut_to(InFirstLine) | zeros(ZeroCount)
type InFirstLine = Size where it < 15
type ZeroCount = Size where it <= 20

fn reduce_file(path: Str, remains: Remains) {
  saved = read_file_bytes(path) else return
  match remains {
    :whole => {}
    :gone => remove_file(path)
    :cut_to(size) => write_file(path, saved.first_items(size))
    :zeros(count) => write_file(path, List.filled(count, u8(0)))
  }
}

test "whatever is left of the log, the server gives the same answer or doesn't start" (
  earlier_ending: Ending?,
  ending: Ending,
  first: Remains,
  second: Remains,
) with scenarios {
  with_server(() => {
    _ = ask("REGISTER p\nWRITE ann plan 100 gold\nPROGRESS p 150")
    close("client")
    if earlier_ending is some(earlier) {
      stop(earlier)
      start([])  // This may move the log to its other file.
    }

    stop(ending)
    reduce_file("data/changes.0", first)
    reduce_file("data/changes.1", second)

    // A start that's refused mustn't leave anything that the next one takes for a log.
    for _ in 0..2 {
      since = checkpoint()
      start([])
      if since.output().contains("listening") {
        expect ask("REGISTER p\nPROGRESS p 200\nREAD 150 ann plan")
          == "OK 150\nOK 200\nOK 1\nann plan 100 gold"
        return
      }

      expect first != :whole or second != :whole
      expect since.exit_codes() == [if first == :gone and second == :gone { 2 } else { 4 }]
    }
  })
}

test "the server won't start on a blank log, which the library would begin again" with scenarios {
  (path, contents) = each(
    ("data/changes.0", "\u{0}".repeat(16)),
    ("data/changes.1", "\u{0}".repeat(16)),
    ("data/changes.0", "\n21\u{0}\u{0}213496 1 \n"),  // a first line with a hole in it
    ("data/changes.1", "\n2184213496 1 \n"),          // a whole one, in the wrong file
  )
  scenarios.run(main, autostart: false, files: [(path, contents)], () => {
    since = checkpoint()
    start_on("data")
    expect since.exit_codes() == [4]
    expect files_in("data")?.size == 1 and read_file(path) == contents
  })
}

// Adds records to the log of a server that isn't running, as a faulty version might have.
fn append_to_log(added: [List<u8>]) {
  scenarios.main_host().run_function(() => {
    var log = wal.open_blocking("data", "changes", _ => true)
    for record in added { log.append(record) }
    wal.ended(log)
  })
}

fn write_record(time: Time, value: Value) -> List<u8> {
  cell = Cell { entity: "ann", feature: "plan" }
  records.encode(:change("main", :write(cell, Version { time, value })))
}

test "the server won't start if a logged change breaks the rules, or can't be read" with scenarios {
  bad_record = each(
    write_record(10, "late"),
    records.encode(:change("main", :progress("unknown", 20))),
    records.encode(:change("main", :remove("unknown"))),
    records.encode(:change("unknown", :register("p"))),
    records.encode(:drop("unknown")),
    records.encode(:drop("main")),
    concat([write_record(15, "gold"), "trailing"]),
    concat(["not a change"]),
  )
  with_server(() => {
    _ = ask("REGISTER p\nWRITE ann plan 5 free\nPROGRESS p 10")
    send_sigterm()

    // A record that keeps the rules is replayed, so it isn't the appending that does the harm.
    append_to_log([write_record(11, "silver")])
    close("client")
    start([])
    expect ask("PROGRESS p 11\nREAD 11 ann plan") == "OK 11\nOK 1\nann plan 11 silver"
    send_sigterm()

    append_to_log([bad_record, write_record(30, "gold")])
    since = checkpoint()
    start([])
    start([])  // The first try mustn't have repaired the log by dropping part of it.
    expect since.exit_codes() == [4, 4]
    expect not since.output().contains("listening")
  })
}

type Damage = changed_byte | cut_short

test "the server won't start on a damaged log, and does once that's restored" with scenarios {
  damage = each(Damage.all)
  with_server(() => {
    _ = ask("REGISTER p\nWRITE ann plan 5 free")
    _ = ask("PROGRESS p 10")
    send_sigterm()
    saved = read_file_bytes("data/changes.0") else panic("there's no log")
    at = saved.find_bytes("free") else panic("the value isn't in the log")
    write_file("data/changes.0", match damage {
      :changed_byte => saved.replace("free", "tree")
      :cut_short => copy saved[..at]
    })

    since = checkpoint()
    start([])
    expect since.exit_codes() == [4]

    write_file("data/changes.0", saved)
    close("client")
    start([])
    expect ask("READ 10 ann plan") == "OK 1\nann plan 5 free"
  })
}

test "a second server can't take the data or the port of the first" with scenarios {
  (arguments, exit_code) = each(
    ("--listen 127.0.0.1:8091 --data data", 3),
    ("--listen 127.0.0.1:8090 --data other --new", 1),
  )
  with_server(() => {
    _ = ask("REGISTER p\nPROGRESS p 10")
    expect run_command(arguments).exit_code == exit_code
    expect ask("PROGRESS p 20") == "OK 20"
    restart(:power_failure)
    expect ask("WATERMARK") == "OK 20"
  })
}

// ## Connections

test "a bad line closes the connection, and the lines after it aren't run" with scenarios {
  with_server(() => {
    expect_closed("WATERMARK\nHELLO\nREGISTER clicks", "OK none\nERR bad_request")
    expect ask("PIPELINES") == "OK 0"
  })
}

test "a line that's too long closes the connection, after the earlier replies" with scenarios {
  with_server(() => {
    expect_closed("REGISTER p\n{"x".repeat((1 << 20) + 1)}\nREMOVE p", "OK none\nERR too_long")
    expect ask("PIPELINES") == "OK 1\np none"
  })
}

test "a line may arrive in pieces, but isn't run if it's cut off" with scenarios {
  with_server(() => {
    expect send("pipeline", "REGISTER p\nPROGRESS p 1") == "OK none\n"
    expect send("pipeline", "0\nWRITE ann plan 15 gol") == "OK 10\n"
    close("pipeline")
    expect ask("PROGRESS p 20\nREAD 20 ann plan") == "OK 20\nOK 1\nann plan none"
  })
}

test "clients that hang up before their replies don't disturb the others" with scenarios {
  with_server(() => {
    value = "v".repeat(60_000)
    _ = ask("REGISTER p\nWRITE ann bio 1 {value}\nPROGRESS p 1")
    set_disk_fault(:slow(5s))
    expect send("pipeline", "WRITE ann plan 5 gold\nPROGRESS p 10\n") == ""
    expect send("reader", "READ 1 ann,ann,ann,ann bio\n") == ""
    expect send("client", "READ 10 ann plan\n") == ""
    close("pipeline")
    close("reader")

    set_disk_fault(:ok)
    wait(10s)
    expect send("client", "") == "OK 1\nann plan 5 gold\n"
    restart(:power_failure)
    expect ask("READ 10 ann plan") == "OK 1\nann plan 5 gold"
  })
}

test "requests that arrive together share a sync, and are answered in order" with scenarios {
  with_server(() => {
    _ = ask("REGISTER p")
    set_disk_fault(:slow(200ms))
    requests = List.filled_by(100, i => "WRITE ann n {i} v{i}\nPROGRESS p {i}\nREAD {i} ann n\n")
    replies = List.filled_by(
      100,
      i => "OK {if i == 0 { "none" } else { "{i - 1}" }}\nOK {i}\nOK 1\nann n {i} v{i}\n",
    )
    expected = replies.join("")

    // The server reads these in two pieces. A sync for each change would take 40 s.
    reply = write_bytes_until(
      "client",
      requests.join(""),
      1s,
      so_far => so_far.bytes().size >= expected.size,
    )
    expect reply.bytes() == expected
  })
}

test "a shutdown doesn't wait for an idle client" with scenarios {
  with_server(() => {
    expect ask("WATERMARK") == "OK none"
    since = checkpoint()
    send_sigterm()
    expect since.exit_codes() == [0]
    expect checkpoint().at - since.at < 1000
  })
}

// ## Signing in

const token = "0123456789abcdef0123456789abcdef"

test "with TOKENS set, nothing is run before a client signs in" with scenarios {
  first_line = each(
    "WATERMARK",
    "AUTH",
    "AUTH ",
    "AUTH ann",
    "AUTH {token}0",
    "x".repeat(2_000),
    "x".repeat(20_000),
  )
  with_server(() => {
    start(["TOKENS=ann:{token}"])
    expect_closed("{first_line}\nREGISTER p", "ERR denied", timeout: 5s)
    expect ask("AUTH {token}\nPIPELINES") == "OK\nOK 0"
  })
}

test "a stranger learns nothing of what's stored, or of how close a guess was" with scenarios {
  first_line = each(
    "READ 10 ann plan",
    "READ 11 ann plan",
    "WRITE ann plan 10 gold",
    "PROGRESS p 20",
    "PROGRESS q 20",
    "PIPELINES",
    "GROUPS",
    "CREATE risk",
    "DROP main",
    "DROP nope",
    "IN main WATERMARK",
    "IN nope WATERMARK",
    "JOIN 10 ann main plan",
    "AUTH {token[..31]}",
    "AUTH {token.upper_ascii()}",
    "AUTH ann:{token}",
  )
  with_server(() => {
    start(["TOKENS=ann:{token}"])
    _ = ask("AUTH {token}\nREGISTER p\nWRITE ann plan 5 free\nPROGRESS p 10")

    // Neither another client's sign-in nor a second try lets it in.
    expect_closed("{first_line}\nAUTH {token}\nREAD 10 ann plan", "ERR denied", timeout: 5s)
    expect ask("PIPELINES") == "OK 1\np 10"
  })
}

type Conduct = silent | unfinished | denied | signs_in | leaves

test "only 300 strangers are kept, the latest, and they never take a signed-in client's place"
    with scenarios {
  conducts: List<Conduct> = each(
    [Conduct.silent],
    [Conduct.silent, :signs_in, :unfinished, :denied],
    [Conduct.leaves, :unfinished, :signs_in, :denied, :leaves],
  )
  with_server(() => {
    start(["TOKENS=ann:{token}"])
    expect ask("AUTH {token}") == "OK"
    var waiting = List<Text>(), signed_in: List<Text> = ["client"]
    for i in 0..700 {
      name = "visitor {i}"
      conduct = conducts[i % conducts.size]
      _ = write_bytes(
        name,
        match conduct {
          :silent | :leaves => ""
          :unfinished => "AUTH {token}"
          :denied => "hello\n"
          :signs_in => "AUTH {token}\n"
        },
        1ms,
      )
      match conduct {
        :silent | :unfinished => waiting.push(name)
        :signs_in => signed_in.push(name)
        :denied | :leaves => close(name)
      }
    }

    // The last visitor may have taken a place for a moment.
    kept = waiting.filter(name => not write_bytes(name, "", 1ms).is_closed())
    expect min(waiting.size, 299) <= kept.size <= 300 and waiting.ends_with(kept)
    for name in signed_in { expect send(name, "WATERMARK\n").ends_with("OK none\n") }
  })
}

test "each token works until it's taken out, and none is logged or saved" with scenarios {
  other_token = "fedcba9876543210fedcba9876543210"
  with_machine(() => {
    since = checkpoint()
    start([
      "TOKENS=ann:{token},bob:{other_token}",
      "--listen",
      "0.0.0.0:8090",
      "--data",
      "data",
      "--new",
    ])
    expect send("ann", "AUTH {token}\nREGISTER p\n") == "OK\nOK none\n"
    expect send("bob", "AUTH {other_token}\nPROGRESS p 10\n") == "OK\nOK 10\n"
    expect send("bob", "AUTH {other_token}\n") == "ERR bad_request\n"

    start(["TOKENS=ann:{token}", "--listen", "0.0.0.0:8090", "--data", "data"])
    expect send("bob again", "AUTH {other_token}\nWATERMARK\n") == "ERR denied\n"
    expect send("ann again", "AUTH {token}\nWATERMARK\n") == "OK\nOK 10\n"
    for secret in [token, other_token] {
      expect not since.was_logged(secret) and not since.output().contains(secret)
      expect count_files_containing(secret) == 0
    }
  })
}

// This goes well past the longest token that the library takes.
type TokenPadding = Size where it <= 20_000

test "any token that the server starts with signs in" (word: Text, padding: TokenPadding)
    with scenarios {
  drawn = "t{word}{"t".repeat(padding)}t"
  with_machine(() => {
    since = checkpoint()
    setting = "TOKENS=\{{json.encode(drawn)}:\"ann\"}"
    start_on("data", [setting, "--new"])
    if since.exit_codes() == [2] {
      expect since.was_logged("TOKENS")
    } else {
      expect ask("AUTH {drawn}\nWATERMARK") == "OK\nOK none"
    }
  })
}

test "a long token signs in" with scenarios {
  long_token = "t".repeat(each(1_020, 16_384))
  with_server(() => {
    start(["TOKENS=ann:{long_token}"])
    expect ask("AUTH {long_token}\nWATERMARK") == "OK\nOK none"
  })
}

test "a bad TOKENS doesn't leave the server open" with scenarios {
  (setting, address) = each(
    ("TOKENS=ann", "127.0.0.1:8090"),
    ("TOKENS=ann:", "127.0.0.1:8090"),
    ("TOKENS=", "0.0.0.0:8090"),  // In a scene, this unsets it.
  )
  with_machine(() => {
    since = checkpoint()
    start([setting, "--listen", address, "--data", "data", "--new"])
    expect since.exit_codes() == [2]
  })
}

test "without TOKENS, it won't listen where other machines can connect" with scenarios {
  address = each("0.0.0.0:8090", ":8090", "[::]:8090", "10.1.2.3:8090")
  with_machine(() => {
    since = checkpoint()
    start(["--listen", address, "--data", "data", "--new"])
    expect since.exit_codes() == [2]
    expect since.was_logged("TOKENS")
  })
}
