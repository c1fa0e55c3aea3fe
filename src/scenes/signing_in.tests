// Who is let in, and what becomes of the strangers who aren't.
import json
import server/scenarios { checkpoint, close, count_files_containing, start, write_bytes }
import ./helpers { ask, expect_closed, send, start_on, with_machine, with_server }

const token = "0123456789abcdef0123456789abcdef"

test "with TOKENS set, nothing is run before a client signs in" with scenarios {
  first_line = each(
    "WATERMARK",
    "AUTH",
    "AUTH ",
    "AUTH ann",
    "AUTH {token}0",
    "x".repeat(2_000),
    "x".repeat(20_000),
  )
  with_server(() => {
    start(["TOKENS=ann:{token}"])
    expect_closed("{first_line}\nREGISTER p", "ERR denied", timeout: 5s)
    expect ask("AUTH {token}\nPIPELINES") == "OK\nOK 0"
  })
}

test "a stranger learns nothing of what's stored, or of how close a guess was" with scenarios {
  first_line = each(
    "READ 10 ann plan",
    "READ 11 ann plan",
    "WRITE ann plan 10 gold",
    "PROGRESS p 20",
    "PROGRESS q 20",
    "PIPELINES",
    "GROUPS",
    "CREATE risk",
    "DROP main",
    "DROP nope",
    "IN main WATERMARK",
    "IN nope WATERMARK",
    "JOIN 10 ann main plan",
    "AUTH {token[..31]}",
    "AUTH {token.upper_ascii()}",
    "AUTH ann:{token}",
  )
  with_server(() => {
    start(["TOKENS=ann:{token}"])
    _ = ask("AUTH {token}\nREGISTER p\nWRITE ann plan 5 free\nPROGRESS p 10")

    // Neither another client's sign-in nor a second try lets it in.
    expect_closed("{first_line}\nAUTH {token}\nREAD 10 ann plan", "ERR denied", timeout: 5s)
    expect ask("PIPELINES") == "OK 1\np 10"
  })
}

type Conduct = silent | unfinished | denied | signs_in | leaves

test "only 300 strangers are kept, the latest, and they never take a signed-in client's place"
    with scenarios {
  conducts: List<Conduct> = each(
    [Conduct.silent],
    [Conduct.silent, :signs_in, :unfinished, :denied],
    [Conduct.leaves, :unfinished, :signs_in, :denied, :leaves],
  )
  with_server(() => {
    start(["TOKENS=ann:{token}"])
    expect ask("AUTH {token}") == "OK"
    var waiting = List<Text>(), signed_in: List<Text> = ["client"]
    for i in 0..700 {
      name = "visitor {i}"
      conduct = conducts[i % conducts.size]
      _ = write_bytes(
        name,
        match conduct {
          :silent | :leaves => ""
          :unfinished => "AUTH {token}"
          :denied => "hello\n"
          :signs_in => "AUTH {token}\n"
        },
        1ms,
      )
      match conduct {
        :silent | :unfinished => waiting.push(name)
        :signs_in => signed_in.push(name)
        :denied | :leaves => close(name)
      }
    }

    // The last visitor may have taken a place for a moment.
    kept = waiting.filter(name => not write_bytes(name, "", 1ms).is_closed())
    expect min(waiting.size, 299) <= kept.size <= 300 and waiting.ends_with(kept)
    for name in signed_in { expect send(name, "WATERMARK\n").ends_with("OK none\n") }
  })
}

test "each token works until it's taken out, and none is logged or saved" with scenarios {
  other_token = "fedcba9876543210fedcba9876543210"
  with_machine(() => {
    since = checkpoint()
    start([
      "TOKENS=ann:{token},bob:{other_token}",
      "--listen",
      "0.0.0.0:8090",
      "--data",
      "data",
      "--new",
    ])
    expect send("ann", "AUTH {token}\nREGISTER p\n") == "OK\nOK none\n"
    expect send("bob", "AUTH {other_token}\nPROGRESS p 10\n") == "OK\nOK 10\n"
    expect send("bob", "AUTH {other_token}\n") == "ERR bad_request\n"

    start(["TOKENS=ann:{token}", "--listen", "0.0.0.0:8090", "--data", "data"])
    expect send("bob again", "AUTH {other_token}\nWATERMARK\n") == "ERR denied\n"
    expect send("ann again", "AUTH {token}\nWATERMARK\n") == "OK\nOK 10\n"
    for secret in [token, other_token] {
      expect not since.was_logged(secret) and not since.output().contains(secret)
      expect count_files_containing(secret) == 0
    }
  })
}

// This goes well past the longest token that the library takes.
type TokenPadding = Size where it <= 20_000

test "any token that the server starts with signs in" (word: Text, padding: TokenPadding)
    with scenarios {
  drawn = "t{word}{"t".repeat(padding)}t"
  with_machine(() => {
    since = checkpoint()
    setting = "TOKENS=\{{json.encode(drawn)}:\"ann\"}"
    start_on("data", [setting, "--new"])
    if since.exit_codes() == [2] {
      expect since.was_logged("TOKENS")
    } else {
      expect ask("AUTH {drawn}\nWATERMARK") == "OK\nOK none"
    }
  })
}

test "a long token signs in" with scenarios {
  long_token = "t".repeat(each(1_020, 16_384))
  with_server(() => {
    start(["TOKENS=ann:{long_token}"])
    expect ask("AUTH {long_token}\nWATERMARK") == "OK\nOK none"
  })
}

test "a bad TOKENS doesn't leave the server open" with scenarios {
  (setting, address) = each(
    ("TOKENS=ann", "127.0.0.1:8090"),
    ("TOKENS=ann:", "127.0.0.1:8090"),
    ("TOKENS=", "0.0.0.0:8090"),  // In a scene, this unsets it.
  )
  with_machine(() => {
    since = checkpoint()
    start([setting, "--listen", address, "--data", "data", "--new"])
    expect since.exit_codes() == [2]
  })
}

test "without TOKENS, it won't listen where other machines can connect" with scenarios {
  address = each("0.0.0.0:8090", ":8090", "[::]:8090", "10.1.2.3:8090")
  with_machine(() => {
    since = checkpoint()
    start(["--listen", address, "--data", "data", "--new"])
    expect since.exit_codes() == [2]
    expect since.was_logged("TOKENS")
  })
}
