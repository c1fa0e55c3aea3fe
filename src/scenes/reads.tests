// What a read or a join finds, and when it's refused.
import tasks
import server/scenarios
import ./helpers { ask, expect_closed, send, with_server }

test "a read gets the latest value that isn't after its time" with scenarios {
  with_server(() => {
    _ = ask("REGISTER p\nWRITE ann plan 30 gold\nWRITE ann plan 10 free\nWRITE ann plan 20 silver")
    _ = ask("WRITE ann plan 41 platinum\nPROGRESS p 40")
    expect ask("READ 9 ann plan") == "OK 1\nann plan none"
    expect ask("READ 10 ann plan") == "OK 1\nann plan 10 free"
    expect ask("READ 29 ann plan") == "OK 1\nann plan 20 silver"
    expect ask("READ 40 ann plan") == "OK 1\nann plan 30 gold"
  })
}

test "a tie goes to the write that was accepted later" with scenarios {
  with_server(() => {
    expect send("a", "WRITE ann plan 10 silver\n") == "OK none\n"
    expect send("b", "WRITE ann plan 10 gold\n") == "OK none\n"
    _ = ask("REGISTER p\nPROGRESS p 10")
    expect ask("READ 10 ann plan") == "OK 1\nann plan 10 gold"
  })
}

test "a read has a row for each entity and feature, in the order asked" with scenarios {
  with_server(() => {
    _ = ask("WRITE ann city -5  New York \nWRITE bob plan 2 none\nWRITE bob city 3 ")
    _ = ask("REGISTER p\nPROGRESS p 10")
    expect ask("READ 10 bob,ann plan,city")
      == "OK 4\nbob plan 2 none\nbob city 3 \nann plan none\nann city -5  New York "
  })
}

test "the watermark itself can be read but not written" with scenarios {
  with_server(() => {
    expect ask("READ -9223372036854775807 ann plan") == "ERR early none"
    _ = ask("REGISTER p\nPROGRESS p 10")
    expect ask("READ 11 ann plan") == "ERR early 10"
    expect ask("WRITE ann plan 10 gold") == "ERR late 10"
    expect ask("WRITE ann plan 11 gold") == "OK 10"
    expect ask("READ 10 ann plan") == "OK 1\nann plan none"
  })
}

test "a long reply arrives whole, while another client writes" with scenarios {
  with_server(() => {
    value = "v".repeat(60_000)
    _ = ask("WRITE ann bio 1 {value}\nREGISTER p\nPROGRESS p 10")
    replies = tasks.all(
      () => send("reader", "READ 10 ann,ann,ann,ann bio\n"),
      () => send("writer", "WRITE ann bio 11 short\nPROGRESS p 20\n"),
    )
    expect replies == ("OK 4\n" + "ann bio 1 {value}\n".repeat(4), "OK 10\nOK 20\n")
  })
}

test "an early join names its slowest group, or the first of a tie" with scenarios {
  with_server(() => {
    _ = ask("CREATE a\nCREATE b\nCREATE idle\nREGISTER p\nIN a REGISTER p\nIN b REGISTER p")
    _ = ask("PROGRESS p 20\nIN a PROGRESS p 10\nIN b PROGRESS p 10")
    expect ask("JOIN 21 e main f b f a f b f") == "ERR early 10 b"
    expect ask("JOIN 11 e a f main f b f") == "ERR early 10 a"
    expect ask("JOIN -9223372036854775807 e a f idle f") == "ERR early none idle"
    expect ask("JOIN 10 e a f main f a g,f")
      == "OK 4\ne a f none\ne main f none\ne a g none\ne a f none"
    expect_closed("JOIN 21 e idle f nope f\nPROGRESS p 30", "ERR unknown_group")
    expect ask("WATERMARK") == "OK 20"
  })
}

test "a long join arrives whole, while another client backfills" with scenarios {
  with_server(() => {
    value = "v".repeat(60_000)
    _ = ask("CREATE risk\nIN risk REGISTER p\nIN risk WRITE ann bio 1 {value}")
    _ = ask("IN risk PROGRESS p 10\nREGISTER p\nPROGRESS p 10")
    replies = tasks.all(
      () => send("reader", "JOIN 10 ann,ann,ann,ann risk bio main bio\n"),
      () => send("writer", "CREATE new\nIN new WRITE ann bio 2 x\nIN risk WRITE ann bio 2 x\n"),
    )
    expect replies.0 == "OK 8\n" + "ann risk bio 1 {value}\nann main bio none\n".repeat(4)
    expect replies.1 == "OK none\nOK none\nERR late 10\n"
  })
}
