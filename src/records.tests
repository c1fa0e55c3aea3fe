import codec

test "a change to main has the bytes that it had before there were groups" {
  cell = Cell { entity: "ann", feature: "plan" }
  (change, hex) = each(
    (Change.register("p"), "c1a85c4170"),
    (Change.progress("p", 150), "c24e8541701896"),
    (Change.remove("p"), "c16fce4170"),
    (
      Change.write(cell, Version { time: 100, value: "gold" }),
      "c27a2182e526879743616e6e44706c616e829491d8c644676f6c641864",
    ),
  )
  saved = codec.from_hex(hex) else panic("that isn't hex")
  expect decode(saved) == :change("main", change)
  expect encode(:change("main", change)) == saved
}

test "any update reads back as it was" (update: Update) { expect decode(encode(update)) == update }
