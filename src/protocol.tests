fn in_main(change: Change) -> Request { :update(:change("main", change)) }

test "a time is any 64-bit integer but the lowest" {
  expect parse("PROGRESS p -9223372036854775807") == in_main(:progress("p", -Int.max_value()))
  expect parse("PROGRESS p 9223372036854775807") == in_main(:progress("p", Int.max_value()))
  time = each("-9223372036854775808", "9223372036854775808", "1.5", "none", "", " 1", "1 2")
  expect parse("PROGRESS p {time}") is none
}

test "a name is up to 256 bytes, with no space, comma or control character" {
  expect parse("REGISTER café:7") == in_main(:register("café:7"))
  expect parse("REGISTER {"n".repeat(256)}") is not none
  expect parse("REGISTER {"n".repeat(257)}") is none
  expect parse("REGISTER {each("", "a b", "a,b", "a\tb", "a\r")}") is none
}

test "a line with a word too many or too few isn't a request" {
  expect parse(each("", "REGISTER", "PROGRESS p", "WATERMARK 1", "PIPELINES p", "watermark"))
    is none
  expect parse(each("CREATE", "DROP", "GROUPS main", "IN", "IN main")) is none
}

test "a value is up to 64 KiB of UTF-8, with no line break" {
  expect parse("WRITE e f 1 {"v".repeat(65_536)}") is not none
  expect parse("WRITE e f 1 {"v".repeat(65_537)}") is none
  expect parse("WRITE e f 1 a\rb") is none
  expect parse(concat(["WRITE e f 1 ", [0xff]])) is none
  expect parse("WRITE e f 1") is none
}

test "a read names at least one cell, and at most a million" {
  thousand = List.filled(1_000, "n").join(",")
  expect parse("READ 1 {thousand} {thousand}") is not none
  expect parse("READ 1 {thousand},n {thousand}") is none
  expect parse(each("READ 1 e", "READ 1 e ", "READ 1 e, f", "READ 1 e f g", "READ e f")) is none
}

test "any write is parsed as it was sent" (cell: Cell, version: Version) {
  line = "WRITE {cell.entity} {cell.feature} {version.time} {version.value}"
  expect parse(line) == in_main(:write(cell, version))
}

test "IN takes each request that belongs to a group, and IN main is the same as no prefix" {
  request = each(
    "REGISTER p",
    "PROGRESS p 1",
    "REMOVE p",
    "WRITE e f 1 IN risk",
    "READ 1 e f",
    "WATERMARK",
    "PIPELINES",
  )
  expect parse(request) is not none
  expect parse("IN main {request}") == parse(request)
  expect parse("IN risk {request}") is some(parsed) and parsed != parse(request)
}

test "IN takes no request that doesn't belong to a group" {
  request = each(
    "",
    "IN main WATERMARK",
    "GROUPS",
    "CREATE g",
    "DROP g",
    "JOIN 1 e main f",
    "AUTH t",
    " WATERMARK",
  )
  expect parse("IN {each("main", "risk")} {request}") is none
}

test "a group's name has the same limits as any other name" {
  expect parse("CREATE {"n".repeat(256)}") is not none
  expect parse("DROP {"n".repeat(256)}") == :update(:drop("n".repeat(256)))
  expect parse("IN IN WATERMARK") == :watermark("IN")
  name = each("", "a b", "a,b", "a\tb", "n".repeat(257))
  expect parse("CREATE {name}") is none
  expect parse("DROP {name}") is none
  expect parse("IN {name} WATERMARK") is none
  expect parse("JOIN 1 e {name} f") is none
  expect parse("JOIN 1 e main f {name} f") is none
}

test "a join has one or more whole pairs" {
  expect parse("JOIN 1 a,b g x,y h z g x")
    == :join(Join { time: 1, entities: "a,b", pairs: "g x,y\nh z\ng x" })
  rest = each(
    "1",
    "1 e",
    "1 e ",
    "1 e g",
    "1 e g ",
    "1 e g f ",
    "1 e g f h",
    "1 e g f h ",
    "1 e g f,",
    "1 e, g f",
    "e g f",
    "1 e g  h f",
    "1 e g f\nh f",
  )
  expect parse("JOIN {rest}") is none
}

test "a join's limit of a million rows counts all its pairs" {
  thousand = List.filled(1_000, "n").join(",")
  half = List.filled(500, "n").join(",")
  expect parse("JOIN 1 {thousand} main {half} risk {half}") is not none
  expect parse("JOIN 1 {thousand} main {half} risk {half},n") is none
  expect parse("JOIN 1 {thousand} main {half} risk {half} main n") is none
}
