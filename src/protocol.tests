test "a time is any 64-bit integer but the lowest" {
  expect parse("PROGRESS p -9223372036854775807") == :change(:progress("p", -Int.max_value()))
  expect parse("PROGRESS p 9223372036854775807") == :change(:progress("p", Int.max_value()))
  time = each("-9223372036854775808", "9223372036854775808", "1.5", "none", "", " 1", "1 2")
  expect parse("PROGRESS p {time}") is none
}

test "a name is up to 256 bytes, with no space, comma or control character" {
  expect parse("REGISTER café:7") == :change(:register("café:7"))
  expect parse("REGISTER {"n".repeat(256)}") is not none
  expect parse("REGISTER {"n".repeat(257)}") is none
  expect parse("REGISTER {each("", "a b", "a,b", "a\tb", "a\r")}") is none
}

test "a line with a word too many or too few isn't a request" {
  expect parse(each("", "REGISTER", "PROGRESS p", "WATERMARK 1", "PIPELINES p", "watermark"))
    is none
}
