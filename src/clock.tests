fn at_micros(micros: Int) -> Moment {
  Moment.checked_from_micros(micros) else panic("out of range")
}

test "five minutes after the clock, rounded down, is the latest time that isn't future" {
  (micros, unit, latest) = each(
    (1_798_761_600_999_999, Unit.s, 1_798_761_900),
    (1_798_761_600_999_999, Unit.ms, 1_798_761_900_999),
    (1_798_761_600_999_999, Unit.us, 1_798_761_900_999_999),
    (1_798_761_600_999_999, Unit.ns, 1_798_761_900_999_999_000),
    (-1, Unit.s, 299),
    (-1, Unit.ms, 299_999),
  )
  expect not unit.is_future(latest, at_micros(micros))
  expect unit.is_future(latest + 1, at_micros(micros))
}

test "a clock beyond the range of nanoseconds is still compared" {
  time = each(-Int.max_value(), 0, Int.max_value())
  expect not Unit.ns.is_future(time, at_micros(1 << 59))
  expect Unit.ns.is_future(time, at_micros(-(1 << 59)))
}
