// Compares a reported time with the clock. The watermark never moves back, so one report in the
// wrong unit could otherwise make every later write late.
must only panic explicitly

import ./terms { Time }

// What times count, from the start of 1970 in UTC.
pub table Unit | per_second: Int {
  s            | 1
  ms           | 1_000
  us           | 1_000_000
  ns           | 1_000_000_000
}

const max_lead = 5m

pub fn Unit.is_future(self, time: Time, now: Moment) -> Bool {
  claim result == @is_over_five_minutes_after(time, now)

  time > @count(now.micros() + max_lead.micros())
}

// Converts microseconds to this unit, rounding down. Nanoseconds outgrow an Int in the year 2262.
fn Unit.count(self, micros: Int) -> i128 { (i128(micros) * @per_second).floor_div(1_000_000) }

// The rule in exact nanoseconds. A time is a whole number, so rounding the clock changes nothing.
pub spec fn Unit.is_over_five_minutes_after(self, time: Time, now: Moment) -> Bool {
  nanoseconds = match self {
    :s => time * 1_000_000_000
    :ms => time * 1_000_000
    :us => time * 1_000
    :ns => time
  }

  nanoseconds - now.micros() * 1_000 > 300 * 1_000_000_000
}
