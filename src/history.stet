// The values that one cell has had.
must only panic explicitly

import sorted { SortedMap }
import ./terms { Mark, Time, Value, Version }

// Writes come in any order, so a sorted list would make a backfill take quadratic time.
pub type History { values: SortedMap<Time, Value> }
  claim @values.is_valid()

// The value that was last written with exactly this time.
pub spec fn History.written_at(self, time: Time) -> Value? { @values.get(time) }

pub fn History.new() -> History {
  claim every time: Time { result.written_at(time) is none }

  History { values: SortedMap.new() }
}

// A write replaces one with the same time, which no read could return any more.
pub fn History.put(edit self, version: Version) {
  claim @written_at(version.time) == version.value
  claim every other: Time {
    other == version.time or @written_at(other) == (old self).written_at(other)
  }

  _ = @values.put(version.time, version.value)
}

pub fn History.as_of(self, time: Time) -> Version? {
  claim if result is some(found) {
    found.time <= time and @written_at(found.time) == found.value
  }

  claim every other: Time {
    if other <= time and @written_at(other) is not none {
      result is some(found) and other <= found.time
    }
  }

  var earlier = @values.iter().at_most(time).descending()
  latest = try earlier.next()
  Version { time: latest.key, value: latest.value }
}

pub fn History.first_after(self, mark: Mark) -> Version? {
  claim if result is some(found) { found.time > mark and @written_at(found.time) == found.value }
  claim every other: Time {
    if other > mark and @written_at(other) is not none {
      result is some(found) and found.time <= other
    }
  }

  var later = @values.iter()
  if Time.of(mark) is some(time) { later = later.greater_than(time) }
  first = try later.next()
  Version { time: first.key, value: first.value }
}
