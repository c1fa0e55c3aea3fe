// The values that one cell has had.
must only panic explicitly

import sorted { SortedMap }
import ./terms { Time, Value, Version }

// Writes come in any order, so a sorted list would make a backfill take quadratic time.
pub type History { values: SortedMap<Time, Value> }

pub fn History.new() -> History { History { values: SortedMap.new() } }

// A write replaces one with the same time, which no read could return any more.
pub fn History.put(edit self, version: Version) { _ = @values.put(version.time, version.value) }

pub fn History.as_of(self, time: Time) -> Version? {
  var earlier = @values.iter().at_most(time).descending()
  latest = try earlier.next()
  Version { time: latest.key, value: latest.value }
}
