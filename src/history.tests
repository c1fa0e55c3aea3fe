// Writes up to 300 times, from a start and by a step that may go either way or stand still.
data Run { start: Tick, step: Step, count: RunSize }
type Tick = Int where -400 <= it <= 400
type Step = Int where -3 <= it <= 3
type RunSize = Size where it <= 300

test "a history of many blocks answers as a map of its writes does" (runs: [Run; 12]) {
  var history = History.new(), written = Map<Int, Value>()
  for number, run in runs {
    for i in 0..run.count {
      version = Version { time: (run.start + i * run.step) * 3 + number % 3, value: "{number}/{i}" }
      history.put(version)
      written[version.time] = version.value
    }
  }

  var latest: Version? = none, listed_up_to = Int.min_value()
  for time in -3_903..=3_903 {
    if written.get(time) is some(value) {
      latest = Version { time, value }
      expect history.first_after(listed_up_to) == latest
      expect history.first_after(time - 1) == latest
      listed_up_to = time
    }

    expect history.as_of(time) == latest
  }

  expect history.first_after(listed_up_to) is none
}

test "nearly every block is full, in whatever order the values come" (runs: [Run; 30]) {
  var history = History.new()
  for number, run in runs {
    for i in 0..run.count {
      history.put(Version { time: (run.start + i * run.step) * runs.size + number, value: "" })
    }
  }

  expect history.blocks.all(block => block.versions.size <= 56)
  expect history.blocks.count(block => not block.is_full()) <= 3 + history.blocks.size / 8
}
