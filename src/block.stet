// A short run of one cell's values, in order of time. It keeps no spare room, so the memory that it
// takes depends on what it holds, and not on the order in which that came.
must only panic explicitly

import ./terms { Mark, Time, Value, Version }

// That's 1,792 bytes, a size that the allocator wastes little on.
const full_size = 56

pub type Block { pub readonly versions: List<Version> } where not versions.is_empty()
  claim every j in 0..@versions.size {
    every i in 0..j { @versions[i].time < @versions[j].time }
  }

pub spec fn Block.written_at(self, time: Time) -> Value? {
  claim every version in @versions {
    if version.time == time { result == version.value }
  }

  claim result is none or any version in @versions { version.time == time }
  claim result is none or @first_time() <= time <= @last_time()

  if @versions.find_where(it => it.time == time) is some(at) { @versions[at].value } else { none }
}

pub fn Block.of(take version: Version) -> Block {
  claim result.first_time() == version.time and result.last_time() == version.time
  claim result.written_at(version.time) == version.value

  Block { versions: [version] }
}

pub fn Block.first_time(self) -> Time { @versions[0].time }

pub fn Block.last_time(self) -> Time { @versions[@versions.size - 1].time }

pub fn Block.is_full(self) -> Bool { @versions.size >= full_size }

pub fn Block.has(self, time: Time) -> Bool { @versions.get(@position_for(time))?.time == time }

fn Block.position_for(self, time: Time) -> Size { @versions.partition_point(it => it.time < time) }

pub fn Block.put(edit self, take version: Version) {
  claim @written_at(version.time) == version.value
  claim every other: Time {
    other == version.time or @written_at(other) == (old self).written_at(other)
  }

  claim @first_time() == min(old @first_time(), version.time)
  claim @last_time() == max(old @last_time(), version.time)

  at = @position_for(version.time)
  if @versions.get(at)?.time == version.time {
    @versions[at] = version
  } else {
    @versions.reserve_exact(1)
    @versions.insert(at, version)
  }
}

// Does what `put` would, without the search.
pub fn Block.push_front(edit self, take version: Version) {
  proved require version.time < @first_time()
  claim @written_at(version.time) == version.value
  claim every other: Time {
    other == version.time or @written_at(other) == (old self).written_at(other)
  }

  claim @first_time() == version.time and @last_time() == old @last_time()

  @versions.reserve_exact(1)
  @versions.insert(0, version)
}

// Takes out the latest value, and leaves its room for the next that's added.
pub fn Block.pop_back(edit self) -> Version {
  require @is_full()
  claim result.time == old @last_time() and (old self).written_at(result.time) == result.value
  claim @first_time() == old @first_time() and @last_time() < result.time
  claim every other: Time {
    other == result.time or @written_at(other) == (old self).written_at(other)
  }

  @versions.remove(@versions.size - 1)
}

pub fn Block.as_of(self, time: Time) -> Version {
  require @first_time() <= time
  claim result.time <= time and @written_at(result.time) == result.value
  claim every other: Time {
    if other <= time and @written_at(other) is not none { other <= result.time }
  }

  @versions[@versions.partition_point(it => it.time <= time) - 1]
}

pub fn Block.first_after(self, mark: Mark) -> Version {
  require @last_time() > mark
  claim result.time > mark and @written_at(result.time) == result.value
  claim every other: Time {
    if other > mark and @written_at(other) is not none { result.time <= other }
  }

  @versions[@versions.partition_point(it => it.time <= mark)]
}
