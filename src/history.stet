// The values that one cell has had.
must only panic explicitly

import ./block { Block }
import ./terms { Mark, Time, Value, Version }

// There are at least this many full blocks between any two that aren't, apart from the first and
// last.
const min_full_run = 8

// Writes come in any order, so a single sorted list would make a backfill take quadratic time. And
// a restart may load them in another order, which mustn't take more memory. So nearly every block
// is kept full, where a SortedMap would split it in two.
pub type History { blocks: List<Block> = [] }
  claim every j in 0..@blocks.size {
    every i in 0..j { @blocks[i].last_time() < @blocks[j].first_time() }
  }

// The value that was last written with exactly this time.
pub spec fn History.written_at(self, time: Time) -> Value? {
  claim every block in @blocks {
    if block.first_time() <= time <= block.last_time() { result == block.written_at(time) }
  }

  claim result is none or any block in @blocks { block.first_time() <= time <= block.last_time() }

  at = try @blocks.find_where(block => block.first_time() <= time <= block.last_time())
  @blocks[at].written_at(time)
}

pub fn History.new() -> History {
  claim every time: Time { result.written_at(time) is none }

  History {}
}

// A write replaces one with the same time, which no read could return any more.
pub fn History.put(edit self, version: Version) {
  claim @written_at(version.time) == version.value
  claim every other: Time {
    other == version.time or @written_at(other) == (old self).written_at(other)
  }

  time = version.time
  index = @blocks.partition_point(block => block.last_time() < time)
  if index == @blocks.size {
    if index > 0 and not @blocks[index - 1].is_full() {
      @blocks[index - 1].put(version)
    } else {
      if index == 0 { @blocks.reserve_exact(1) }  // Most histories never need a second.
      @blocks.push(Block.of(version))
    }
  } else if not @blocks[index].is_full() or @blocks[index].has(time) {
    @blocks[index].put(version)
  } else if time < @blocks[0].first_time() {
    @blocks.insert(0, Block.of(version))  // This spares a newest-first load any moving.
  } else {
    @make_room(index)
    @blocks[index].put(version)
  }
}

// Moves the last value of a full block on to the next, and so on, as far as one that has room. If
// there's none nearby, it adds one.
fn History.make_room(edit self, index: Size) {
  require index < @blocks.size and @blocks[index].is_full()
  claim @has_passed_on(old self, index)

  nearby = @blocks[index..].first_items(2 * min_full_run)
  with_room = nearby.find_where(block => not block.is_full())
  is_near_end = nearby.size < 2 * min_full_run
  end = index + (with_room else if is_near_end { nearby.size } else { min_full_run })
  for from in reverse index..end {
    invariant if from == end { identical(self, old self) } else { @has_passed_on(old self, from) }

    @pass_on(from, with_room is none and from + 1 == end)
  }
}

// Moves the last value of a full block to a new block, or to the next one.
fn History.pass_on(edit self, index: Size, is_to_new_block: Bool) {
  require index < @blocks.size and @blocks[index].is_full()
  require is_to_new_block or index + 1 < @blocks.size
  claim @has_passed_on(old self, index)

  last = @blocks[index].pop_back()
  if is_to_new_block {
    @blocks.insert(index + 1, Block.of(last))
  } else {
    @blocks[index + 1].push_front(last)
  }
}

// Whether it has the same values as before, and the first to have moved is the last of this block.
spec fn History.has_passed_on(self, before: History, index: Int) -> Bool {
  (every time: Time { @written_at(time) == before.written_at(time) })
    and index + 1 < @blocks.size
    and @blocks[index + 1].first_time() == before.blocks[index].last_time()
    and every i in 0..index { identical(@blocks[i], before.blocks[i]) }
}

pub fn History.as_of(self, time: Time) -> Version? {
  claim if result is some(found) {
    found.time <= time and @written_at(found.time) == found.value
  }

  claim every other: Time {
    if other <= time and @written_at(other) is not none {
      result is some(found) and other <= found.time
    }
  }

  begun_count = @blocks.partition_point(block => block.first_time() <= time)
  (try @blocks.get(begun_count - 1)).as_of(time)
}

pub fn History.first_after(self, mark: Mark) -> Version? {
  claim if result is some(found) { found.time > mark and @written_at(found.time) == found.value }
  claim every other: Time {
    if other > mark and @written_at(other) is not none {
      result is some(found) and found.time <= other
    }
  }

  ended_count = @blocks.partition_point(block => block.last_time() <= mark)
  (try @blocks.get(ended_count)).first_after(mark)
}

// Takes out the latest few values, so that a long history can be freed a little at a time.
pub fn History.pop_block(edit self) -> Block? { @blocks.pop() }
