// The values of dropped groups, until they've been freed. A large group takes many seconds, so it
// goes a part at a time, and clients are served in between.
must only panic explicitly

import bytes
import ./group { Group }
import ./history { History }
import ./terms { Cell }

// Freeing this many bytes takes about a millisecond.
const part_size = 256 << 10

pub type Trash {
  waiting: Deque<Remains> = Deque(),
  drop_count: Size = 0,
  counted_from: Size = 0,

  // About how many bytes have been freed, of the groups that were added since `restart_count`.
  pub readonly freed_size: Size = 0,
}

type Remains { number: Size, histories: Map<Cell, History> }

pub fn Trash.new() -> Trash { Trash {} }

// Takes a group and frees its first part, and returns a number by which to ask after the rest.
pub fn Trash.add(edit self, take group: Group) -> Size {
  number = @drop_count
  @drop_count += 1
  @free_part_of(Remains { number, histories: group.into_histories() })
  number
}

pub fn Trash.is_empty(self) -> Bool { @waiting.is_empty() }

pub fn Trash.holds(self, number: Size) -> Bool { @waiting.any(it => it.number == number) }

pub fn Trash.restart_count(edit self) {
  @counted_from = @drop_count
  @freed_size = 0
}

// The groups take turns, so that a small one doesn't wait for a large one.
pub fn Trash.free_part(edit self) {
  if take @waiting.pop_front() is some(remains) { @free_part_of(remains) }
}

fn Trash.free_part_of(edit self, take remains: Remains) {
  var size = 0
  while size < part_size and not remains.histories.is_empty() {
    size += free_last_piece(edit remains.histories)
  }

  if remains.number >= @counted_from {
    @freed_size = Size.of(@freed_size + size) else panic("no run frees 2^56 bytes")
  }

  if not remains.histories.is_empty() { @waiting.push_back(remains) }
}

// Frees a block of the last cell, or else that cell, and returns about how many bytes it took.
fn free_last_piece(edit histories: Map<Cell, History>) -> Size {
  require not histories.is_empty()

  last = histories.size - 1
  if histories.value_at(last).pop_block() is some(block) { return size_of(block) }
  cell = copy histories.key_at(last)
  history = histories.swap_remove(cell)
  size_of((cell, history))
}

fn size_of<T: Owned>(value: T) -> Size {
  size = bytes.memory_size(value) else panic("a group holds only text and numbers")
  Size.of(size) else panic("no value is that large")
}
