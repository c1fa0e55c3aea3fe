// The values of dropped groups, until they've been freed. A large group takes many seconds, so it
// goes a part at a time, and clients are served in between.
must only panic explicitly

import bytes
import tasks
import server/listener
import ./group { Group }
import ./history { History }
import ./terms { Cell }

// Freeing this many bytes takes about a millisecond.
const part_size = 256 << 10

const changed = tasks.Notify.new()

// Drops are numbered from 0 in each run of the server. A name wouldn't do, since a group can be
// created and dropped again while its earlier values are still being freed.
pub type DropId = Size

pub shared port Trash = DroppedGroups { add, is_empty, holds, free_part, start_meter, read_meter }

pub type DroppedGroups {
  waiting: Deque<Remains> = Deque(),
  next_id: DropId = 0,
  meter: Meter = Meter {},
}

type Remains { id: DropId, histories: Map<Cell, History> }

// Frees dropped groups as they come, until it's canceled.
pub fn keep_emptying() {
  while changed.wait_until(() => not Trash.is_empty()) and tasks.yield_now() { Trash.free_part() }
}

// Waits until a dropped group's memory is free, unless the server is shutting down.
pub fn wait_until_freed(id: DropId) {
  while not changed.wait_until(100ms, () => not Trash.holds(id)) {
    if listener.is_draining() or tasks.is_canceled() { return }
  }
}

pub fn DroppedGroups.new() -> DroppedGroups { DroppedGroups {} }

// Takes a group, and frees its first part at once.
fn DroppedGroups.add(edit self, take group: Group) -> DropId {
  id = @next_id
  @next_id += 1
  @free_part_of(Remains { id, histories: group.into_histories() })
  id
}

fn DroppedGroups.is_empty(self) -> Bool { @waiting.is_empty() }

fn DroppedGroups.holds(self, id: DropId) -> Bool { @waiting.any(it => it.id == id) }

// The groups take turns, so that a small one doesn't wait for a large one.
fn DroppedGroups.free_part(edit self) {
  if take @waiting.pop_front() is some(remains) { @free_part_of(remains) }
}

fn DroppedGroups.free_part_of(edit self, take remains: Remains) {
  var size = 0
  while size < part_size and not remains.histories.is_empty() {
    size += free_last_piece(edit remains.histories)
  }

  @meter.count(remains.id, size)
  if not remains.histories.is_empty() { @waiting.push_back(remains) }
  changed.wake_all()
}

// Frees a block of the last cell, or else that cell, and returns about how many bytes it took.
fn free_last_piece(edit histories: Map<Cell, History>) -> Size {
  require not histories.is_empty()

  last = histories.size - 1
  if histories.value_at(last).pop_block() is some(block) { return size_of(block) }
  cell = copy histories.key_at(last)
  history = histories.swap_remove(cell)
  size_of((cell, history))
}

fn size_of<T: Owned>(value: T) -> Size {
  size = bytes.memory_size(value) else panic("a group holds only text and numbers")
  Size.of(size) else panic("no value is that large")
}

// ## The meter, which tells a compaction how much has been dropped and freed since it began

type Meter { first_drop: DropId = 0, freed_bytes: Size = 0 }

fn Meter.count(edit self, id: DropId, size: Int) {
  if id < @first_drop { return }
  @freed_bytes = Size.of(i128(@freed_bytes) + size) else panic("no run frees 2^56 bytes")
}

fn DroppedGroups.start_meter(edit self) { @meter = Meter { first_drop: @next_id } }

// Returns about how many bytes have been freed, of the groups that were added since `start_meter`.
fn DroppedGroups.read_meter(self) -> Size { @meter.freed_bytes }
