// Runs a compaction when the log asks for one. The log's word for the result is a checkpoint.
must only panic explicitly

import server/config
import server/wal
import ./engine { Engine }
import ./memory
import ./records
import ./state { Update }
import ./trash { Trash }

// Writes a checkpoint for the log, a part at a time so that clients are served meanwhile. Returns
// false if it was interrupted or given up, and the old log then stays in use.
pub fn write_checkpoint(checkpoint: wal.Checkpoint) -> Bool {
  // The log replays what's written from this moment on, so no other task may run before it begins.
  claim before Engine.begin_compaction { not wal.Checkpoint.yield_now called }
  claim Engine.begin_compaction.calls.size == 1

  // It has no other way to wait, and it tells the log nothing but the parts.
  claim never uses tasks except [wal.Checkpoint.yield_now, config.has_memory_for_growth]
  claim never uses wal.Wal except [put_part, wal.Checkpoint.yield_now]

  // Each part is put once, before the next is asked for, and it reports success after the last.
  claim before Engine.next_part(_) {
    after Engine.next_part(_) returned some(part) { put_part(part: part) returned _ }
  }

  claim before put_part(_, part) {
    last Engine.next_part returned some(latest) and latest == part
  }

  claim before put_part(_, _) { put_part.calls.size == Engine.next_part.calls.size - 1 }
  claim if result { last Engine.next_part returned none }

  var compaction = Engine.begin_compaction()
  Trash.start_meter()
  loop {
    part = Engine.next_part(edit compaction) else return true
    put_part(checkpoint, part)

    // A part may list values that have taken the memory of a group that was dropped meanwhile. A
    // restart would load them before it replays that drop, so there has to be room for both.
    if not memory.has_room_to_reload(Trash.read_meter()) { return false }
    if not checkpoint.yield_now() { return false }
  }
}

fn put_part(checkpoint: wal.Checkpoint, part: [Update]) {
  claim wal.Checkpoint.put.calls.size == part.size
  claim before wal.Checkpoint.put(_, record) {
    part.get(wal.Checkpoint.put.calls.size) is some(update) and records.holds(record, update)
  }

  for update in part { checkpoint.put(records.encode(update)) }
}
