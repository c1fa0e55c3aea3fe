// The memory budget, and every decision that depends on it. As the memory that outlasts a request
// grows toward STET_MEMORY, it passes these points:
// - 70%, less `room_for_reads`: writes get `ERR full`.
// - 73%, less `room_for_reads`: a start packs its data again.
// - About 84%, which is the runtime's own line: a start gives up.
import bytes
import runtime
import server/config
import ./access { Access }
import ./lobby { Lobby }
import ./protocol { max_line_size }
import ./state { State }

// This is where config.has_memory_for_growth draws its line, so changing it doesn't move that.
const full_percent = 70

// A server that was full restarts at about the point where its writes stopped, and packing would
// gain it nothing. So that's only done this much further on.
const repack_margin_percent = 3

// The most that one connection may take, which is enough for the largest read.
pub const max_per_connection = 16 * max_line_size

// A history's blocks come in many sizes, which leaves about 700 KB in pages that are partly used.
const part_used_pages = 1 << 20

// Writes stop this far short of full, so that a connection still has room. The partly used pages
// come out of this, so that they don't make fewer values fit.
const room_for_reads = max_per_connection - part_used_pages

// What the listener and a few small requests need, beyond what the runtime keeps for itself.
const room_to_answer = 1 << 20

// What's kept for strangers also comes out of the room for reads, and so never stops a write.
pub fn has_room_for_write() -> Bool {
  config.has_memory_for_growth(room_for_reads - Lobby.kept_bytes())
}

// Whether a restart would have room for values that have been freed, beside those that are held.
pub fn has_room_to_reload(freed_bytes: Size) -> Bool {
  freed_bytes == 0 or config.has_memory_for_growth(freed_bytes)
}

// Whether a state that has just been loaded takes clearly more memory than writes are allowed,
// though this limit could have accepted its contents. Those may reach into the room for reads,
// since pipelines and groups are still added once writes have stopped.
pub fn is_worth_repacking(state: State) -> Bool {
  limit = runtime.read(:memory_limit) else return false
  held = runtime.read(:memory_long_lived) else return false
  held > limit / 100 * (full_percent + repack_margin_percent) - room_for_reads
    and bytes.memory_size(state) is some(contents)
    and contents < limit / 100 * full_percent
}

// The runtime doesn't limit the loading of the log, but it would then stop every request.
pub fn check_room_to_answer(access: Access) {
  claim if succeeds { runtime.reserve returned some(_) }

  for_strangers = if access is :open { 0 } else { lobby.max_kept_bytes }
  if runtime.reserve(room_to_answer + for_strangers) is none {
    fail config.exit_error(2, "the data leaves too little memory to answer, so raise STET_MEMORY")
  }
}
