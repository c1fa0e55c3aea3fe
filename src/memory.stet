// How the memory limit is shared between the values that are stored and the clients that read them.
import bytes
import runtime
import server/config
import ./access { Access }
import ./lobby { Lobby }
import ./protocol { max_line_size }
import ./state { State }

// Writes stop this far short of the memory limit, so that the largest reads still fit.
const room_for_reads = 15 * max_line_size

// What the listener and a few small requests need, beyond what the runtime keeps for itself.
const room_to_answer = 1 << 20

// What strangers take comes out of the room for reads, and so never stops a write.
pub fn has_room_for_write() -> Bool { config.has_memory_for_growth(room_for_reads - Lobby.size()) }

// Whether a state that has just been loaded takes clearly more memory than writes are allowed,
// though what it holds could have been accepted under this limit, of which that's at most 70%.
pub fn is_worth_repacking(state: State) -> Bool {
  limit = runtime.read(:memory_limit) else return false
  held = runtime.read(:memory_long_lived) else return false
  held > limit / 100 * 73 - room_for_reads
    and bytes.memory_size(state) is some(least)
    and least < limit / 100 * 70
}

// The runtime doesn't limit the loading of the log, but it would then stop every request.
pub fn check_room_to_answer(access: Access) {
  claim if succeeds { runtime.reserve returned some(_) }

  for_strangers = if access is :open { 0 } else { lobby.max_size }
  if runtime.reserve(room_to_answer + for_strangers) is none {
    fail config.exit_error(2, "the data leaves too little memory to answer, so raise STET_MEMORY")
  }
}
