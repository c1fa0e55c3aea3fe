// How the memory limit is shared between the values that are stored and the clients that read them.
import runtime
import server/config
import ./protocol { max_line_size }

// Writes stop this far short of the memory limit, so that the largest reads still fit.
pub const room_for_reads = 15 * max_line_size

// What the listener and a few small requests need, beyond what the runtime keeps for itself.
const room_to_answer = 1 << 20

// The runtime doesn't limit the loading of the log, but it would then stop every request.
pub fn check_room_to_answer() {
  claim if succeeds { runtime.reserve returned some(_) }

  if runtime.reserve(room_to_answer) is none {
    fail config.exit_error(2, "the data leaves too little memory to answer, so raise STET_MEMORY")
  }
}
