// Loading a log can leave holes in memory that the server which wrote it didn't have, as when
// values that were overwritten together lie between others. Building the state again from a
// compaction of it leaves none. That goes through a file, since there's no room for two copies.
import bytes
import file_changes
import io
import server/config
import ./compaction { Compaction, writes_per_part }
import ./records
import ./state { State }

// Returns a state with the same contents, or this one if there's no room on the disk.
pub fn repack(take state: State, folder: Path) -> State {
  Log.line("memory is short, so the data is being packed more tightly")
  (file, part_sizes) = save(state, folder) catch e {
    Log.line("the data couldn't be packed: {e}")
    return state
  }

  _ = take state
  var packed = State.new(), at = 0
  for size in part_sizes {
    part = bytes.try_decode<List<List<u8>>>(file.read_exact(at, size) else [])
      else fail config.exit_error(1, "a temporary file in {folder} was damaged")
    for record in part {
      if not records.replay(edit packed, record) { panic("a compaction keeps the rules") }
    }

    at += size
  }

  packed
}

fn save(state: State, folder: Path) -> (io.File, List<Size>) {
  file = file_changes.create_unnamed(folder)
  var compaction = Compaction.begin(state), part_sizes = List<Size>()
  while compaction.next_part(state, writes_per_part) is some(part) {
    saved = bytes.encode(part.map(update => records.encode(update)))
    file.add(saved)
    part_sizes.push(saved.size)
  }

  (file, part_sizes)
}
