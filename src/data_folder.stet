// Opens the log. The library begins an empty one wherever it finds none, and old reads would then
// get new answers, so this looks in the folder first.
import io
import server/config
import server/wal

const log_name = "changes"

// The log is in either of its two files, and begins with a line of this size.
const first_line_size = 15

// Begins an empty log, in a folder that has none.
pub fn create_log(folder: Path) -> wal.Writer {
  // It writes nothing to a folder in which it has seen a log.
  claim never uses files except [files.read, wal.open]
  claim before wal.open(opened, _, _) { opened == folder and has_log_files(folder) returned false }

  if has_log_files(folder) {
    fail config.exit_error(2, "{folder} already holds a log, so start without --new")
  }

  // If another server has logged anything since that look, this one doesn't start.
  wal.open(folder, log_name, _ => false)
}

// Opens the log that's there, and passes each of its records to `replay`.
pub fn open_log(folder: Path, replay: fn([u8]) -> Bool) -> wal.Writer {
  // It writes nothing, and creates nothing, unless it has found a log.
  claim never uses files except [files.read, wal.open_existing]
  claim before wal.open_existing(opened, _, _) { opened == folder and is_begun returned true }

  if not has_log_files(folder) {
    fail config.exit_error(
      2,
      "there's no log in {folder}. Check --data, or pass --new to begin one",
    )
  }

  if not log_files(folder).any(file => is_begun(file)) {
    fail config.exit_error(
      4,
      "the log in {folder} is blank. Restore it, or remove its files and pass --new to begin again",
    )
  }

  wal.open_existing(folder, log_name, replay)
}

fn log_files(folder: Path) -> List<Path> { ["{folder}/{log_name}.0", "{folder}/{log_name}.1"] }

fn has_log_files(folder: Path) -> Bool { log_files(folder).any(file => io.exists(file)) }

// Whether a file has a whole first line, with its newline at each end, or more than that. The
// library takes less for a log that was never begun, and wal.open_existing then begins one.
fn is_begun(file: Path) -> Bool {
  contents = io.read(file, first_line_size) catch e {
    if e.reason is :missing { return false }
    if e.reason is :too_large { return true }
    fail e
  }

  contents.count(byte => byte == '\n') == 2
}
