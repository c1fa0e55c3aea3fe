// Opens the log. The library begins an empty one wherever it finds none, and old reads would then
// get new answers, so this looks in the folder first.
import io
import server/config
import server/wal

const log_name = "changes"

// A new log has this line in its first file, and may have nothing else. Any other is longer than
// `max_blank_size`, in one file or the other.
const first_line = "\n2184213496 1 \n"
const max_blank_size = 16

// Begins an empty log, in a folder that has none.
pub fn create_log(folder: Path) -> wal.Writer {
  // It writes nothing to a folder in which it has seen a log.
  claim never uses files except [files.read, wal.open]
  claim before wal.open(opened, _, _) { opened == folder and has_log_files(folder) returned false }

  if has_log_files(folder) {
    fail config.exit_error(2, "{folder} already holds a log, so start without --new")
  }

  // If another server has logged anything since that look, this one doesn't start.
  wal.open(folder, log_name, _ => false)
}

// Opens the log that's there, and passes each of its records to `replay`.
pub fn open_log(folder: Path, replay: fn([u8]) -> Bool) -> wal.Writer {
  // It writes nothing, and creates nothing, unless it has found a log.
  claim never uses files except [files.read, wal.open_existing]
  claim before wal.open_existing(opened, _, _) {
    opened == folder and is_begun(folder) returned true
  }

  if not has_log_files(folder) {
    fail config.exit_error(
      2,
      "there's no log in {folder}. Check --data, or pass --new to begin one",
    )
  }

  if not is_begun(folder) {
    fail config.exit_error(
      4,
      "the log in {folder} is blank. Restore it, or remove its files and pass --new to begin again",
    )
  }

  wal.open_existing(folder, log_name, replay)
}

fn log_files(folder: Path) -> List<Path> { ["{folder}/{log_name}.0", "{folder}/{log_name}.1"] }

fn has_log_files(folder: Path) -> Bool { log_files(folder).any(file => io.exists(file)) }

// Whether the files hold more than a first start that was cut short could leave. If they don't,
// even wal.open_existing may begin a new log over them.
fn is_begun(folder: Path) -> Bool {
  files = log_files(folder)
  files.any(file => io.stat(file) is some(stat) and stat.size > max_blank_size)
    or (io.exists(files[0]) and io.read(files[0]).starts_with(first_line))
}
