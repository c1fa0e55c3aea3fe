// snapshots --listen HOST:PORT --data FOLDER [--new] [--clock UNIT]
//
// Keeps timestamped feature values, and answers as-of reads up to the watermark. If TOKENS
// is set, each client has to sign in with one of them.
import cli
import net
import system
import tasks
import server/listener
import server/wal
import ./access { Access }
import ./checkpoint { write_checkpoint }
import ./clock { Unit }
import ./closing
import ./data_folder
import ./engine { Core, Engine }
import ./lobby { Lobby, Strangers }
import ./memory
import ./records
import ./repack { repack }
import ./state { State }
import ./talk
import ./trash { DroppedGroups, Trash }

// The log is opened only by way of data_folder's checks, and it's created only if --new was given.
claim never uses wal.open except [data_folder.create_log]
claim never uses wal.open_existing except [data_folder.create_log, data_folder.open_log]

claim before data_folder.create_log(_) {
  any cli.read<Options>(_, _, _, _, _) returned options { options.new }
}

// Reports are judged in the unit that --clock gave.
claim before Core.new(_, unit) {
  any cli.read<Options>(_, _, _, _, _) returned options { options.clock == unit }
}

// It doesn't listen until it has loaded the log, and found that it has room left.
claim before serve(_, _) { memory.check_room_to_answer returned _ }
claim never uses listener.serve except [serve]

// Nothing reaches the log except a change that's being made.
claim never uses wal.write except [engine.Core.make]

// There's no way to the state that avoids the claims of handle_connection.
claim never uses Engine except [talk.handle_connection, write_checkpoint]

data Options {
  listen: net.Address,  // where clients connect
  data: cli.File,       // the folder that holds the log
  new: Bool,            // begin an empty log, on the first start only
  clock: Unit?,         // times count this unit since 1970, so refuse progress from the future
}

Options is cli.Cli { clock as "--clock UNIT" }

// The exit code is 2 for a bad setting, too little memory, or a folder that doesn't suit --new or
// its absence. It's 3 if the data is in use, 4 if it's damaged, and 1 for any other failure.
pub fn main() {
  system.private_file_modes()  // so that this machine's other users can't read what it saves
  options = cli.read<Options>("snapshots")
  who_may_connect = access.from_settings(options.listen)
  var state = State.new()
  var log = if options.new {
    data_folder.create_log(options.data.path())
  } else {
    data_folder.open_log(options.data.path(), record => records.replay(edit state, record))
  }

  if memory.is_worth_repacking(state) { state = repack(state, options.data.path()) }
  memory.check_room_to_answer(who_may_connect)
  with wal.Wal = edit log, Lobby = Strangers.new(), Trash = DroppedGroups.new() {
    with Engine = Core.new(state, options.clock) {
      tasks.cancel_when(
        () => serve(options.listen, who_may_connect),
        () => wal.run_writer(write_checkpoint, records.is_record),
      )

      // The log is closed. Returning would free each value first, which takes seconds for each GB.
      tasks.quit(0)
    }
  }
}

fn serve(address: net.Address, who_may_connect: Access) {
  // Finish a compaction that's due first, or repeated crashes would make the log keep growing.
  while wal.is_checkpoint_due() and tasks.sleep(10ms) is :woke {}

  has_listened = listener.serve(
    address.host,
    address.port,
    talk.options(who_may_connect),
    port => Console.line("listening on {address.line_with_port(port)}"),
    connection => talk.handle_connection(edit connection, who_may_connect),
    closing.send_goodbye,
    background: trash.keep_emptying,
  )
  if not has_listened { tasks.quit(1) }
}
