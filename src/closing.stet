// The last things that are done on a connection.
import net
import tasks
import server/listener
import ./protocol { failure_text }

// Tells a client why its connection failed, if there's anything to tell. `access` calls this for a
// client that was signing in, and the listener for any other.
pub fn send_goodbye(socket: net.Conn, reason: listener.EndReason) {
  claim before Net.write(_, bytes) { reason is :full and bytes == "ERR busy\n" }

  match reason {
    :full => _ = Net.write(socket, failure_text(:busy).bytes)
    :draining | :idle | :too_long | :stopped(_) | :closed | :aborted => {}
  }
}

// Gives a client time to read its last reply, which it may lose if we close with input unread.
pub fn wait_for_close(socket: net.Conn) {
  Net.shutdown(socket)
  tasks.limit_waits(2s, () => {
    var ignored = List<u8>()
    while Net.read(socket, edit ignored, 2_048) is :ok(_) and tasks.yield_now() { ignored.clear() }
  })
}
