// Handles one connection: it reads each line, runs it as one change, and sends the reply.
import net
import runtime
import server/listener
import ./live
import ./protocol

const max_line_size = 256

pub const options: listener.Options = listener.Options {
  idle_timeout: 10m,
  request_read_timeout: 30s,
  shutdown_timeout: 4s,
}

pub fn handle_connection(edit connection: listener.Connection) {
  loop {
    connection.mark_idle()  // A shutdown doesn't wait for a connection that is between requests.
    line = connection.read_line(max_line_size)
    if is_memory_short() { fail listener.EndReason.full }

    reply = live.answer(protocol.parse(line)) catch refusal {
      // The client may be speaking another protocol, so its later lines mustn't run as commands.
      if refusal is :unknown_command { return connection.send("err {refusal.name}\n") }
      "err {refusal.name}"
    }

    connection.send("{reply}\n")
  }
}

// Past three quarters of the limit, a request may be stopped with no reply. Riders and reports
// leave room below that, so it takes a crowd to get there, and closing connections brings it down.
fn is_memory_short() -> Bool {
  runtime.read(:memory_limit) is some(limit)
    and runtime.read(:memory) is some(used)
    and used > limit / 4 * 3
}

pub fn send_goodbye(socket: net.Conn, reason: listener.EndReason) {
  match reason {
    :full => _ = Net.write(socket, "err server_full\n")
    :too_long => _ = Net.write(socket, "err line_too_long\n")
    :draining | :idle | :stopped(_) | :closed | :aborted => {}
  }
}
