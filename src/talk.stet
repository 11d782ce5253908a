// Handles one connection: it reads each line, parses it, and sends the reply.
import net
import tasks
import server/listener
import ./protocol
import ./state

const max_line_size = 256

pub const options: listener.Options = listener.Options {
  idle_timeout: 1h,  // A desk may have nothing to say for a whole debate.
  read_timeout: 60s,
  shutdown_timeout: 4s,
  limits: tasks.Limits { cpu: :per_slice(10s), memory: 8 << 20 },

  // A client that stops reading leaves its session holding the longest reply and full buffers. If
  // the listener admitted more of those than fit, running out of memory could cut off the chair.
  memory_per_connection: 640 << 10,

  // A newcomer may be the chair, so it doesn't wait for busy clients to finish.
  queues_new_callers: false,
}

pub fn handle_connection(edit connection: listener.Connection) {
  loop {
    connection.mark_idle()  // A shutdown doesn't wait for a connection that is between requests.
    line = connection.read_line(max_line_size)
    if line.trim().is_empty() { continue }

    request = protocol.parse(line) catch error {
      connection.send("error {error.name}\n")
      match error {
        :unknown_command => return  // The client may be speaking some other protocol.
        :bad_arguments => continue
      }
    }

    connection.send(state.reply_to(request))
  }
}

// The listener calls this whenever a connection ends, unless handle_connection returned normally.
pub fn send_goodbye(socket: net.Conn, reason: listener.EndReason) {
  match reason {
    :full => _ = Net.write(socket, "error server_full\n")
    :too_long => _ = Net.write(socket, "error line_too_long\n")
    :draining | :idle | :stopped(_) | :closed | :aborted => {}
  }
}
