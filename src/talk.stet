// Handles one connection: it reads each line, parses it, and sends the reply.
import net
import tasks
import server/listener
import ./protocol
import ./state

const max_line_size = 256
const server_full = "error server_full\n"

// How long a new client has to send the chair's switch to a full server. It's short, since the
// listener turns away only some at a time, and the chair may be behind silent ones.
const first_line_timeout = 250ms

pub const options: listener.Options = listener.Options {
  idle_timeout: 1h,  // A desk may have nothing to say for a whole debate.
  read_timeout: 60s,
  first_byte_timeout_when_full: 5s - first_line_timeout,  // It starts at a session's first read.
  shutdown_timeout: 4s,
  limits: tasks.Limits { cpu: :per_slice(10s), memory: 8 << 20 },

  // A client that stops reading leaves its session holding the longest reply and full buffers. If
  // the listener admitted more of those than fit, running out of memory could cut off the chair.
  memory_per_connection: 640 << 10,
  files_per_connection: 0,  // A session opens nothing besides its socket.

  // A newcomer may be the chair, so it doesn't wait for busy clients to finish.
  queues_new_callers: false,
}

pub fn handle_connection(edit connection: listener.Connection) {
  // **Connections.** A session never ends with :full, since send_goodbye would then wait for a
  // first line. It could take the rest of a line for one, and a newcomer may need the slot at once.
  claim never fails :full

  {
    wait_for_first_byte(edit connection)
    answer_requests(edit connection)
  } catch :full {
    // The listener needs the slot for a newcomer, or is short of memory.
    connection.send(server_full) catch _ { fail listener.EndReason.aborted }
  }
}

// The listener may close a connection to make room, but only after its client has had the time to
// send the chair's switch, and only until it begins to speak.
fn wait_for_first_byte(edit connection: listener.Connection) {
  connection.mark_idle()

  // Unlike a read, this wait is never ended to make room.
  _ = connection.wait_for_input_or(tasks.Notify.new(), first_line_timeout, () => false)
  _ = connection.peek(1)
  connection.evict_when_full = :never
}

fn answer_requests(edit connection: listener.Connection) {
  // **Connections.** It never hangs up on a client that has sent a well-formed request. Only a read
  // or a write that fails can end that connection.
  claim if succeeds { protocol.parse never returned _ }
  claim if fails {
    listener.Connection.read_line failed _ or listener.Connection.send failed _
  }

  var has_sent_request = false
  loop {
    invariant has_sent_request or protocol.parse never returned _

    connection.mark_idle()  // A shutdown doesn't wait for a connection that is between requests.
    line = connection.read_line(max_line_size)
    if line.trim().is_empty() { continue }

    request = protocol.parse(line) catch error {
      connection.send("error {error.name}\n")
      match error {
        // Until its first well-formed request, the client may be speaking some other protocol.
        :unknown_command if not has_sent_request => return
        :unknown_command | :bad_arguments => continue
      }
    }

    has_sent_request = true
    connection.send(state.reply_to(request))
  }
}

// The listener calls this whenever a connection ends, unless handle_connection returned normally.
pub fn send_goodbye(socket: net.Conn, reason: listener.EndReason) {
  match reason {
    :full => {  // This client never had a session, so nothing has been read from it.
      hear_the_chair(socket)
      _ = Net.write(socket, server_full)
    }
    :too_long => _ = Net.write(socket, "error line_too_long\n")
    :draining | :idle | :stopped(_) | :closed | :aborted => {}
  }
}

// A full server can't tell the chair's console from any other, but it can tell the chair's switch.
fn hear_the_chair(socket: net.Conn) {
  line = tasks.limit_waits(first_line_timeout, () => read_first_line(socket)) else return
  request = protocol.parse(line) catch _ { return }
  if request is :command(:chair(_)) { _ = Net.write(socket, state.reply_to(request)) }
}

// Returns none if no whole line arrives, or it's too long.
fn read_first_line(socket: net.Conn) -> List<u8>? {
  var received = List<u8>()
  while received.size <= max_line_size + 1 {
    if Net.read(socket, edit received, max_line_size) is not :ok(_) { return none }
    if received.find('\n') is some(end) {
      line = received[..end].strip_suffix("\r") else received[..end]
      return if line.size <= max_line_size { copy line } else { none }
    }
  }

  none
}
