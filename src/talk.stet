// Handles one connection: it reads each line, parses it, and sends the reply.
import net
import tasks
import server/listener
import ./protocol
import ./state

const max_line_size = 256
const server_full = "error server_full\n"

// How long a client that's being turned away has to send the chair's switch. It's short, since the
// listener turns away only some at a time, and the chair may be behind silent ones.
const last_word_timeout = 250ms

pub const options: listener.Options = listener.Options {
  idle_timeout: 1h,  // A desk may have nothing to say for a whole debate.
  read_timeout: 60s,
  shutdown_timeout: 4s,
  limits: tasks.Limits { cpu: :per_slice(10s), memory: 8 << 20 },

  // A client that stops reading leaves its session holding the longest reply and full buffers. If
  // the listener admitted more of those than fit, running out of memory could cut off the chair.
  memory_per_connection: 640 << 10,
  files_per_connection: 0,  // A session opens nothing besides its socket.

  // A newcomer may be the chair, so it doesn't wait for busy clients to finish.
  queues_new_callers: false,
}

pub fn handle_connection(edit connection: listener.Connection) {
  // **Connections.** A session never ends with :full, which is send_goodbye's cue to wait for a
  // line of its own.
  claim never fails :full

  wait_for_first_byte(edit connection)

  // A read can still fail with :full if memory is short. send_goodbye mustn't get that, since it
  // would take the rest of a line for a whole one.
  answer_requests(edit connection) catch :full { connection.send(server_full) }
}

// The listener may close a connection to make room, but only until its client begins to speak.
fn wait_for_first_byte(edit connection: listener.Connection) {
  connection.mark_idle()
  _ = connection.peek(1)
  connection.evict_when_full = :never
}

fn answer_requests(edit connection: listener.Connection) {
  // **Connections.** It never hangs up on a client that has sent a well-formed request. Only a read
  // or a write that fails can end that connection.
  claim if succeeds { protocol.parse never returned _ }

  var has_sent_request = false
  loop {
    invariant has_sent_request or protocol.parse never returned _

    connection.mark_idle()  // A shutdown doesn't wait for a connection that is between requests.
    line = connection.read_line(max_line_size)
    if line.trim().is_empty() { continue }

    request = protocol.parse(line) catch error {
      connection.send("error {error.name}\n")
      match error {
        // Until its first well-formed request, the client may be speaking some other protocol.
        :unknown_command if not has_sent_request => return
        :unknown_command | :bad_arguments => continue
      }
    }

    has_sent_request = true
    connection.send(state.reply_to(request))
  }
}

// The listener calls this whenever a connection ends, unless handle_connection returned normally.
pub fn send_goodbye(socket: net.Conn, reason: listener.EndReason) {
  match reason {
    :full => {
      hear_the_chair(socket)
      _ = Net.write(socket, server_full)
    }
    :too_long => _ = Net.write(socket, "error line_too_long\n")
    :draining | :idle | :stopped(_) | :closed | :aborted => {}
  }
}

// A full server can't tell the chair's console from any other, but it can tell the chair's switch.
fn hear_the_chair(socket: net.Conn) {
  line = tasks.limit_waits(last_word_timeout, () => read_first_line(socket)) else return
  request = protocol.parse(line) catch _ { return }
  if request is :command(:chair(_)) { _ = Net.write(socket, state.reply_to(request)) }
}

// Returns none if no whole line arrives, or it's too long.
fn read_first_line(socket: net.Conn) -> List<u8>? {
  var received = List<u8>()
  while received.size <= max_line_size + 1 {
    if Net.read(socket, edit received, max_line_size) is not :ok(_) { return none }
    if received.find('\n') is some(end) {
      line = received[..end].strip_suffix("\r") else received[..end]
      return if line.size <= max_line_size { copy line } else { none }
    }
  }

  none
}
