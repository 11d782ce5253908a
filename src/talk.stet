// A connection's life, in order. If the listener has a slot for it, it gets a session, which waits
// for its first byte and then answers its requests until it ends. If not, it's turned away, though
// it may send the chair's switch first.
import net
import tasks
import server/listener
import ./protocol
import ./state

const max_line_size = 256
const server_full = "error server_full\n"

// A full server waits this long for the first line of a client that it's turning away. It's short,
// since the listener turns away only some at a time, and the chair may be behind silent ones.
const chair_switch_timeout = 250ms

// A new session can't be closed to make room for this long. So a chair who gets a slot has as long
// to send the switch as one who doesn't.
const eviction_delay = chair_switch_timeout

pub const options: listener.Options = listener.Options {
  idle_timeout: 1h,  // A desk may have nothing to say for a whole debate.
  read_timeout: 60s,
  first_byte_timeout_when_full: 5s - eviction_delay,  // It starts when that delay is over.
  shutdown_timeout: 4s,
  limits: tasks.Limits { cpu: :per_slice(10s), memory: 8 << 20 },

  // A client that stops reading leaves its session holding the longest reply and full buffers. If
  // the listener admitted more of those than fit, running out of memory could cut off the chair.
  memory_per_connection: 640 << 10,
  files_per_connection: 0,  // A session opens nothing besides its socket.

  // A newcomer may be the chair, so it doesn't wait for busy clients to finish.
  queues_new_callers: false,
}

// ## A session

pub fn run_session(edit connection: listener.Connection) {
  // **Connections.** A session never ends with :full, since `finish_connection` would then wait for
  // a first line. It could mistake the rest of a line for one, and would hold up the newcomer.
  claim never fails :full

  {
    wait_for_first_byte(edit connection)
    answer_requests(edit connection)
  } catch :full {
    // The listener needs the slot for a newcomer, or is short of memory.
    connection.send(server_full) catch _ { fail listener.EndReason.aborted }
  }
}

// The listener may close a session to make room, but only from the end of `eviction_delay` until
// its client begins to speak.
fn wait_for_first_byte(edit connection: listener.Connection) {
  connection.mark_idle()
  wait_without_eviction(edit connection, eviction_delay)
  _ = connection.peek(1)  // This is the only read that may be ended to make room.
  connection.evict_when_full = :never
}

// Waits for input, or until the timeout. The listener may end a read to make room, but never a
// `wait_for_input_or`. That call also waits for a notice, so it's given one that never comes.
fn wait_without_eviction(edit connection: listener.Connection, timeout: Duration) {
  never_notified = tasks.Notify.new()
  _ = connection.wait_for_input_or(never_notified, timeout, () => false)
}

fn answer_requests(edit connection: listener.Connection) {
  // **Connections.** It never hangs up on a client that has sent a well-formed request. Only a read
  // or a write that fails can end that connection.
  claim if succeeds { protocol.parse never returned _ }
  claim if fails {
    listener.Connection.read_line failed _ or listener.Connection.send failed _
  }

  var has_sent_well_formed_request = false
  loop {
    invariant has_sent_well_formed_request or protocol.parse never returned _

    connection.mark_idle()  // A shutdown doesn't wait for a connection that is between requests.
    line = connection.read_line(max_line_size)
    if line.trim().is_empty() { continue }

    request = protocol.parse(line) catch error {
      connection.send("error {error.name}\n")
      match error {
        // Until its first well-formed request, the client may be speaking some other protocol.
        :unknown_command if not has_sent_well_formed_request => return
        :unknown_command | :bad_arguments => continue
      }
    }

    has_sent_well_formed_request = true
    connection.send(state.reply_to(request))
  }
}

// ## The end

// The listener calls this whenever a connection ends, unless `run_session` returned normally.
pub fn finish_connection(socket: net.Conn, reason: listener.EndReason) {
  match reason {
    :full => turn_away(socket)
    :too_long => _ = Net.write(socket, "error line_too_long\n")
    :draining | :idle | :stopped(_) | :closed | :aborted => {}
  }
}

// ## A client that gets no session

// Nothing has been read from this client yet.
fn turn_away(socket: net.Conn) {
  obey_chair_switch(socket)
  _ = Net.write(socket, server_full)
}

// A full server can't tell the chair's console from any other, but it can tell the chair's switch.
// If that's the first line, this carries it out and sends the reply.
fn obey_chair_switch(socket: net.Conn) {
  line = tasks.limit_waits(chair_switch_timeout, () => read_first_line(socket)) else return
  request = protocol.parse(line) catch _ { return }
  if request is :command(:chair(_)) { _ = Net.write(socket, state.reply_to(request)) }
}

// Returns none if no whole line arrives, or it's too long.
//
// Only a session has a Connection, so this has to repeat the rules of its `read_line` on the bare
// socket: a line ends with LF or CR LF, which doesn't count towards its size. Keep the two alike.
fn read_first_line(socket: net.Conn) -> List<u8>? {
  var received = List<u8>()
  while received.size <= max_line_size + 1 {  // The extra byte may be the CR.
    if Net.read(socket, edit received, max_line_size) is not :ok(_) { return none }
    if received.find('\n') is some(end) {
      line = received[..end].strip_suffix("\r") else received[..end]
      return if line.size <= max_line_size { copy line } else { none }
    }
  }

  none
}
