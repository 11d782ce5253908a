// A client's side of the protocol.
import net
import server/listener { Connection }

pub fn check(is_true: Bool, what: Literal) {
  if not is_true { panic(what) }
}

// Dropping one closes its socket.
pub data Client { socket: net.Conn, connection: Connection }

// `timeout` is how long each read or write may wait.
pub fn connect(port: net.Port, timeout: Duration = 30s) -> Client {
  socket = net.connect("127.0.0.1", port)
  connection = listener.wrap_outgoing(socket.id(), timeout)
  Client { socket, connection }
}

pub fn Client.read_line(edit self) -> Text { @connection.read_line(1000).utf8_lossy() }

// Returns all that arrives until the server closes the connection.
pub fn Client.read_to_end(edit self) -> Text {
  var received = List<u8>()
  loop {
    more = @connection.read_some(1000) catch :closed { return received.utf8_lossy() }
    received.extend(more)
  }
}

// Returns the lines of the reply.
pub fn Client.ask(edit self, request: Str) -> List<Text> {
  @connection.send("{request}\n")
  var lines: List<Text> = [@read_line()]
  for _ in 0..(field(lines[0], "lines") else 0) { lines.push(@read_line()) }

  lines
}

// Sends a command whose reply has to be just `ok`.
pub fn Client.order(edit self, command: Str) {
  reply = @ask(command)
  if reply != ["ok"] { panic("{command}: {reply}") }
}

pub fn Client.latest_event(edit self) -> Int {
  field(@ask("status")[0], "event") else panic("no event number")
}

pub fn field(line: Str, key: Str) -> Int? {
  line.words().filter_map(word => (try word.strip_prefix("{key}=")).to_int()).first()
}
