// A client that shuts its sending side gets a reply to each whole line, and its unfinished last
// line isn't carried out. The connections in src/main.tests can only close both sides.
import net
import ./helpers/client { check, connect }
import ./helpers/program { free_port, kill, start_server }

fn main() {
  port = free_port()
  server = start_server(port, "")
  var client = connect(port)
  _ = Net.write(client.socket, " \t\r\n{"chair on".pad_end(256)}\r\nchair off")
  Net.shutdown(client.socket)
  check(client.read_to_end() == "ok\n", "the wrong lines were answered")

  var console = connect(port)
  check(console.ask("status")[1] == "chair on", "the chair's light is wrong")
  kill(server)
}
