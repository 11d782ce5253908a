// Who keeps a place on a full server, and who gets one. The listener goes by the real clock and its
// own count of what fits here, which src/main.tests only simulates.
import net
import tasks
import ./helpers/client { Client, check, connect }
import ./helpers/program { free_port, kill, small_server_slots, start_small_server }

fn open_consoles(port: net.Port, count: Int) -> List<Client> {
  var consoles = List<Client>()
  for _ in 0..count {
    var console = connect(port)
    check(console.ask("info")[0].starts_with("ok "), "a console was turned away")
    consoles.push(console)
  }

  consoles
}

// The chair takes the last place, and another client connects partway through its first line.
fn split_a_first_line(port: net.Port, start: Str, rest: Str, reply: Str, light: Str) {
  server = start_small_server(port)
  var clients = open_consoles(port, small_server_slots - 4)
  for _ in 0..3 { clients.push(connect(port)) }

  var chair = connect(port)
  chair.connection.send(start)
  _ = tasks.sleep(50ms)
  clients.push(connect(port))
  _ = tasks.sleep(50ms)
  check(chair.ask(rest)[0] == reply, "a line wasn't read whole")
  check(clients[0].ask("status")[1] == light, "the chair's light is wrong")
  kill(server)
}

fn make_room_for_one(port: net.Port) {
  server = start_small_server(port)
  var consoles = open_consoles(port, small_server_slots - 1), silent = connect(port)
  _ = tasks.sleep(6s)

  var newcomer = connect(port)
  check(newcomer.ask("info")[0].starts_with("ok "), "the newcomer was turned away")
  check(silent.read_line() == "error server_full", "nobody made room")
  check(newcomer.ask("stpo 1") == ["error unknown_command"], "a mistake wasn't refused")

  var second = connect(port)
  check(second.ask("info") == ["error server_full"], "a newcomer too many")
  newcomer.order("chair on")
  for edit console in consoles {
    check(console.ask("info")[0].starts_with("ok "), "a console lost its place")
  }

  kill(server)
}

fn main() {
  port = free_port()
  split_a_first_line(port, "chair on", "", "ok", "chair on")
  split_a_first_line(port, "chair ", "on", "ok", "chair on")
  split_a_first_line(port, "issue ", "chair on", "error bad_arguments", "chair off")
  make_room_for_one(port)
}
