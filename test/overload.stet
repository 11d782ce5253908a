// The chair has to be heard whatever the other clients do. This runs the built server with a full
// hall and little memory, since work takes no time and memory has no limit in src/main.tests.
import exec
import net
import settings
import tasks
import unix
import server/listener { Connection }
import ./helpers/hall { ask, check, field, fill_the_hall, order }
import ./helpers/load {
  check_chair_is_heard, flood, requeue_everyone, start_server, start_with_little_memory,
}

fn latest_event(edit console: Connection) -> Int {
  field(ask(edit console, "status")[0], "event") else panic("no event number")
}

fn speak_through_a_flood(edit chair: Connection, port: net.Port) {
  floods: List<Text> = [
    requeue_everyone().repeat(3),
    "status\n".repeat(9000),
    "next now\n".repeat(7000),
    "\n".repeat(64_000),
  ]
  tasks.cancel_when(
    () => {
      // Going by events shows that the flood was being served all the while.
      goal = latest_event(edit chair) + 200_000
      while latest_event(edit chair) < goal { check_chair_is_heard(edit chair) }

      socket = net.connect("127.0.0.1", port)
      var newcomer = listener.wrap_outgoing(socket.id(), 30s)
      check_chair_is_heard(edit newcomer)
    },
    () => {
      _ = tasks.map_index(12, i => flood(port, floods[i % floods.size]))
    },
  )
}

// Returns none if the server is full.
fn try_to_join(port: net.Port) -> net.Conn? {
  socket = net.connect("127.0.0.1", port)
  var client = listener.wrap_outgoing(socket.id(), 30s)
  reply = ask(edit client, "info")[0]
  if reply.starts_with("ok ") { return socket }

  check(reply == "error server_full", "the wrong refusal")
  _ = client.read_some(1) catch :closed { return none }
  panic("a refused connection stayed open")
}

// Each client asks for more than its socket can hold, so the server is left holding a long reply.
fn speak_past_clients_that_stop_reading(edit chair: Connection, port: net.Port) {
  var stalled = List<net.Conn>()
  while try_to_join(port) is some(socket) {
    check(Net.write(socket, "status\n".repeat(100)) is :sent, "a client was cut off")
    stalled.push(socket)
    check_chair_is_heard(edit chair)
    check(stalled.size < 900, "the server never filled up")
  }

  check(stalled.size >= 50, "the server filled up too soon")
  check_chair_is_heard(edit chair)

  late_socket = net.connect("127.0.0.1", port)
  var latecomer = listener.wrap_outgoing(late_socket.id(), 30s)
  order(edit latecomer, "chair off")
  check(ask(edit chair, "status")[1] == "chair off", "the chair's light is wrong")

  stalled.clear()
  for _ in 0..100 {
    if try_to_join(port) is not none { return }
    _ = tasks.sleep(100ms)
  }

  panic("the server stayed full after its clients had left")
}

// A connection needs one file, so at least half of the server's files should go to connections.
fn fill_a_server_with_few_files(port: net.Port) {
  files = 256
  server =
    start_server(port, "1G", [exec.ResourceLimit { resource: :files, soft: files, hard: files }])
  var joined = List<net.Conn>()
  while try_to_join(port) is some(socket) { joined.push(socket) }

  check(joined.size >= files / 2, "desks were turned away while there were files to spare")

  socket = net.connect("127.0.0.1", port)
  var chair = listener.wrap_outgoing(socket.id(), 30s)
  order(edit chair, "chair on")
  _ = exec.stop(server, :kill, 10s)
}

fn main() {
  port = settings.port("PORT") else panic("PORT isn't set")
  server = start_with_little_memory(port)
  socket = net.connect("127.0.0.1", port)
  var chair = listener.wrap_outgoing(socket.id(), 30s)
  fill_the_hall(edit chair)
  speak_through_a_flood(edit chair, port)
  speak_past_clients_that_stop_reading(edit chair, port)

  // On Windows, :term is a kill.
  stopped = exec.stop(server, :term, 10s)
  check(stopped is :exited(0) or Process.system() is :windows, "the server didn't stop cleanly")

  if Process.system() is not :windows { fill_a_server_with_few_files(port) }
}
