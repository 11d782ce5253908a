// The chair has to be heard whatever the other clients do. This runs the built server with a full
// hall and little memory, since work takes no time and memory has no limit in src/main.tests.
import exec
import net
import tasks
import unix
import ./helpers/chair { check_chair_is_heard }
import ./helpers/client { Client, check, connect }
import ./helpers/floods { Flood, flood }
import ./helpers/hall { desks, fill_the_hall }
import ./helpers/program { check_stops_cleanly, free_port, kill, start_server, start_small_server }

fn speak_through_a_flood(edit chair: Client, port: net.Port) {
  tasks.cancel_when(
    () => {
      // Going by events shows that the flood was being served all the while.
      goal = chair.latest_event() + 200_000
      while chair.latest_event() < goal { check_chair_is_heard(edit chair) }

      var newcomer = connect(port)
      check_chair_is_heard(edit newcomer)
    },
    () => {
      _ = tasks.map_index(12, i => flood(port, Flood.all[i % Flood.all.size]))
    },
  )
}

// Returns none if the server is full.
fn try_to_join(port: net.Port) -> Client? {
  var client = connect(port)
  reply = client.ask("info")[0]
  if reply.starts_with("ok ") { return client }

  check(reply == "error server_full", "the wrong refusal")
  check(client.read_to_end() == "", "a refused connection was sent more")
  none
}

// Each client asks for more than its socket can hold, so the server is left holding a long reply.
fn speak_past_clients_that_stop_reading(edit chair: Client, port: net.Port) {
  var stalled = List<Client>()
  while try_to_join(port) is some(client) {
    check(Net.write(client.socket, "status\n".repeat(100)) is :sent, "a client was cut off")
    stalled.push(client)
    check_chair_is_heard(edit chair)
    check(stalled.size < 900, "the server never filled up")
  }

  check(stalled.size >= 50, "the server filled up too soon")
  check_chair_is_heard(edit chair)

  var latecomer = connect(port)
  latecomer.order("chair off")
  check(chair.ask("status")[1] == "chair off", "the chair's light is wrong")

  stalled.clear()
  for _ in 0..100 {
    if try_to_join(port) is not none { return }
    _ = tasks.sleep(100ms)
  }

  panic("the server stayed full after its clients had left")
}

// A connection needs one file, so at least half of the server's files should go to connections.
fn fill_a_server_with_few_files(port: net.Port) {
  files = 256
  limit = exec.ResourceLimit { resource: :files, soft: files, hard: files }
  server = start_server(port, "--desks {desks}", memory: "1G", limits: [limit])
  var joined = List<Client>()
  while try_to_join(port) is some(client) { joined.push(client) }

  check(joined.size >= files / 2, "desks were turned away while there were files to spare")

  var chair = connect(port)
  chair.order("chair on")
  kill(server)
}

fn main() {
  port = free_port()
  server = start_small_server(port)
  var chair = connect(port)
  fill_the_hall(edit chair)
  speak_through_a_flood(edit chair, port)
  speak_past_clients_that_stop_reading(edit chair, port)
  check_stops_cleanly(server)

  if Process.system() is not :windows { fill_a_server_with_few_files(port) }
}
