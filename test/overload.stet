// The chair has to be heard whatever the other clients do. This runs the built server with a full
// hall and little memory, since work takes no time and memory has no limit in src/main.tests.
import exec
import net
import settings
import tasks
import unix
import server/listener { Connection }
import ./hall { ask, check, desks, field, fill_the_hall, order }

// A reply takes a few milliseconds, but one flooder's backlog takes the server seconds.
const patience = 2s

fn check_chair_is_heard(edit chair: Connection) {
  for position in ["off", "on"] {
    asked = Clock.monotonic()
    order(edit chair, "chair {position}")
    check(Clock.monotonic() - asked < patience, "the chair was kept waiting")
    check(ask(edit chair, "status")[1] == "chair {position}", "the chair's light is wrong")
  }
}

fn latest_event(edit console: Connection) -> Int {
  field(ask(edit console, "status")[0], "event") else panic("no event number")
}

// Sends requests without waiting for their replies, until it's canceled.
fn flood(port: net.Port, requests: Str) {
  socket = net.connect("127.0.0.1", port) catch _ { panic("a flooder couldn't connect") }
  tasks.cancel_when(
    () => {
      while Net.write(socket, requests) is :sent {}
    },
    () => {
      var replies = listener.wrap_outgoing(socket.id(), 60s)
      loop {
        _ = replies.read_some(1 << 20) catch _ { return }
      }
    },
  )
}

// Each of these withdrawals moves the whole queue up, which is the most events for one request.
fn requeue_everyone() -> Text {
  List.filled_by(desks, i => "withdraw {i + 1}\nspeak {i + 1}\n").join("")
}

fn speak_through_a_flood(edit chair: Connection, port: net.Port) {
  floods: List<Text> = [
    requeue_everyone().repeat(3),
    "status\n".repeat(9000),
    "next now\n".repeat(7000),
    "\n".repeat(64_000),
  ]
  tasks.cancel_when(
    () => {
      // Going by events shows that the flood was being served all the while.
      goal = latest_event(edit chair) + 200_000
      while latest_event(edit chair) < goal { check_chair_is_heard(edit chair) }

      socket = net.connect("127.0.0.1", port)
      var newcomer = listener.wrap_outgoing(socket.id(), 30s)
      check_chair_is_heard(edit newcomer)
    },
    () => {
      _ = tasks.map_index(12, i => flood(port, floods[i % floods.size]))
    },
  )
}

fn connect_behind_many_flooders(port: net.Port) {
  requests = requeue_everyone()
  tasks.cancel_when(
    () => {
      _ = tasks.sleep(500ms)
      socket = net.connect("127.0.0.1", port)
      var newcomer = listener.wrap_outgoing(socket.id(), 30s)
      check_chair_is_heard(edit newcomer)
    },
    () => { _ = tasks.map_index(80, _ => flood(port, requests)) },
  )
}

// Returns none if the server is full.
fn try_to_join(port: net.Port) -> net.Conn? {
  socket = net.connect("127.0.0.1", port)
  var client = listener.wrap_outgoing(socket.id(), 30s)
  reply = ask(edit client, "info")[0]
  if reply.starts_with("ok ") { return socket }

  check(reply == "error server_full", "the wrong refusal")
  _ = client.read_some(1) catch :closed { return none }
  panic("a refused connection stayed open")
}

// Each client asks for more than its socket can hold, so the server is left holding a long reply.
fn speak_past_clients_that_stop_reading(edit chair: Connection, port: net.Port) {
  var stalled = List<net.Conn>()
  while try_to_join(port) is some(socket) {
    check(Net.write(socket, "status\n".repeat(100)) is :sent, "a client was cut off")
    stalled.push(socket)
    check_chair_is_heard(edit chair)
    check(stalled.size < 900, "the server never filled up")
  }

  check(stalled.size >= 50, "the server filled up too soon")
  check_chair_is_heard(edit chair)

  stalled.clear()
  for _ in 0..100 {
    if try_to_join(port) is not none { return }
    _ = tasks.sleep(100ms)
  }

  panic("the server stayed full after its clients had left")
}

fn main() {
  program = Env.get("PROGRAM") else panic("PROGRAM isn't set")
  port = settings.port("PORT") else panic("PORT isn't set")
  flags = "--listen 127.0.0.1:{port} --desks {desks}"
  command = exec.any_program(program, flags.words().map(flag => "{flag}"))
  start = exec.Start {
    output: :pipe,
    error: :inherit,
    settings: [exec.EnvVar { name: "STET_MEMORY", value: "128M" }],
  }

  :started(server) = exec.start(command, start) else panic("the server didn't start")
  if Exec.stream(server, :output)?.next() is none { panic("the server didn't start") }

  socket = net.connect("127.0.0.1", port)
  var chair = listener.wrap_outgoing(socket.id(), 30s)
  fill_the_hall(edit chair)
  speak_through_a_flood(edit chair, port)
  speak_past_clients_that_stop_reading(edit chair, port)
  connect_behind_many_flooders(port)

  // On Windows, :term is a kill.
  stopped = exec.stop(server, :term, 10s)
  check(stopped is :exited(0) or Process.system() is :windows, "the server didn't stop cleanly")
}
