// What the scripts about overload share: a small server, ways to load it, and the chair's check.
import exec
import net
import tasks
import server/listener { Connection }
import ./hall { ask, check, desks, order }

// A reply takes a few milliseconds, but one flooder's backlog takes the server seconds.
pub const patience = 2s

pub fn check_chair_is_heard(edit chair: Connection) {
  for position in ["off", "on"] {
    asked = Clock.monotonic()
    order(edit chair, "chair {position}")
    check(Clock.monotonic() - asked < patience, "the chair was kept waiting")
    check(ask(edit chair, "status")[1] == "chair {position}", "the chair's light is wrong")
  }
}

// With this little memory, the server has room for about 100 connections.
pub fn start_with_little_memory(port: net.Port) -> exec.Child { start_server(port, "128M", []) }

pub fn start_server(
  port: net.Port,
  memory: Setting,
  take limits: List<exec.ResourceLimit>,
) -> exec.Child {
  program = Env.get("PROGRAM") else panic("PROGRAM isn't set")
  flags = "--listen 127.0.0.1:{port} --desks {desks}"
  command = exec.any_program(program, flags.words().map(flag => "{flag}"))
  start = exec.Start {
    output: :pipe,
    error: :inherit,
    settings: [exec.EnvVar { name: "STET_MEMORY", value: memory }],
    limits,
  }

  :started(server) = exec.start(command, start) else panic("the server didn't start")
  if Exec.stream(server, :output)?.next() is none { panic("the server didn't start") }
  server
}

// Sends requests without waiting for their replies, until it's canceled.
pub fn flood(port: net.Port, requests: Str) {
  socket = net.connect("127.0.0.1", port) catch _ { panic("a flooder couldn't connect") }
  tasks.cancel_when(
    () => {
      while Net.write(socket, requests) is :sent {}
    },
    () => {
      var replies = listener.wrap_outgoing(socket.id(), 60s)
      loop {
        _ = replies.read_some(1 << 20) catch _ { return }
      }
    },
  )
}

// Each of these withdrawals moves the whole queue up, which is the most events for one request.
pub fn requeue_everyone() -> Text {
  List.filled_by(desks, i => "withdraw {i + 1}\nspeak {i + 1}\n").join("")
}
