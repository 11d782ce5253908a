// What the scripts about overload share: a small server, ways to load it, and the chair's check.
import exec
import net
import tasks
import ./client { Client, check, connect }
import ./hall { desks }

// A reply takes a few milliseconds, but one flooder's backlog takes the server seconds.
pub const patience = 2s

pub fn check_chair_is_heard(edit chair: Client) {
  for position in ["off", "on"] {
    asked = Clock.monotonic()
    chair.order("chair {position}")
    check(Clock.monotonic() - asked < patience, "the chair was kept waiting")
    check(chair.ask("status")[1] == "chair {position}", "the chair's light is wrong")
  }
}

// With this little memory, the server has room for about 100 connections.
pub fn start_with_little_memory(port: net.Port) -> exec.Child { start_server(port, "128M", []) }

pub fn start_server(
  port: net.Port,
  memory: Setting,
  take limits: List<exec.ResourceLimit>,
) -> exec.Child {
  program = Env.get("PROGRAM") else panic("PROGRAM isn't set")
  flags = "--listen 127.0.0.1:{port} --desks {desks}"
  command = exec.any_program(program, flags.words().map(flag => "{flag}"))
  start = exec.Start {
    output: :pipe,
    error: :inherit,
    settings: [exec.EnvVar { name: "STET_MEMORY", value: memory }],
    limits,
  }

  :started(server) = exec.start(command, start) else panic("the server didn't start")
  if Exec.stream(server, :output)?.next() is none { panic("the server didn't start") }
  server
}

// Sends requests without waiting for their replies, until it's canceled.
pub fn flood(port: net.Port, requests: Str) {
  var client = connect(port, timeout: 60s) catch _ { panic("a flooder couldn't connect") }
  tasks.cancel_when(
    () => {
      loop {
        _ = client.connection.read_some(1 << 20) catch _ { return }
      }
    },
    () => {
      while Net.write(client.socket, requests) is :sent {}
    },
  )
}

// Each of these withdrawals moves the whole queue up, which is the most events for one request.
pub fn requeue_everyone() -> Text {
  List.filled_by(desks, i => "withdraw {i + 1}\nspeak {i + 1}\n").join("")
}
