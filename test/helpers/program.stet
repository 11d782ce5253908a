// Starts and stops the built program.
import exec
import net
import settings
import unix
import ./client { check }
import ./hall { desks }

// How many connections the listener finds room for in a small server's memory.
pub const small_server_slots = 102

pub fn free_port() -> net.Port { settings.port("PORT") else panic("PORT isn't set") }

pub fn server_command(port: net.Port, options: Str) -> exec.Command {
  program = Env.get("PROGRAM") else panic("PROGRAM isn't set")
  flags = "--listen 127.0.0.1:{port} {options}"
  exec.any_program(program, flags.words().map(flag => "{flag}"))
}

// Returns once it's listening. With no `memory`, it may use the machine's.
pub fn start_server(
  port: net.Port,
  options: Str,
  memory: Setting? = none,
  take limits: List<exec.ResourceLimit> = [],
) -> exec.Child {
  var start = exec.Start { output: :pipe, error: :inherit, limits }
  if memory is some(value) {
    start.settings.push(exec.EnvVar { name: "STET_MEMORY", value })
  }

  :started(server) =
    exec.start(server_command(port, options), start) else panic("the server didn't start")
  if Exec.stream(server, :output)?.next() is none { panic("the server didn't start") }
  server
}

// It has the largest hall, and the least memory that README.md allows.
pub fn start_small_server(port: net.Port) -> exec.Child {
  start_server(port, "--desks {desks}", memory: "128M")
}

pub fn kill(server: exec.Child) { _ = exec.stop(server, :kill, 10s) }

pub fn check_stops_cleanly(server: exec.Child) {
  // On Windows, :term is a kill.
  stopped = exec.stop(server, :term, 10s)
  check(stopped is :exited(0) or Process.system() is :windows, "the server didn't stop cleanly")
}
