// How the built program ends when it can't start.
import exec
import net
import ./helpers/client { check, connect }
import ./helpers/program { free_port, kill, server_command, start_server }

fn refuse_bad_options(port: net.Port) {
  for (option, value) in [
    ("--desks", "0"),
    ("--desks", "1001"),
    ("--microphones", "1"),
    ("--microphones", "65"),
    ("--allowance", "999ms"),
    ("--interjection", "25h"),
    ("--max-interjections", "101"),
    ("--max-interjections", "-1"),
    ("--max-interjections", "1.5"),
    ("--max-interjections", "many"),
  ] {
    Log.line("{option} {value}")
    run = exec.run(server_command(port, "{option} {value}"), timeout: 10s)
    check(run.status is :exited(2), "a bad option wasn't refused")

    // Only the first line counts, since a usage message would name every option.
    check(run.error.cut('\n').0.contains(option), "the bad option wasn't named")
  }
}

fn refuse_a_port_in_use(port: net.Port) {
  first = start_server(port, "")
  second = exec.run(server_command(port, ""), timeout: 10s)
  check(second.status is :exited(1), "a port in use wasn't refused")

  var console = connect(port)
  console.order("chair on")
  kill(first)
}

fn main() {
  port = free_port()
  refuse_bad_options(port)
  refuse_a_port_in_use(port)
}
