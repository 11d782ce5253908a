// Whatever a crowd of other clients is doing, the chair is heard in good time, whether its console
// was there first or has only just connected. Each crowd gets a server of its own.
import exec
import net
import settings
import tasks
import ./helpers/client { Client, check, connect }
import ./helpers/hall { fill_the_hall }
import ./helpers/load {
  check_chair_is_heard, flood, patience, requeue_everyone, start_with_little_memory,
}

type Habit = silent | idle | half_line | stops_reading | requeues | polls | mistypes | blank_lines

const crowd_sizes = [8, 40, 95, 110, 300]
const most_with_room_to_spare = 95

// Keeps up the habit until it's canceled, or the server ends the connection.
fn act(port: net.Port, habit: Habit) {
  match habit {
    :silent => linger(port, "")
    :idle => linger(port, "info\n")
    :half_line => linger(port, "info\nchair o")
    :stops_reading => linger(port, "status\n".repeat(100))
    :requeues => flood(port, requeue_everyone())
    :polls => flood(port, "status\n".repeat(9000))
    :mistypes => flood(port, "next now\n".repeat(7000))
    :blank_lines => flood(port, "\n".repeat(64_000))
  }
}

fn linger(port: net.Port, requests: Str) {
  client = connect(port) catch _ { panic("a client couldn't connect") }
  _ = Net.write(client.socket, requests)
  _ = tasks.sleep(forever)
}

// The chair connects afresh for each switch, and a console that's connected already sees the light.
fn check_chair_can_call_in(edit console: Client, port: net.Port) {
  for position in ["off", "on"] {
    asked = Clock.monotonic()
    var chair = connect(port)
    chair.order("chair {position}")
    check(Clock.monotonic() - asked < patience, "the chair was kept waiting")
    check(console.ask("status")[1] == "chair {position}", "the chair's light is wrong")
  }
}

fn speak_past_a_crowd(port: net.Port, habit: Habit, size: Int) {
  Log.line("a crowd of {size}: {habit.name}")
  server = start_with_little_memory(port)
  var chair = connect(port)
  fill_the_hall(edit chair)
  tasks.cancel_when(
    () => {
      for _ in 0..2 {
        _ = tasks.sleep(250ms)
        check_chair_is_heard(edit chair)
        check_chair_can_call_in(edit chair, port)
        if size > most_with_room_to_spare { continue }

        var newcomer = connect(port)
        check_chair_is_heard(edit newcomer)
      }
    },
    () => { _ = tasks.map_index(size, _ => act(port, habit)) },
  )

  _ = exec.stop(server, :kill, 10s)
}

fn main() {
  port = settings.port("PORT") else panic("PORT isn't set")
  for size in crowd_sizes {
    for habit in Habit.all { speak_past_a_crowd(port, habit, size) }
  }
}
