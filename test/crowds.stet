// Whatever a crowd of other clients is doing, the chair is heard in good time, whether its console
// was there first or has only just connected. Each crowd gets a server of its own.
import net
import tasks
import ./helpers/chair { check_chair_can_call_in, check_chair_is_heard }
import ./helpers/client { connect }
import ./helpers/floods { Flood, flood }
import ./helpers/hall { fill_the_hall }
import ./helpers/program { free_port, kill, small_server_slots, start_small_server }

type Habit = silent | idle | half_line | stops_reading | floods(Flood)

// This many leave places for the chair's connections, including those that it has only just closed.
const most_with_room_to_spare = small_server_slots - 7

const crowd_sizes = [8, 40, most_with_room_to_spare, small_server_slots + 8, 300]

// Keeps up the habit until it's canceled, or the server ends the connection.
fn act(port: net.Port, habit: Habit) {
  match habit {
    :silent => linger(port, "")
    :idle => linger(port, "info\n")
    :half_line => linger(port, "info\nchair o")
    :stops_reading => linger(port, "status\n".repeat(100))
    :floods(kind) => flood(port, kind)
  }
}

fn linger(port: net.Port, requests: Str) {
  client = connect(port) catch _ { panic("a client couldn't connect") }
  _ = Net.write(client.socket, requests)
  _ = tasks.sleep(forever)
}

fn speak_past_a_crowd(port: net.Port, habit: Habit, size: Int) {
  Log.line("a crowd of {size}: {habit}")
  server = start_small_server(port)
  var chair = connect(port)
  fill_the_hall(edit chair)
  tasks.cancel_when(
    () => {
      for _ in 0..2 {
        _ = tasks.sleep(250ms)
        check_chair_is_heard(edit chair)
        check_chair_can_call_in(edit chair, port)
        if size > most_with_room_to_spare { continue }

        var newcomer = connect(port)
        check_chair_is_heard(edit newcomer)
      }
    },
    () => { _ = tasks.map_index(size, _ => act(port, habit)) },
  )

  kill(server)
}

fn main() {
  port = free_port()
  for size in crowd_sizes {
    for habit in [Habit.silent, :idle, :half_line, :stops_reading] {
      speak_past_a_crowd(port, habit, size)
    }

    for kind in Flood.all { speak_past_a_crowd(port, :floods(kind), size) }
  }
}
