// Clients that keep the server as busy as they can.
import net
import tasks
import ./client { connect }
import ./hall { desks }

pub type Flood = requeues | polls | mistypes | blank_lines

fn Flood.requests(self) -> Text {
  match self {
    // Each of these withdrawals moves the whole queue up, which is the most events for one request.
    :requeues => List.filled_by(desks, i => "withdraw {i + 1}\nspeak {i + 1}\n").join("").repeat(3)
    :polls => "status\n".repeat(9000)
    :mistypes => "next now\n".repeat(7000)
    :blank_lines => "\n".repeat(64_000)
  }
}

// Repeats its requests without waiting for their replies, until it's canceled.
pub fn flood(port: net.Port, kind: Flood) {
  requests = kind.requests()
  var client = connect(port, timeout: 60s) catch _ { panic("a flooder couldn't connect") }
  tasks.cancel_when(
    () => {
      loop {
        _ = client.connection.read_some(1 << 20) catch _ { return }
      }
    },
    () => {
      while Net.write(client.socket, requests) is :sent {}
    },
  )
}
