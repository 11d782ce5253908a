// Checks that the chair's switch is answered in good time, and shows in a status.
import net
import ./client { Client, check, connect }

// A reply takes a few milliseconds, but one flooder's backlog takes the server seconds.
const patience = 2s

// The chair uses a console that's already connected.
pub fn check_chair_is_heard(edit console: Client) {
  check_switch(edit console, (chair, command) => chair.order(command))
}

// The chair connects afresh for each switch, and the console only watches the light.
pub fn check_chair_can_call_in(edit console: Client, port: net.Port) {
  check_switch(edit console, (_, command) => {
    var chair = connect(port)
    chair.order(command)
  })
}

fn check_switch<E>(edit console: Client, send: fn(edit Client, Str) fails E) {
  for position in ["off", "on"] {
    asked = Clock.monotonic()
    send(edit console, "chair {position}")
    check(Clock.monotonic() - asked < patience, "the chair was kept waiting")
    check(console.ask("status")[1] == "chair {position}", "the chair's light is wrong")
  }
}
