// A hall at its largest size.
import ./client { Client, check }

pub const desks = 1000

// The longest name that a card can have.
pub fn card(desk: Int) -> Text { desk.zero_pad(32) }

pub fn fill_the_hall(edit console: Client) {
  for desk in 1..=desks {
    console.connection.send(
      "issue {card(desk)} government\ninsert {desk} {card(desk)}\nspeak {desk}\n"
    )
  }

  for _ in 0..3 * desks { check(console.read_line() == "ok", "a desk wasn't set up") }

  check(console.ask("issue late opposition") == ["error too_many_cards"], "a card too many")
  check(console.ask("status").size == desks + 3, "the status is incomplete")
}
