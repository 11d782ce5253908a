// What the scripts share: a console's side of the protocol, and a hall at its largest size.
import server/listener { Connection }

pub const desks = 1000

pub fn check(is_true: Bool, what: Literal) {
  if not is_true { panic(what) }
}

// The longest name that a card can have.
pub fn card(desk: Int) -> Text { desk.zero_pad(32) }

pub fn field(line: Str, key: Str) -> Int? {
  line.words().filter_map(word => (try word.strip_prefix("{key}=")).to_int()).first()
}

// Returns the lines of the reply.
pub fn ask(edit console: Connection, request: Str) -> List<Text> {
  console.send("{request}\n")
  var lines: List<Text> = [console.read_line(1000).utf8_lossy()]
  for _ in 0..(field(lines[0], "lines") else 0) { lines.push(console.read_line(1000).utf8_lossy()) }

  lines
}

pub fn order(edit console: Connection, command: Str) {
  reply = ask(edit console, command)
  if reply != ["ok"] { panic("{command}: {reply}") }
}

pub fn fill_the_hall(edit console: Connection) {
  for desk in 1..=desks {
    console.send("issue {card(desk)} government\ninsert {desk} {card(desk)}\nspeak {desk}\n")
  }

  for _ in 0..3 * desks {
    check(console.read_line(1000) == "ok".bytes, "a desk wasn't set up")
  }

  check(ask(edit console, "issue late opposition") == ["error too_many_cards"], "a card too many")
  check(ask(edit console, "status").size == desks + 3, "the status is incomplete")
}
