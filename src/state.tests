// Helpers for the tests that play part of a debate, in the protocol's own words. The examples of
// each rule are in the .tests file beside its code.
import ./protocol

// ## Playing a debate

// The server's state, with no connections and a clock that only `wait` moves. It wraps State so
// that other test files can call these methods.
pub type TestState { state: State }

pub fn TestState.new(setup: Setup) -> TestState { TestState { state: State.new(setup) } }

// Returns the reply to a line, without its last newline.
pub fn TestState.say(edit self, line: Str) -> Text {
  request = protocol.parse(line) catch error { panic("{line}: {error.name}") }
  @state.answer(request).trim_end()
}

// Sends commands that all have to succeed, with "; " between them.
pub fn TestState.play(edit self, commands: Str) {
  for command in commands.split(';') {
    reply = @say(command)
    if not reply.starts_with("ok") { panic("{command}: {reply}") }
  }
}

pub fn TestState.wait(edit self, duration: Duration) { @state.advance_to(@now() + duration.ms()) }

// Returns the reply to a command, and checks that it changed nothing and made no event.
pub fn TestState.refusal(edit self, command: Str) -> Text {
  before = @say("status")
  reply = @say(command)
  expect @say("status") == before
  reply
}

// Lets everyone who is waiting speak, one at a time, and returns their cards.
pub fn TestState.hear_everyone(edit self) -> Text {
  var heard = List<Text>()
  loop {
    reply = @say("next")
    if reply == "error nobody_waiting" { return heard.join(" ") }
    card = reply.trim_prefix("ok ")
    @play("stop {@show(card, "desk")}")
    heard.push(card)
  }
}

// ## Reading the status and the events

pub fn TestState.now(self) -> Millis { @state.chamber.now }

pub fn TestState.delegates(self) -> [Delegate] { @state.chamber.delegates }

pub fn TestState.latest_event(self) -> Size { @state.feed.journal.latest }

// Returns the line of the status that begins with `subject`.
pub fn TestState.line(edit self, subject: Str) -> Text {
  status = @say("status")
  status.lines().first_where(line => line.starts_with("{subject} ")) else panic("no {subject}")
}

// Returns the values of some of a card's fields in the status, with "-" for one that's left out.
pub fn TestState.show(edit self, card: Str, keys: Str) -> Text {
  line = @line("card {card}")
  words = line.words().list()
  keys.words()
    .map(key => {
      values = words.filter_map(word => word.strip_prefix("{key}="))
      "{values.first() else "-"}"
    })
    .join(" ")
}

pub fn TestState.lights(edit self, cards: Str) -> Text {
  cards.words().list().map(card => @show(card, "light")).join(" ")
}

// Returns the time of each of a card's events since its first call, and its line from `light` on.
pub fn TestState.story(edit self, card: Str) -> List<Text> {
  reply = @say("since 0")
  reply.lines()
    .map(event => event.words().list())
    .filter(words => words.get(3) == card and words[2] == "card" and not words.has("turns=0"))
    .map(words => "{words[1]} {words[6..].join(" ")}")
}

// ## Where the examples begin

pub const small_hall: Setup = Setup {
  desks: 9,
  microphones: 3,
  allowance: 60_000,
  interjection: 15_000,
  max_interjections: 3,
}

// This is what the server has with no options.
pub const default_hall: Setup = Setup {
  desks: 40,
  microphones: 4,
  allowance: 180_000,
  interjection: 15_000,
  max_interjections: 3,
}

// Every example has this cast, each at the desk beside their name.
const cast: List<(Int, Text, Text)> = [
  (1, "ana", "government"),
  (2, "bo", "government"),
  (3, "cy", "opposition"),
  (4, "di", "crossbench"),
  (5, "ed", "opposition"),
  (6, "flo", "government"),
]

// The first `count` of the cast are at their desks, and have done nothing yet.
pub fn seated(setup: Setup = small_hall, count: Size = cast.size) -> TestState {
  var state = TestState.new(setup)
  for (_, card, side) in cast[..count] { state.play("issue {card} {side}") }

  for (desk, card, _) in cast[..count] { state.play("insert {desk} {card}") }

  state
}

pub fn with_ana_called(setup: Setup) -> TestState {
  var state = seated(setup)
  state.play("speak 1; next")
  state
}

// Ana has been speaking for ten seconds, and Cy has offered an interjection all that time.
pub fn with_offer(setup: Setup = small_hall) -> TestState {
  var state = seated(setup)
  state.play("speak 1; next; interject 3")
  state.wait(10s)
  state
}

// Ana has just been called, at time 0, with this timing.
pub fn with_timed_speech(timing: Str, setup: Setup = default_hall) -> TestState {
  var state = seated(setup)
  state.play("timing {timing}; speak 1; next")
  state
}
