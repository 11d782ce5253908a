// The state that all connections share, and the reply to each request.
import shared_state { SharedState }
import ./board
import ./chamber { Chamber, Setup }
import ./delegate { Millis }
import ./protocol { Command, Request }

pub shared port Shared = SharedState<State>

pub type State { chamber: Chamber, started: MonotonicTime }

fn State.new(setup: Setup) -> State {
  State { chamber: Chamber.new(setup), started: Clock.monotonic() }
}

pub fn new(setup: Setup) -> SharedState<State> { shared_state.new(State.new(setup)) }

// Returns the whole reply. Each of its lines ends with a newline.
pub fn reply_to(request: Request) -> Text {
  shared_state.change(Shared, (state, _) => {
    // There's no timer. Nobody can see the chamber without asking, so it catches up when they do.
    state.advance_to((Clock.monotonic() - state.started).ms())
    state.answer(request)
  })
}

fn State.advance_to(edit self, time: Millis) {
  while @chamber.now < time { @chamber.step_toward(time) }
}

fn State.answer(edit self, request: Request) -> Text {
  match request {
    :command(command) => run(edit @chamber, command) catch refusal { "error {refusal.name}\n" }
    :status => @listing(board.lines(@chamber).map(line => line.render(@chamber.now)))
  }
}

fn State.listing(self, lines: [Text]) -> Text {
  var reply = "ok lines={lines.size} time={@chamber.now}\n"
  for line in lines { reply.add("{line}\n") }

  reply
}

fn run(edit chamber: Chamber, command: Command) -> Text {
  match command {
    :issue(card, side) => chamber.issue_card(card, side)
    :insert(desk, card) => chamber.insert_card(desk, card)
    :remove(desk) => chamber.remove_card(desk)
    :speak(desk) => chamber.request_to_speak(desk)
    :withdraw(desk) => chamber.withdraw_request(desk)
    :interject(desk, speaker_desk) => chamber.offer_interjection(desk, speaker_desk)
    :accept(desk, offerer_desk) => chamber.accept_interjection(desk, offerer_desk)
    :decline(desk, offerer_desk) => chamber.decline_interjection(desk, offerer_desk)
    :stop(desk) => chamber.stop(desk)
    :chair(is_on) => chamber.switch_chair(is_on)
    :next => return "ok {chamber.call_next()}\n"
    :extend(card, extra) => chamber.extend_allowance(card, extra)
  }

  "ok\n"
}
