// The state that all connections share, and the reply to each request.
import shared_state { SharedState }
import ./board
import ./chamber { Chamber, Setup }
import ./protocol { Command, Request }

pub shared port Shared = SharedState<State>

pub type State { chamber: Chamber }

fn State.new(setup: Setup) -> State { State { chamber: Chamber.new(setup) } }

pub fn new(setup: Setup) -> SharedState<State> { shared_state.new(State.new(setup)) }

// Returns the whole reply. Each of its lines ends with a newline.
pub fn State.answer(edit self, request: Request) -> Text {
  match request {
    :command(command) => run(edit @chamber, command) catch refusal { "error {refusal.name}\n" }
    :status => {
      lines = board.lines(@chamber).map(line => "{line.render()}\n")
      "ok lines={lines.size}\n{lines.join("")}"
    }
  }
}

fn run(edit chamber: Chamber, command: Command) -> Text {
  match command {
    :issue(card, side) => chamber.issue_card(card, side)
    :insert(desk, card) => chamber.insert_card(desk, card)
    :remove(desk) => chamber.remove_card(desk)
    :speak(desk) => chamber.request_to_speak(desk)
    :withdraw(desk) => chamber.withdraw_request(desk)
    :stop(desk) => chamber.stop(desk)
    :chair(is_on) => chamber.switch_chair(is_on)
    :next => return "ok {chamber.call_next()}\n"
  }

  "ok\n"
}
