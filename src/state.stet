// The state that all connections share, and the reply to each request.
import shared_state { SharedState }
import ./chamber { Chamber }
import ./protocol { Command, Request }

pub shared port Shared = SharedState<State>

pub type State { chamber: Chamber }

pub fn new() -> SharedState<State> { shared_state.new(State { chamber: Chamber.new() }) }

// Returns the whole reply. Each of its lines ends with a newline.
pub fn State.answer(edit self, request: Request) -> Text {
  match request {
    :command(command) => run(edit @chamber, command) catch refusal { "error {refusal.name}\n" }
    :status => {
      lines = @chamber.delegates.map(delegate => "card {delegate.card} side={delegate.side.name}\n")
      "ok lines={lines.size}\n{lines.join("")}"
    }
  }
}

fn run(edit chamber: Chamber, command: Command) -> Text {
  match command {
    :issue(card, side) => chamber.issue_card(card, side)
  }

  "ok\n"
}
