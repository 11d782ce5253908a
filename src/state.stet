// The state that all connections share, and the reply to each request.
import codec
import shared_state { SharedState, Visitor }
import ./board
import ./chamber { Chamber, Setup }
import ./delegate { Delegate, Millis }
import ./feed { Feed }
import ./protocol { Command, Request }

const max_kept_events = 100_000
const max_events_per_reply = 1000

pub shared port Shared = SharedState<State>

pub type State {
  chamber: Chamber,
  feed: Feed,
  started: MonotonicTime,
  run_id: Text,  // Event numbers begin again at a restart, and this lets a console notice.
}
  // **Events.** Every change has been published, whatever made it.
  claim @feed.published == board.lines(@chamber)
  claim board.has_layout_of(@feed.published, @chamber)

  // Events are only ever added, so any two states of one run meet the next lemma's requirement.
  claim every method { feed.is_continued_in(old @feed, @feed) }

// **Events.** A console that takes a status, and then the events that follow its number, shows what
// a later status would.
pub proof fn following_matches_polling(earlier: State, later: State) {
  require feed.is_continued_in(earlier.feed, later.feed)
  claim board.followed(
    board.lines(earlier.chamber),
    later.feed.lines[earlier.feed.journal.latest..],
  ) == board.lines(later.chamber)

  board.following_in_two_parts(
    earlier.feed.opening,
    earlier.feed.lines,
    later.feed.lines[earlier.feed.journal.latest..],
  )
}

fn State.new(setup: Setup) -> State {
  chamber = Chamber.new(setup)
  State {
    chamber,
    feed: Feed.new(chamber, max_kept_events),
    started: Clock.monotonic(),
    run_id: codec.hex(Random.bytes(8)),
  }
}

fn State.visit_tables(edit self, edit visitor: Visitor) { @feed.visit_tables(edit visitor) }

pub fn new(setup: Setup) -> SharedState<State> {
  shared_state.new(State.new(setup), State.visit_tables)
}

// Returns the whole reply. Each of its lines ends with a newline.
pub fn reply_to(request: Request) -> Text {
  shared_state.change(Shared, (state, _) => {
    // There's no timer. Nobody can see the chamber without asking, so it catches up when they do.
    state.advance_to((Clock.monotonic() - state.started).ms())
    state.answer(request)
  })
}

fn State.advance_to(edit self, time: Millis) {
  claim @chamber.now == max(old @chamber.now, time)
  claim @chamber.chair_is_on == old @chamber.chair_is_on

  // Catching up presses no button: everyone keeps their desk, place, turns and allowance.
  claim @chamber.delegates.size == old @chamber.delegates.size
  claim every i, was in old @chamber.delegates {
    current = @chamber.delegates[i]
    current == Delegate { ..was, used: current.used, role: current.role }
      and was.used <= current.used <= was.used + (@chamber.now - old @chamber.now)
  }

  // A speech that's still going on is as it was.
  claim every i, was in old @chamber.delegates {
    if @chamber.delegates[i].role is :speaking(_) { @chamber.delegates[i].role == was.role }
  }

  // **Events.** Each step is published before the next, so no change is lost or dated late.
  claim before Chamber.step_toward(current, _) {
    not Chamber.step_toward called or last Feed.publish(chamber: current) returned _
  }

  while @chamber.now < time {
    @chamber.step_toward(time)
    @feed.publish(@chamber)
  }
}

fn State.answer(edit self, request: Request) -> Text {
  // **The chair's** switch is never refused, and no other request moves it.
  claim if request is :command(:chair(is_on)) {
    result == "ok\n"
      and @chamber.chair_is_on == is_on
      and @chamber.delegates == old @chamber.delegates
  } else {
    @chamber.chair_is_on == old @chamber.chair_is_on
  }

  // Asking changes nothing.
  claim request is :command(_) or @chamber == old @chamber

  match request {
    :command(command) => {
      reply = run(edit @chamber, command) catch refusal { "error {refusal.name}\n" }
      @feed.publish(@chamber)
      reply
    }
    :info => @info()
    :status => @listing(board.lines(@chamber).map(line => line.render(@chamber.now)))
    :since(event) => {
      @listing(@feed.journal.since(event, max_events_per_reply)) catch gap { "error {gap.name}\n" }
    }
  }
}

fn State.info(self) -> Text {
  Setup { desks, microphones, allowance, interjection, max_interjections } = @chamber.setup
  limits = "microphones={microphones} allowance={allowance} interjection={interjection}"
  "ok desks={desks} {limits} max_interjections={max_interjections} run={@run_id}\n"
}

fn State.listing(self, lines: [Text]) -> Text {
  var reply = "ok lines={lines.size} event={@feed.journal.latest} time={@chamber.now}\n"
  for line in lines { reply.add("{line}\n") }

  reply
}

fn run(edit chamber: Chamber, command: Command) -> Text {
  claim if command is :chair(is_on) {
    succeeds
      and result == "ok\n"
      and chamber.chair_is_on == is_on
      and chamber.delegates == old chamber.delegates
  } else {
    chamber.chair_is_on == old chamber.chair_is_on
  }

  claim old chamber.delegates.size <= chamber.delegates.size
    and every i, was in old chamber.delegates { chamber.delegates[i].card == was.card }

  match command {
    :issue(card, side) => chamber.issue_card(card, side)
    :insert(desk, card) => chamber.insert_card(desk, card)
    :remove(desk) => chamber.remove_card(desk)
    :speak(desk) => chamber.request_to_speak(desk)
    :withdraw(desk) => chamber.withdraw_request(desk)
    :interject(desk, speaker_desk) => chamber.offer_interjection(desk, speaker_desk)
    :accept(desk, offerer_desk) => chamber.accept_interjection(desk, offerer_desk)
    :decline(desk, offerer_desk) => chamber.decline_interjection(desk, offerer_desk)
    :stop(desk) => chamber.stop(desk)
    :chair(is_on) => chamber.switch_chair(is_on)
    :next => return "ok {chamber.call_next()}\n"
    :call(card) => {
      chamber.call_by_name(card)
      return "ok {card}\n"
    }
    :extend(card, extra) => chamber.extend_allowance(card, extra)
    :timing(timing) => chamber.set_timing(timing)
    :grace(desk, extra) => chamber.give_grace(desk, extra)
    :reset => chamber.reset()
  }

  "ok\n"
}
