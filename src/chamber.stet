// The chamber and its rules. Nothing here waits or reads a clock, and other modules can only change
// a Chamber through its methods. A method that refuses a command changes nothing.
part cards, queue, floor, clocks, interjections, timing

import ./delegate { Card, Delegate, Grant, Millis, Role, Side, Speech, Timing, following, is_ahead }

pub const max_cards = 1000

pub type DeskCount = Int where 1 <= it <= max_cards

// The chair has one of them, so a debate needs at least two. Catching up on the clocks takes longer
// with each speech and interjection. With 64 channels that's about 20 ms, or 50 if they're timed.
pub type MicrophoneCount = Int where 2 <= it <= 64

pub type InterjectionCount = Int where 0 <= it <= 100

pub data Setup {
  desks: DeskCount,              // Desks are numbered from 1.
  microphones: MicrophoneCount,  // How many may be open at once, counting the chair's.
  allowance: Grant,
  interjection: Grant,                   // The longest that one may last.
  max_interjections: InterjectionCount,  // How many one speech may take.
}

// Why a command was refused. The client is sent the case's name.
pub type Refusal =
  | card_exists
  | too_many_cards
  | no_such_card
  | no_such_desk
  | card_in_use
  | desk_in_use
  | no_card
  | already_waiting
  | not_waiting
  | already_speaking
  | not_speaking
  | nobody_waiting
  | no_channel
  | first_timer_waiting
  | no_time_left
  | already_offering
  | already_interrupted
  | too_many_interjections
  | no_speaker
  | no_offer
  | which_desk
  | protected_time
  | not_timed

pub type Chamber {
  pub readonly setup: Setup,

  // Delegates are never removed or reordered, so an index identifies one.
  pub readonly delegates: List<Delegate> = [],
  pub readonly chair_is_on: Bool = false,
  pub readonly timing: Timing? = none,  // For the speeches that start from now on.
  pub readonly now: Millis = 0,
  next_ticket: Size = 0,
  side_in_turn: Side = :government,  // The side that's called next, if it has anyone ready.
}
  // ## The whole chamber
  claim every method { @setup == old @setup }

  // A command that's refused changes nothing.
  claim every method {
    if fails { self == old self }
  }

  // No delegate is ever dropped, and only `issue` adds one. So an index from before a method is
  // still good after it, which the claims below rely on when they compare the two.
  claim every method { old @delegates.size <= @delegates.size }
  claim every method except [issue_card] { @delegates.size == old @delegates.size }

  // ## The chair and the channels

  // Nothing but the chair's own switch silences the chair.
  claim every method except [switch_chair] { @chair_is_on == old @chair_is_on }

  // Each speech holds a channel, paused or not, and they always leave one for the chair.
  claim @delegates.count(delegate => delegate.role is :speaking(_)) + 1 <= @setup.microphones

  // No microphone is left open at an empty desk.
  claim every delegate in @delegates { delegate.role is :listening or delegate.desk is not none }

  // ## Cards and desks

  // A card keeps its name and its side.
  claim every method {
    every i, was in old @delegates {
      @delegates[i].card == was.card and @delegates[i].side == was.side
    }
  }

  // A card belongs to one delegate.
  claim every i in 0..@delegates.size {
    every j in 0..@delegates.size { i == j or @delegates[i].card != @delegates[j].card }
  }

  // A card is in one of the hall's desks or in none, and a desk holds one card at most.
  claim every delegate in @delegates {
    if delegate.desk is some(desk) { 1 <= desk <= @setup.desks }
  }
  claim every i in 0..@delegates.size {
    every j in 0..@delegates.size {
      i == j or @delegates[i].desk is none or @delegates[i].desk != @delegates[j].desk
    }
  }

  // A card stays where it is until someone moves it.
  claim every method except [insert_card, remove_card] {
    every i, was in old @delegates { @delegates[i].desk == was.desk }
  }

  // ## The queue

  // No two requests tie, and the next ticket is later than all of theirs.
  claim every delegate in @delegates {
    if delegate.ticket is some(ticket) { ticket < @next_ticket }
  }
  claim every i in 0..@delegates.size {
    every j in 0..@delegates.size {
      i == j or @delegates[i].ticket is none or @delegates[i].ticket != @delegates[j].ticket
    }
  }

  // A request stands until it's withdrawn or called, and only the speak button makes one.
  claim every method except [
    request_to_speak,
    withdraw_request,
    call_next,
    call_by_name,
    start_speech,
    reset,
  ] {
    every i, delegate in @delegates {
      delegate.ticket == if i < old @delegates.size { old @delegates[i].ticket } else { none }
    }
  }

  // A speaker isn't also in the queue.
  claim every delegate in @delegates {
    delegate.role is not :speaking(_) or delegate.ticket is none
  }

  // A side keeps its turn until the chair calls someone.
  claim every method except [call_next, call_by_name, start_speech, reset] {
    @side_in_turn == old @side_in_turn
  }

  // No method gives a repeat speaker the floor ahead of a first-time speaker on their side.
  claim every method {
    every i, was in old @delegates {
      if was.turns > 0 and was.role is not :speaking(_) and @delegates[i].role is :speaking(_) {
        every other in old @delegates {
          other.side != was.side or other.turns > 0 or other.ticket is none or other.desk is none
        }
      }
    }
  }

  // ## Clocks and allowances

  // Only the chair changes an allowance.
  claim every method except [extend_allowance, reset] {
    every i, was in old @delegates { @delegates[i].allowance == was.allowance }
  }

  // Nobody goes over their allowance, and whoever has the floor or is waiting has some left.
  claim every delegate in @delegates { delegate.used <= delegate.allowance }
  claim every delegate in @delegates {
    if delegate.role is :speaking(_) or delegate.ticket is not none {
      delegate.used < delegate.allowance
    }
  }

  // No button moves the time, which would let it past the next claim.
  claim every method except [step_toward] { @now == old @now }

  // No button wins back time, and none costs anybody time.
  claim every method except [reset] {
    every i, was in old @delegates { @delegates[i].used == was.used or @now > old @now }
  }

  // Nobody speaks for free: whenever a speaker's microphone is open, they use up their allowance.
  claim every method except [reset] {
    every i, was in old @delegates {
      if was.role is :speaking(_) and is_microphone_open(old @delegates, i) {
        @delegates[i].used == was.used + (@now - old @now)
      }
    }
  }

  // ## Speeches

  // Only the chair's call starts a speech.
  claim every method except [call_next, call_by_name, start_speech] {
    every i, delegate in @delegates {
      if delegate.role is :speaking(_) {
        i < old @delegates.size and old @delegates[i].role is :speaking(_)
      }
    }
  }

  // A speech is one turn, and no button wins back a first turn.
  claim every method except [reset] {
    every i, was in old @delegates {
      has_begun = was.role is not :speaking(_) and @delegates[i].role is :speaking(_)
      @delegates[i].turns == was.turns + if has_begun { 1 } else { 0 }
    }
  }

  // A speech starts from the present time, clock and timing, with no grace and no interjections.
  // Then only these two methods change it, and each has a claim that says exactly how.
  claim every method except [accept_interjection, give_grace] {
    every i, delegate in @delegates {
      if delegate.role is :speaking(speech) {
        i < old @delegates.size
          and if old @delegates[i].role is :speaking(earlier) {
            speech == earlier
          } else {
            speech.called_at == @now
              and speech.used_when_called == delegate.used
              and speech.timing == @timing
              and speech.grace == 0
              and speech.interjections_taken == 0
          }
      }
    }
  }

  // A speech or an interjection ends only by these methods, each of which says whose it may end.
  claim every method except [
    stop,
    remove_card,
    step_toward,
    call_next,
    call_by_name,
    start_speech,
    reset,
  ] {
    every i, was in old @delegates {
      match was.role {
        :speaking(_) => @delegates[i].role is :speaking(_)
        :interjecting(_, _) => @delegates[i].role == was.role
        :listening | :offering(_) => true
      }
    }
  }

  // No speech goes on for ever, whatever interjections its speaker accepts.
  claim every delegate in @delegates {
    if delegate.role is :speaking(speech) { @now < latest_end(delegate, speech, @setup) }
  }

  // All of a speech so far went on the speaker's clock, or on interjections that were counted. So
  // will all of the time until the current one is cut off.
  claim every delegate in @delegates {
    if delegate.role is :speaking(speech) { @now <= accounted_until(delegate, speech, @setup) }
  }
  claim every delegate in @delegates {
    if delegate.role is :interjecting(to, until) {
      to < @delegates.size
        and @delegates[to].role is :speaking(speech)
        and until <= accounted_until(@delegates[to], speech, @setup)
    }
  }

  // ## Timed speeches

  // The timing stays as the chair set it, even at a reset.
  claim every method except [set_timing] { @timing == old @timing }

  // Whoever has the floor has some time remaining.
  claim every delegate in @delegates {
    if delegate.role is :speaking(speech) {
      spoken_time(delegate, speech) >= 0 and remaining_time(delegate, speech) > 0
    }
  }

  // Their microphone is never open for longer than the limit plus any grace, up to and including
  // the moment when it closes.
  claim every method {
    every i, was in old @delegates {
      if was.role is :speaking(speech)
          and speech.timing is some(timing)
          and is_microphone_open(old @delegates, i) {
        spoken_time(was, speech) + (@now - old @now) <= timing.limit + speech.grace
      }
    }
  }

  // Nobody is offering or interjecting to a speaker in protected time.
  claim every delegate in @delegates {
    if delegate.role is :offering(to) | :interjecting(to, _) {
      to < @delegates.size and not is_in_protected_time(@delegates[to])
    }
  }

  // ## Interjections

  // Only the interject button makes an offer, so nobody's microphone opens without their asking.
  claim every method except [offer_interjection] {
    every i, delegate in @delegates {
      if delegate.role is :offering(_) {
        i < old @delegates.size and delegate.role == old @delegates[i].role
      }
    }
  }

  // No interjection begins, or is made longer, unless a speaker accepts it.
  claim every method except [accept_interjection] {
    every i, delegate in @delegates {
      if delegate.role is :interjecting(_, _) {
        i < old @delegates.size and delegate.role == old @delegates[i].role
      }
    }
  }

  // No offer or interjection outlasts its speech, and no interjection outlasts its time limit.
  claim every delegate in @delegates {
    if delegate.addressee() is some(to) {
      to < @delegates.size and @delegates[to].role is :speaking(_)
    }
  }
  claim every delegate in @delegates {
    if delegate.role is :interjecting(_, until) { @now < until <= @now + @setup.interjection }
  }

  // A speaker has one interjection at a time.
  claim every i in 0..@delegates.size {
    every j in 0..@delegates.size {
      if @delegates[i].role is :interjecting(one, _)
          and @delegates[j].role is :interjecting(other, _) {
        i == j or one != other
      }
    }
  }

  // A speech takes no more than its number of interjections.
  claim every delegate in @delegates {
    if delegate.role is :speaking(speech) { speech.interjections_taken <= @setup.max_interjections }
  }

pub fn Chamber.new(setup: Setup) -> Chamber {
  claim result.setup == setup and result.delegates.is_empty() and result.now == 0
  claim result.timing is none

  Chamber { setup }
}

// Begins a new debate. The cards stay in their desks, and the chair's microphone and the timing
// stay as they are.
pub fn Chamber.reset(edit self) {
  claim @side_in_turn == :government
  claim every delegate in @delegates {
    delegate.role is :listening
      and delegate.ticket is none
      and delegate.turns == 0
      and delegate.used == 0
      and delegate.allowance == @setup.allowance
  }

  @delegates = @delegates.map(was => Delegate {
    card: was.card,
    side: was.side,
    desk: was.desk,
    allowance: @setup.allowance,
  })

  @side_in_turn = :government
}

fn Chamber.holder_of(self, card: Card) -> Size {
  @delegates.find_where(delegate => delegate.card == card) else fail Refusal.no_such_card
}

fn Chamber.occupant_of(self, desk: Int) -> Size {
  @check_desk(desk)
  @delegates.find_where(delegate => delegate.desk == desk) else fail Refusal.no_card
}

fn Chamber.speaker_at(self, desk: Int) -> (Size, Speech) {
  occupant = @occupant_of(desk)
  :speaking(speech) = @delegates[occupant].role else fail Refusal.not_speaking
  (occupant, speech)
}

fn Chamber.check_desk(self, desk: Int) {
  if not 1 <= desk <= @setup.desks { fail Refusal.no_such_desk }
}
