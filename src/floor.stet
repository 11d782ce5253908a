// Opening and closing microphones.
part of chamber

pub fn Chamber.switch_chair(edit self, is_on: Bool) {
  // **The chair** can always be heard, and cuts nobody off.
  claim never panics
  claim @chair_is_on == is_on and @delegates == old @delegates

  @chair_is_on = is_on
}

// Gives the floor to the next in the queue, beside anyone who already has it.
pub fn Chamber.call_next(edit self) -> Card {
  // The chair is refused only if nobody is waiting at a desk, or no channel is free.
  claim succeeds
    == ((old @delegates).any(delegate => is_waiting_at_desk(delegate))
      and has_free_channel(old @delegates, @setup))

  // The speaker is the one that was announced, the speech counts as a turn, and nobody else
  // changes.
  claim if succeeds {
    (old self).next_speaker() is some(next)
      and result == old @delegates[next].card
      and @delegates[next].role is :speaking(_)
      and @delegates[next].turns == old @delegates[next].turns + 1
      and every i, was in old @delegates { i == next or @delegates[i] == was }
  }

  // One side can't keep the floor: it isn't up again while another side has someone ready.
  claim if succeeds
      and (old self).next_speaker() is some(called)
      and @next_speaker() is some(then) {
    @delegates[then].side != @delegates[called].side or every other in @delegates {
      other.side == @delegates[called].side or not is_waiting_at_desk(other)
    }
  }

  // Nor can two sides share it: each call brings every other waiting side nearer to its turn.
  claim if succeeds and (old self).next_speaker() is some(called) {
    calls_until(@delegates[called].side, @side_in_turn) == 2 and every other in @delegates {
      if is_waiting_at_desk(other) and other.side != @delegates[called].side {
        calls_until(other.side, @side_in_turn) < calls_until(other.side, old @side_in_turn)
      }
    }
  }

  next = @next_speaker() else fail Refusal.nobody_waiting
  @check_channel()
  @start_speech(next)
  @delegates[next].card
}

// Gives the floor to a delegate who is waiting, beside anyone who already has it. They needn't have
// asked first, or be on the side whose turn it is, but first-time speakers still go first.
pub fn Chamber.call_by_name(edit self, card: Card) {
  // A call for someone waiting at a desk is refused only for want of a channel, or to keep a
  // first-time speaker first.
  claim succeeds
    == (has_free_channel(old @delegates, @setup) and any was in old @delegates {
      was.card == card
        and is_waiting_at_desk(was)
        and not would_pass_first_timer(old @delegates, was)
    })

  // They get the floor and leave the queue, the turn passes to the side after theirs, and nobody
  // else changes.
  claim every i, was in old @delegates {
    if succeeds and was.card == card {
      @delegates[i].role is :speaking(_)
        and @delegates[i].ticket is none
        and @delegates[i].turns == was.turns + 1
        and calls_until(was.side, @side_in_turn) == 2
    } else {
      @delegates[i] == was
    }
  }

  // Nobody else loses by it: whoever was waiting still is, ahead of all that they were ahead of.
  claim every i, was in old @delegates {
    if was.card != card and was.ticket is not none {
      @delegates[i].ticket is not none and every j, other in old @delegates {
        other.card == card or is_ahead(@delegates[i], @delegates[j]) == is_ahead(was, other)
      }
    }
  }

  holder = @holder_of(card)
  delegate = @delegates[holder]
  if delegate.role is :speaking(_) { fail Refusal.already_speaking }
  if delegate.ticket is none { fail Refusal.not_waiting }
  if delegate.desk is none { fail Refusal.no_card }
  @check_channel()
  if delegate.turns > 0 and @has_first_timer_ready(delegate.side) {
    fail Refusal.first_timer_waiting
  }

  @start_speech(holder)
}

fn Chamber.has_first_timer_ready(self, side: Side) -> Bool {
  @delegates.any(delegate => delegate.side == side and delegate.turns == 0 and delegate.is_ready())
}

fn Chamber.check_channel(self) {
  speeches = @delegates.count(delegate => delegate.role is :speaking(_))
  if speeches >= @setup.microphones - 1 { fail Refusal.no_channel }
}

// Every speech starts here. That ends any offer or interjection of the speaker's.
fn Chamber.start_speech(edit self, index: Size) {
  proved require index < @delegates.size and is_waiting_at_desk(@delegates[index])
  proved require has_free_channel(@delegates, @setup)
  proved require not would_pass_first_timer(@delegates, @delegates[index])

  edit speaker = @delegates[index]
  speaker.role = :speaking(Speech {
    called_at: proof_only(@now),
    used_when_called: speaker.used,
    timing: @timing,
  })

  speaker.ticket = none
  speaker.turns += 1
  @side_in_turn = following(speaker.side)
}

// The claims have these terms of their own, so that a slip in the code's can't change them too.
spec fn is_waiting_at_desk(delegate: Delegate) -> Bool {
  delegate.ticket is not none and delegate.desk is not none
}

spec fn has_free_channel(delegates: [Delegate], setup: Setup) -> Bool {
  delegates.count(delegate => delegate.role is :speaking(_)) + 1 < setup.microphones
}

spec fn would_pass_first_timer(delegates: [Delegate], speaker: Delegate) -> Bool {
  speaker.turns > 0 and any other in delegates {
    other.side == speaker.side and other.turns == 0 and is_waiting_at_desk(other)
  }
}

// How many other sides may be called before `side`: government, opposition, crossbench, and round.
spec fn calls_until(side: Side, side_in_turn: Side) -> Int {
  match (side_in_turn, side) {
    (:government, :opposition) | (:opposition, :crossbench) | (:crossbench, :government) => 1
    (:government, :crossbench) | (:opposition, :government) | (:crossbench, :opposition) => 2
    else => 0
  }
}

// The delegate, or the chair, ends a desk's speech, interjection or offer.
pub fn Chamber.stop(edit self, desk: Int) {
  claim succeeds == any was in old @delegates { was.desk == desk and was.role is not :listening }
  claim every i, was in old @delegates {
    @delegates[i] == Delegate { ..was, role: role_after_silencing(old @delegates, was, desk) }
  }

  occupant = @occupant_of(desk)
  if @delegates[occupant].role is :listening { fail Refusal.not_speaking }
  @delegates[occupant].role = :listening
  end_lapsed_interjections(edit @delegates)
}

// Silencing a desk silences whoever was addressing its speaker too, and nobody else.
spec fn role_after_silencing(delegates: [Delegate], delegate: Delegate, desk: Int) -> Role {
  is_addressing_desk = delegate.role is :offering(to) | :interjecting(to, _)
    and to < delegates.size
    and delegates[to].desk == desk
  if delegate.desk == desk or is_addressing_desk { :listening } else { delegate.role }
}

// A speaker gives way: their microphone is closed while someone is interjecting on them.
pub spec fn is_microphone_open(delegates: [Delegate], index: Int) -> Bool {
  0 <= index < delegates.size and match delegates[index].role {
    :listening | :offering(_) => false
    :speaking(_) => not is_interrupted(delegates, index)
    :interjecting(_, _) => true
  }
}

pub spec fn count_open_microphones(delegates: [Delegate]) -> Int {
  range_list(0, delegates.size).count(i => is_microphone_open(delegates, i))
}

// **The limit.** The delegates' open microphones always leave a channel for the chair's.
pub proof fn microphones_keep_to_the_limit(chamber: Chamber) {
  claim count_open_microphones(chamber.delegates) + 1 <= chamber.setup.microphones

  // Each open microphone is on the channel of some speech, and no two are on the same one.
  delegates = chamber.delegates
  open = range_list(0, delegates.size).filter(i => is_microphone_open(delegates, i))
  speakers = range_list(0, delegates.size).filter(i => delegates[i].role is :speaking(_))
  prove open.all_distinct(i => i)
  prove every i in 0..delegates.size {
    if delegates[i].role is :speaking(_) { speakers.has(i) }
  }

  pigeonhole(open, i => channel_holder(delegates, i), speakers)
}

// The speaker whose channel an open microphone is using.
spec fn channel_holder(delegates: [Delegate], index: Int) -> Int {
  if delegates.get(index)?.role is some(:interjecting(to, _)) { to } else { index }
}
