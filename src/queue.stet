// The speaking queue. The sides take turns. Within a side, those who have had fewer turns go first,
// and then those who asked first.
part of chamber

pub fn Chamber.request_to_speak(edit self, desk: Int) {
  // Anyone at a desk can ask, unless they're waiting or speaking already, or have no time left.
  claim succeeds == any was in old @delegates {
    was.desk == desk
      and was.ticket is none
      and was.role is not :speaking(_)
      and was.used < was.allowance
  }

  // The request goes behind all those that were made before it, and nobody else changes.
  claim @delegates.size == old @delegates.size
  claim every i, was in old @delegates {
    if succeeds and was.desk == desk {
      @delegates[i].ticket is some(ticket)
        and @delegates[i] == Delegate { ..was, ticket }
        and every other in old @delegates {
          if other.ticket is some(theirs) { theirs < ticket }
        }
    } else {
      @delegates[i] == was
    }
  }

  edit delegate = @delegates[@occupant_of(desk)]
  if delegate.ticket is not none { fail Refusal.already_waiting }
  if delegate.role is :speaking(_) { fail Refusal.already_speaking }
  if delegate.used == delegate.allowance { fail Refusal.no_time_left }
  delegate.ticket = @next_ticket
  @next_ticket += 1
}

pub fn Chamber.withdraw_request(edit self, desk: Int) {
  claim succeeds == any was in old @delegates { was.desk == desk and was.ticket is not none }

  // Only this desk's request is dropped.
  claim @delegates.size == old @delegates.size
  claim every i, was in old @delegates {
    @delegates[i] == if was.desk == desk { Delegate { ..was, ticket: none } } else { was }
  }

  edit delegate = @delegates[@occupant_of(desk)]
  if delegate.ticket is none { fail Refusal.not_waiting }
  delegate.ticket = none
}

// Returns everyone in a side's queue, in order, including those whose cards are out.
pub fn Chamber.queue_of(self, side: Side) -> List<Size> {
  claim every index, delegate in @delegates {
    result.has(index) == (delegate.side == side and delegate.ticket is not none)
  }

  claim every position, index in result {
    index < @delegates.size
      and position == @delegates.count(other => is_ahead(other, @delegates[index]))
  }

  var waiting = List<Size>()
  for index, delegate in @delegates {
    invariant every found in waiting { found < index }
    invariant waiting.all_distinct(found => found)
    invariant every behind in @delegates {
      if behind.side == side {
        count_ahead(@delegates, waiting, behind)
          == @delegates[..index].count(other => is_ahead(other, behind))
      }
    }

    if delegate.side == side and delegate.ticket is not none { waiting.push(index) }
  }

  spec unsorted = waiting
  waiting.sort_with((one, other) => goes_before(@delegates[one], @delegates[other], side))
  prove waiting.all_distinct(found => found)
  prove every later in 0..waiting.size {
    every earlier in 0..later {
      is_ahead(@delegates[waiting[earlier]], @delegates[waiting[later]])
    }
  }

  prove every position, index in waiting {
    position == count_ahead(@delegates, unsorted, @delegates[index])
  } by {
    position_counts_those_ahead(@delegates, waiting, position)
    prove count_ahead(@delegates, unsorted, @delegates[index])
      == count_ahead(@delegates, waiting, @delegates[index])
  }

  waiting
}

spec fn count_ahead(delegates: [Delegate], queue: [Size], behind: Delegate) -> Int {
  queue.count(index => index < delegates.size and is_ahead(delegates[index], behind))
}

proof fn position_counts_those_ahead(delegates: [Delegate], queue: [Size], position: Int) {
  require 0 <= position < queue.size, every index in queue { index < delegates.size }
  require every later in 0..queue.size {
    every earlier in 0..later { is_ahead(delegates[queue[earlier]], delegates[queue[later]]) }
  }

  claim position == count_ahead(delegates, queue, delegates[queue[position]])
}

// Returns the delegate whom the chair would call now.
pub fn Chamber.next_speaker(self) -> Size? {
  claim (result is none) == not @delegates.any(delegate => delegate.is_ready())
  claim if result is some(next) {
    next < @delegates.size and @delegates[next].is_ready() and every other in @delegates {
      if other.is_ready() { not goes_before(other, @delegates[next], @side_in_turn) }
    }
  }

  // Nobody on their side has had fewer turns, or has had as many and asked earlier.
  claim if result is some(next) and @delegates[next].ticket is some(ticket) {
    every other in @delegates {
      if other.side == @delegates[next].side
          and other.desk is not none
          and other.ticket is some(theirs) {
        @delegates[next].turns < other.turns
          or (@delegates[next].turns == other.turns and ticket <= theirs)
      }
    }
  }

  var best: Size? = none
  for index, delegate in @delegates {
    if not delegate.is_ready() { continue }
    if best is some(leader) and not goes_before(delegate, @delegates[leader], @side_in_turn) {
      continue
    }

    best = index
  }

  best
}

fn goes_before(one: Delegate, other: Delegate, side_in_turn: Side) -> Bool {
  if one.side != other.side {
    return sides_before(one.side, side_in_turn) < sides_before(other.side, side_in_turn)
  }

  if one.turns != other.turns { return one.turns < other.turns }
  one.ticket is some(mine) and other.ticket is some(theirs) and mine < theirs
}

// Returns how many sides come before `side`, going round from the one whose turn it is.
fn sides_before(side: Side, side_in_turn: Side) -> Int {
  if side == side_in_turn { 0 } else if side == following(side_in_turn) { 1 } else { 2 }
}
