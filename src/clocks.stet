// The passing of time.
part of chamber

pub fn Chamber.is_clock_running(self, index: Size) -> Bool {
  @delegates[index].role is :speaking(_)
    and not @delegates.any(other => other.role is :interjecting(to, _) and to == index)
}

pub spec fn is_interrupted(delegates: [Delegate], speaker: Int) -> Bool {
  any other in delegates { other.role is :interjecting(to, _) and to == speaker }
}

// A speech may last for the time that its speaker had left, with any extensions since, plus the
// permitted number of interjections at full length.
spec fn latest_end(speaker: Delegate, speech: Speech, setup: Setup) -> Int {
  own_time = speaker.allowance - speech.used_when_called
  speech.called_at + own_time + setup.max_interjections * setup.interjection
}

// How far a speech would have got if each of its interjections had run to full length.
spec fn accounted_until(speaker: Delegate, speech: Speech, setup: Setup) -> Int {
  own_time = speaker.used - speech.used_when_called
  speech.called_at + own_time + speech.interjections_taken * setup.interjection
}

// Moves on to `time`, or to the first moment before it at which time changes anything but a clock.
// Stopping there lets the caller record when each change happened, however long nobody has asked.
pub fn Chamber.step_toward(edit self, time: Millis) {
  require @now < time
  claim old @now < @now <= time

  // **Clocks.** A speaker is charged for exactly the time that passed, unless someone was
  // interjecting on them. Nobody else is charged for any.
  claim @delegates.size == old @delegates.size
  claim every i, was in old @delegates {
    @delegates[i] == Delegate {
      ..was,
      used: was.used
        + if was.role is :speaking(_) and not is_interrupted(old @delegates, i) {
          @now - old @now
        } else {
          0
        },
      role: @delegates[i].role,
    }
  }

  // Time takes the floor only from those who have none remaining.
  claim every i, was in old @delegates {
    (@delegates[i].role is :speaking(_))
      == (was.role is :speaking(speech) and remaining_time(@delegates[i], speech) != 0)
  }

  // No step goes past a moment when a warning or protection begins or ends, so each is published
  // with its own time, and no offer outlives the start of protection.
  claim every i, was in old @delegates {
    every used in was.used..@delegates[i].used {
      is_in_warning_time(Delegate { ..was, used }) == is_in_warning_time(was)
        and is_in_protected_time(Delegate { ..was, used }) == is_in_protected_time(was)
    }
  }

  // **Speeches.** Even one that ends in this step hasn't overrun.
  claim every was in old @delegates {
    if was.role is :speaking(speech) { @now <= latest_end(was, speech, @setup) }
  }

  // An interjection goes on until its time is up.
  claim every i, was in old @delegates {
    if was.role is :interjecting(_, until) and @now < until { @delegates[i].role == was.role }
  }

  // No step goes past the end of one, so the speaker resumes at that very moment.
  claim every was in old @delegates {
    if was.role is :interjecting(_, until) { @now <= until }
  }

  // An offer stands for as long as its speech goes on unprotected, and then it lapses.
  claim every i, was in old @delegates {
    if was.role is :offering(to) {
      is_standing = @delegates[to].role is :speaking(_) and not is_in_protected_time(@delegates[to])
      @delegates[i].role == if is_standing { was.role } else { :listening }
    }
  }

  elapsed = @step_length(time - @now)
  @delegates = List.filled_by(@delegates.size, index => @delegate_after(index, elapsed))
  @now += elapsed
  end_lapsed_interjections(edit @delegates)
}

// Returns how long it is until time changes anything but a clock, or `limit` if that's sooner.
fn Chamber.step_length(self, limit: Millis) -> Millis {
  claim result <= limit and (result > 0 or limit == 0)
  claim every i, delegate in @delegates {
    if delegate.role is :speaking(speech) and @is_clock_running(i) {
      delegate.used + result <= delegate.allowance and result <= speech.time_until_change(delegate)
    }
  }

  claim every delegate in @delegates {
    if delegate.role is :interjecting(_, until) { @now + result <= until }
  }

  var soonest = limit
  for index, delegate in @delegates {
    if delegate.role is :speaking(speech) and @is_clock_running(index) {
      soonest = min(soonest, speech.time_until_change(delegate))
    }

    if delegate.role is :interjecting(_, until) { soonest = min(soonest, until - @now) }
  }

  soonest
}

fn Chamber.delegate_after(self, index: Size, elapsed: Millis) -> Delegate {
  var delegate = copy @delegates[index]
  if @delegates[index].role is :speaking(speech) and @is_clock_running(index) {
    delegate.used += elapsed
    if delegate.used == speech.cutoff(delegate) { delegate.role = :listening }
  }

  if delegate.role is :interjecting(_, until) and until == @now + elapsed {
    delegate.role = :listening
  }

  delegate
}

pub fn Chamber.extend_allowance(edit self, card: Card, extra: Grant) {
  claim succeeds == (old @delegates).any(was => was.card == card)

  // This card gets exactly the extra time, and nobody else gets any.
  claim every i, was in old @delegates {
    @delegates[i].allowance == was.allowance + if was.card == card { extra } else { 0 }
      and @delegates[i].role == was.role
  }

  @delegates[@holder_of(card)].allowance += extra
}
