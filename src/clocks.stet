// The passing of time.
part of chamber

pub fn Chamber.is_clock_running(self, index: Size) -> Bool { @delegates[index].role is :speaking }

// Moves on to `time`, or to the first moment before it at which someone's time runs out. Stopping
// there lets the caller record when each microphone closed, however long nobody has asked.
pub fn Chamber.step_toward(edit self, time: Millis) {
  require @now < time
  claim old @now < @now <= time

  // **Clocks.** A speaker is charged for exactly the time that passed, and nobody else for any.
  claim @delegates.size == old @delegates.size
  claim every i, was in old @delegates {
    @delegates[i] == Delegate {
      ..was,
      used: was.used + if was.role is :speaking { @now - old @now } else { 0 },
      role: @delegates[i].role,
    }
  }

  // Time takes the floor only from those who have none left.
  claim every i, was in old @delegates {
    (@delegates[i].role is :speaking)
      == (was.role is :speaking and @delegates[i].used < was.allowance)
  }

  elapsed = @time_until_change(time - @now)
  @delegates = List.filled_by(@delegates.size, index => @delegate_after(index, elapsed))
  @now += elapsed
}

// Returns how long it is until someone's time runs out, or `limit` if that's sooner.
fn Chamber.time_until_change(self, limit: Millis) -> Millis {
  var soonest = limit
  for index, delegate in @delegates {
    if @is_clock_running(index) { soonest = min(soonest, delegate.allowance - delegate.used) }
  }

  soonest
}

fn Chamber.delegate_after(self, index: Size, elapsed: Millis) -> Delegate {
  var delegate = copy @delegates[index]
  if @is_clock_running(index) {
    delegate.used += elapsed
    if delegate.used == delegate.allowance { delegate.role = :listening }
  }

  delegate
}

pub fn Chamber.extend_allowance(edit self, card: Card, extra: Grant) {
  @delegates[@holder_of(card)].allowance += extra
}
