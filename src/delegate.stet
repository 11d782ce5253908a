// A delegate, and the words that describe one.

const max_card_size = 32

// The name on a card. Replies print it as one word, so it has no spaces or control characters.
pub type Card = Text where is_card(it)

fn is_card(name: Str) -> Bool {
  1 <= name.size <= max_card_size
    and name[0] is 'a'..='z' | '0'..='9'
    and name.bytes.all(byte => byte is 'a'..='z' | '0'..='9' | '-' | '_')
}

// A length of time, or a time since the server started.
pub type Millis = Size

// Time that's given to a delegate, in milliseconds: from a second to a day.
pub type Grant = Int where 1000 <= it <= 86_400_000

// How long a speech may be, how long before its end the warning comes on, and how much of each end
// is protected from interjections.
pub data Timing { limit: Grant, warn: Millis, protect: Millis }
  where warn <= limit and protect <= limit

pub type Side = government | opposition | crossbench

pub table following(side: Side) -> Side {
  :government => :opposition
  :opposition => :crossbench
  :crossbench => :government
}

// What a delegate is doing now. Their place in the queue is separate from this. A speaker stays
// `speaking` while an interjection has them paused.
// `to` is the index of the speaker whom they want to interrupt, or are interrupting.
pub type Role = listening | speaking | offering(to: Size) | interjecting(to: Size, until: Millis)

pub data Delegate {
  card: Card,
  side: Side,
  desk: Int? = none,  // The desk that the card is in.
  role: Role = :listening,
  used: Millis = 0,
  allowance: Millis,              // For the whole debate, however many turns they take.
  turns: Size = 0,                // How many times the chair has called them.
  interjections_taken: Size = 0,  // How many offers they've accepted in their latest speech.
  // They have one while they're in the queue. Later requests get higher ones.
  ticket: Size? = none,

  // When their latest speech began, how much they had used by then, and the timing that it took.
  called_at: ProofOnly<Millis> = proof_only(0),
  used_when_called: Millis = 0,
  timing: Timing? = none,
  grace: Millis = 0,  // What the chair has added to that speech's limit.
}

// Returns none unless they're making a timed speech, paused or not.
pub fn Delegate.current_timing(self) -> Timing? {
  if @role is :speaking { @timing } else { none }
}

// Returns what their clock will read when time ends their speech.
pub fn Delegate.cutoff(self) -> Millis {
  timing = @timing else return @allowance
  min(@used_when_called + timing.limit + @grace, @allowance)
}

pub fn Delegate.has_warning(self) -> Bool {
  @current_timing() is some(timing) and @cutoff() - @used <= timing.warn
}

pub fn Delegate.is_protected(self) -> Bool {
  timing = @current_timing() else return false
  @used - @used_when_called < timing.protect or @cutoff() - @used <= timing.protect
}

pub fn Delegate.takes_interjections(self) -> Bool { @role is :speaking and not @is_protected() }

// Returns how long a speaker's clock can run before their speech ends, or their warning or their
// protection may change.
pub fn Delegate.time_until_change(self) -> Millis {
  remaining = @cutoff() - @used
  timing = @timing else return remaining
  spoken = @used - @used_when_called
  var soonest = remaining
  if spoken < timing.protect { soonest = min(soonest, timing.protect - spoken) }
  if remaining > timing.protect { soonest = min(soonest, remaining - timing.protect) }
  if remaining > timing.warn { soonest = min(soonest, remaining - timing.warn) }
  soonest
}

// Whether the chair could call them now. A delegate whose card is out keeps their place, but has no
// microphone to speak into.
pub fn Delegate.is_ready(self) -> Bool { @ticket is not none and @desk is not none }

// Whether both are in one side's queue, and `one` has had fewer turns, or as many and asked
// earlier.
pub spec fn is_ahead(one: Delegate, other: Delegate) -> Bool {
  one.side == other.side
    and one.ticket is some(mine)
    and other.ticket is some(theirs)
    and (one.turns < other.turns or (one.turns == other.turns and mine < theirs))
}

// Returns the speaker that they're interjecting on, or have offered to.
pub fn Delegate.addressee(self) -> Size? {
  match @role {
    :listening | :speaking => none
    :offering(to) | :interjecting(to, _) => to
  }
}
