// A delegate, and the words that describe one.

const max_card_size = 32

// The name on a card. Replies print it as one word, so it has no spaces or control characters.
pub type Card = Text where is_card(it)

fn is_card(name: Str) -> Bool {
  1 <= name.size <= max_card_size
    and name[0] is 'a'..='z' | '0'..='9'
    and name.bytes.all(byte => byte is 'a'..='z' | '0'..='9' | '-' | '_')
}

// A length of time, or a time since the server started.
pub type Millis = Size

// Time that's given to a delegate, in milliseconds: from a second to a day.
pub type Grant = Int where 1000 <= it <= 86_400_000

// How long a speech may be, how long before its end the warning comes on, and how much of each end
// is protected from interjections.
pub data Timing { limit: Grant, warn: Millis, protect: Millis }
  where warn <= limit and protect <= limit

pub type Side = government | opposition | crossbench

// The order in which the sides take turns.
pub table following(side: Side) -> Side {
  :government => :opposition
  :opposition => :crossbench
  :crossbench => :government
}

// One speech, from the chair's call until it ends. Its clock is its speaker's.
pub data Speech {
  called_at: ProofOnly<Millis>,
  used_when_called: Millis,       // What its speaker's clock read when it began.
  timing: Timing?,                // The timing that was in force then.
  grace: Millis = 0,              // What the chair has added to its limit.
  interjections_taken: Size = 0,  // How many offers its speaker has accepted.
}

// What a delegate is doing now. Their place in the queue is separate from this. A speaker stays
// `speaking` while an interjection has them paused.
// `to` is the index of the speaker whom they want to interrupt, or are interrupting.
pub type Role =
  | listening
  | speaking(Speech)
  | offering(to: Size)
  | interjecting(to: Size, until: Millis)

pub data Delegate {
  card: Card,
  side: Side,
  desk: Int? = none,  // The desk that the card is in.
  role: Role = :listening,
  used: Millis = 0,
  allowance: Millis,  // For the whole debate, however many turns they take.
  turns: Size = 0,    // How many times the chair has called them.

  // They have one while they're in the queue. Later requests get higher ones.
  ticket: Size? = none,
}

// Returns what the speaker's clock will read when time ends the speech.
pub fn Speech.cutoff(self, speaker: Delegate) -> Millis {
  timing = @timing else return speaker.allowance
  min(@used_when_called + timing.limit + @grace, speaker.allowance)
}

pub fn Speech.has_warning(self, speaker: Delegate) -> Bool {
  @timing is some(timing) and @cutoff(speaker) - speaker.used <= timing.warn
}

pub fn Speech.is_protected(self, speaker: Delegate) -> Bool {
  timing = @timing else return false
  speaker.used - @used_when_called < timing.protect
    or @cutoff(speaker) - speaker.used <= timing.protect
}

// Returns how long the speaker's clock can run before the speech ends, or its warning or its
// protection may change.
pub fn Speech.time_until_change(self, speaker: Delegate) -> Millis {
  remaining = @cutoff(speaker) - speaker.used
  timing = @timing else return remaining
  spoken = speaker.used - @used_when_called
  var soonest = remaining
  if spoken < timing.protect { soonest = min(soonest, timing.protect - spoken) }
  if remaining > timing.protect { soonest = min(soonest, remaining - timing.protect) }
  if remaining > timing.warn { soonest = min(soonest, remaining - timing.warn) }
  soonest
}

pub fn Delegate.takes_interjections(self) -> Bool {
  @role is :speaking(speech) and not speech.is_protected(self)
}

// Whether the chair could call them now. A delegate whose card is out keeps their place, but has no
// microphone to speak into.
pub fn Delegate.is_ready(self) -> Bool { @ticket is not none and @desk is not none }

// Whether both are in one side's queue, and `one` has had fewer turns, or as many and asked
// earlier.
pub spec fn is_ahead(one: Delegate, other: Delegate) -> Bool {
  one.side == other.side
    and one.ticket is some(mine)
    and other.ticket is some(theirs)
    and (one.turns < other.turns or (one.turns == other.turns and mine < theirs))
}

// Returns the speaker that they're interjecting on, or have offered to.
pub fn Delegate.addressee(self) -> Size? {
  match @role {
    :listening | :speaking(_) => none
    :offering(to) | :interjecting(to, _) => to
  }
}
