// Interjections. A delegate offers one to a speaker, who accepts or declines it. It isn't a turn,
// and costs neither of them any of their allowance. The interjector borrows the speaker's channel.
part of chamber

// The speaker's desk can be left out if there's only one speaker.
pub fn Chamber.offer_interjection(edit self, desk: Int, speaker_desk: Int?) {
  // Any listener at a desk can make an offer to any speaker who isn't in protected time.
  claim succeeds
    == ((old @delegates).any(was => was.desk == desk and was.role is :listening)
      and any speaker in 0..@delegates.size {
        is_meant(old @delegates, speaker, :speaker, speaker_desk)
          and not is_in_protected_time(old @delegates[speaker])
      })

  claim if succeeds {
    every i, was in old @delegates {
      if was.desk == desk {
        @delegates[i].role is :offering(speaker)
          and is_meant(old @delegates, speaker, :speaker, speaker_desk)
      } else {
        @delegates[i] == was
      }
    }
  }

  occupant = @occupant_of(desk)
  match @delegates[occupant].role {
    :listening => {}
    :offering(_) => fail Refusal.already_offering
    :speaking(_) | :interjecting(_, _) => fail Refusal.already_speaking
  }

  speaker = @choose(:speaker, speaker_desk) else fail Refusal.no_speaker
  if not @delegates[speaker].takes_interjections() { fail Refusal.protected_time }
  @delegates[occupant].role = :offering(speaker)
}

// The offerer's desk can be left out if the speaker has only one offer.
pub fn Chamber.accept_interjection(edit self, desk: Int, offerer_desk: Int?) {
  // Someone who made an offer to this desk's speaker gets the full time.
  claim if succeeds {
    any i in 0..@delegates.size {
      old @delegates[i].role is :offering(speaker)
        and @delegates[speaker].desk == desk
        and @delegates[i].role is :interjecting(to, until)
        and to == speaker
        and until == @now + @setup.interjection
    }
  }

  // An offer can be accepted unless the speaker is interrupted already, or has had their number.
  claim succeeds == any i in 0..@delegates.size {
    is_answered(old @delegates, i, desk, offerer_desk)
      and old @delegates[i].role is :offering(speaker)
      and not is_interrupted(old @delegates, speaker)
      and old @delegates[speaker].role is :speaking(speech)
      and speech.interjections_taken < @setup.max_interjections
  }

  // Accepting one offer counts as one for this speaker, and lets in nobody else.
  claim every i, was in old @delegates {
    if succeeds and was.desk == desk {
      was.role is :speaking(speech)
        and @delegates[i] == Delegate {
          ..was,
          role: :speaking(Speech { ..speech, interjections_taken: speech.interjections_taken + 1 }),
        }
    } else {
      is_answered(old @delegates, i, desk, offerer_desk) or @delegates[i] == was
    }
  }

  (speaker, speech) = @speaker_at(desk)
  offerer = @choose(:offerer(speaker), offerer_desk) else fail Refusal.no_offer
  if not @is_clock_running(speaker) { fail Refusal.already_interrupted }
  if speech.interjections_taken >= @setup.max_interjections { fail Refusal.too_many_interjections }

  @delegates[speaker].role =
    :speaking(Speech { ..speech, interjections_taken: speech.interjections_taken + 1 })
  @delegates[offerer].role = :interjecting(speaker, @now + @setup.interjection)
}

pub fn Chamber.decline_interjection(edit self, desk: Int, offerer_desk: Int?) {
  // A speaker can always turn an offer down, and that's all that changes.
  claim succeeds
    == any i in 0..@delegates.size { is_answered(old @delegates, i, desk, offerer_desk) }
  claim every i, was in old @delegates {
    @delegates[i]
      == if is_answered(old @delegates, i, desk, offerer_desk) {
        Delegate { ..was, role: :listening }
      } else {
        was
      }
  }

  (speaker, _) = @speaker_at(desk)
  offerer = @choose(:offerer(speaker), offerer_desk) else fail Refusal.no_offer
  @delegates[offerer].role = :listening
}

// Whom a command's second desk stands for: a speaker, or someone with an offer to this speaker.
type Party = speaker | offerer(to: Size)

spec fn is_party(delegate: Delegate, party: Party) -> Bool {
  if party is :offerer(to) { delegate.role == :offering(to) } else { delegate.role is :speaking(_) }
}

// Whether a command means this delegate: they're such a party, and they're at the desk that it
// names, or it names none and nobody else is one.
spec fn is_meant(delegates: [Delegate], index: Int, party: Party, desk: Int?) -> Bool {
  0 <= index < delegates.size
    and is_party(delegates[index], party)
    and if desk is none {
      every i, other in delegates { i == index or not is_party(other, party) }
    } else {
      delegates[index].desk == desk
    }
}

// Whether an answer from the speaker at `desk` is for this delegate's offer.
spec fn is_answered(delegates: [Delegate], index: Int, desk: Int, offerer_desk: Int?) -> Bool {
  0 <= index < delegates.size
    and delegates[index].role is :offering(speaker)
    and speaker < delegates.size
    and delegates[speaker].desk == desk
    and is_meant(delegates, index, :offerer(speaker), offerer_desk)
}

// Returns the delegate at `desk` if they're such a party, or with no desk, the only one who is.
fn Chamber.choose(self, party: Party, desk: Int?) -> Size? {
  claim if succeeds and result is some(chosen) {
    is_meant(@delegates, chosen, party, desk)
  } else {
    every i in 0..@delegates.size { not is_meant(@delegates, i, party, desk) }
  }

  if desk is some(named) {
    occupant = @occupant_of(named)
    return if party.includes(@delegates[occupant]) { occupant } else { none }
  }

  if @delegates.count(delegate => party.includes(delegate)) > 1 { fail Refusal.which_desk }
  @delegates.find_where(delegate => party.includes(delegate))
}

fn Party.includes(self, delegate: Delegate) -> Bool {
  match self {
    :speaker => delegate.role is :speaking(_)
    :offerer(speaker) => delegate.role is :offering(to) and to == speaker
  }
}

// Ends the offers and interjections whose speakers no longer have the floor, or are now protected.
fn end_lapsed_interjections(edit delegates: List<Delegate>) {
  proved require every delegate in delegates {
    if delegate.addressee() is some(to) { to < delegates.size }
  }

  claim delegates.size == old delegates.size
  claim every i, was in old delegates {
    if was.addressee() is some(to)
        and (old delegates[to].role is not :speaking(_)
          or is_in_protected_time(old delegates[to])) {
      delegates[i] == Delegate { ..was, role: :listening }
    } else {
      delegates[i] == was
    }
  }

  for index in 0..delegates.size {
    if delegates[index].addressee() is some(to) and not delegates[to].takes_interjections() {
      delegates[index].role = :listening
    }
  }
}
