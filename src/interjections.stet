// Interjections. A delegate offers one to a speaker, who accepts or declines it. It isn't a turn,
// and costs neither of them any of their allowance. The interjector borrows the speaker's channel.
part of chamber

// The speaker's desk can be left out if there's only one speaker.
pub fn Chamber.offer_interjection(edit self, desk: Int, speaker_desk: Int?) {
  // Any listener at a desk can make an offer to any speaker who isn't in protected time.
  claim succeeds
    == ((old @delegates).any(was => was.desk == desk and was.role is :listening)
      and any speaker in 0..@delegates.size {
        is_meant(old @delegates, speaker, :speaking, speaker_desk)
          and not is_in_protected_time(old @delegates[speaker])
      })

  claim if succeeds {
    every i, was in old @delegates {
      if was.desk == desk {
        @delegates[i].role is :offering(speaker)
          and is_meant(old @delegates, speaker, :speaking, speaker_desk)
      } else {
        @delegates[i] == was
      }
    }
  }

  occupant = @occupant_of(desk)
  match @delegates[occupant].role {
    :listening => {}
    :offering(_) => fail Refusal.already_offering
    :speaking | :interjecting(_, _) => fail Refusal.already_speaking
  }

  speaker = @choose(:speaking, speaker_desk) else fail Refusal.no_speaker
  if @delegates[speaker].is_protected() { fail Refusal.protected_time }
  @delegates[occupant].role = :offering(speaker)
}

// The offerer's desk can be left out if the speaker has only one offer.
pub fn Chamber.accept_interjection(edit self, desk: Int, offerer_desk: Int?) {
  // Someone who made an offer to this desk's speaker gets the full time.
  claim if succeeds {
    any i in 0..@delegates.size {
      old @delegates[i].role is :offering(speaker)
        and @delegates[speaker].desk == desk
        and @delegates[i].role is :interjecting(to, until)
        and to == speaker
        and until == @now + @setup.interjection
    }
  }

  // An offer can be accepted unless the speaker is interrupted already, or has had their number.
  claim succeeds == any i in 0..@delegates.size {
    is_answered(old @delegates, i, desk, offerer_desk)
      and old @delegates[i].role is :offering(speaker)
      and not is_interrupted(old @delegates, speaker)
      and old @delegates[speaker].interjections_taken < @setup.max_interjections
  }

  // Accepting one offer counts as one for this speaker, and lets in nobody else.
  claim every i, was in old @delegates {
    if succeeds and was.desk == desk {
      @delegates[i] == Delegate { ..was, interjections_taken: was.interjections_taken + 1 }
    } else {
      is_answered(old @delegates, i, desk, offerer_desk) or @delegates[i] == was
    }
  }

  speaker = @speaker_at(desk)
  offerer = @choose(:offering(speaker), offerer_desk) else fail Refusal.no_offer
  if not @is_clock_running(speaker) { fail Refusal.already_interrupted }
  if @delegates[speaker].interjections_taken >= @setup.max_interjections {
    fail Refusal.too_many_interjections
  }

  @delegates[speaker].interjections_taken += 1
  @delegates[offerer].role = :interjecting(speaker, @now + @setup.interjection)
}

pub fn Chamber.decline_interjection(edit self, desk: Int, offerer_desk: Int?) {
  // A speaker can always turn an offer down, and that's all that changes.
  claim succeeds
    == any i in 0..@delegates.size { is_answered(old @delegates, i, desk, offerer_desk) }
  claim every i, was in old @delegates {
    @delegates[i]
      == if is_answered(old @delegates, i, desk, offerer_desk) {
        Delegate { ..was, role: :listening }
      } else {
        was
      }
  }

  speaker = @speaker_at(desk)
  offerer = @choose(:offering(speaker), offerer_desk) else fail Refusal.no_offer
  @delegates[offerer].role = :listening
}

// Whether a command means this delegate: they have the role, and they're at the desk that it names,
// or it names none and nobody else has the role.
spec fn is_meant(delegates: [Delegate], index: Int, role: Role, desk: Int?) -> Bool {
  0 <= index < delegates.size
    and delegates[index].role == role
    and if desk is none {
      every i, other in delegates { i == index or other.role != role }
    } else {
      delegates[index].desk == desk
    }
}

// Whether an answer from the speaker at `desk` is for this delegate's offer.
spec fn is_answered(delegates: [Delegate], index: Int, desk: Int, offerer_desk: Int?) -> Bool {
  0 <= index < delegates.size
    and delegates[index].role is :offering(speaker)
    and speaker < delegates.size
    and delegates[speaker].desk == desk
    and is_meant(delegates, index, delegates[index].role, offerer_desk)
}

fn Chamber.speaker_at(self, desk: Int) -> Size {
  occupant = @occupant_of(desk)
  if @delegates[occupant].role is not :speaking { fail Refusal.not_speaking }
  occupant
}

// Returns the delegate at `desk` if they have this role, or with no desk, the only one who has it.
fn Chamber.choose(self, role: Role, desk: Int?) -> Size? {
  claim if succeeds and result is some(chosen) {
    is_meant(@delegates, chosen, role, desk)
  } else {
    every i in 0..@delegates.size { not is_meant(@delegates, i, role, desk) }
  }

  if desk is some(named) {
    occupant = @occupant_of(named)
    return if @delegates[occupant].role == role { occupant } else { none }
  }

  if @delegates.count(delegate => delegate.role == role) > 1 { fail Refusal.which_desk }
  @delegates.find_where(delegate => delegate.role == role)
}

// Ends the offers and interjections whose speakers no longer have the floor, or are now protected.
fn end_lapsed_interjections(edit delegates: List<Delegate>) {
  proved require every delegate in delegates {
    if delegate.addressee() is some(to) { to < delegates.size }
  }

  claim delegates.size == old delegates.size
  claim every i, was in old delegates {
    if was.addressee() is some(to)
        and (old delegates[to].role is not :speaking or is_in_protected_time(old delegates[to])) {
      delegates[i] == Delegate { ..was, role: :listening }
    } else {
      delegates[i] == was
    }
  }

  for index in 0..delegates.size {
    if delegates[index].addressee() is some(to) and not delegates[to].takes_interjections() {
      delegates[index].role = :listening
    }
  }
}
