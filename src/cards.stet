// Issuing cards, and moving them between desks.
part of chamber

pub fn Chamber.issue_card(edit self, card: Card, side: Side) {
  claim succeeds
    == (old @delegates.size < max_cards and (old @delegates).all(was => was.card != card))

  // The new delegate is a first-time speaker with a whole allowance, and nobody else changes.
  claim if succeeds {
    @delegates
      == old @delegates + [Delegate { card, side, turns: 0, used: 0, allowance: @setup.allowance }]
  }

  if @delegates.any(delegate => delegate.card == card) { fail Refusal.card_exists }
  if @delegates.size >= max_cards { fail Refusal.too_many_cards }
  @delegates.push(Delegate { card, side, allowance: @setup.allowance })
}

pub fn Chamber.insert_card(edit self, desk: Int, card: Card) {
  // A card that's out can go in any free desk.
  claim succeeds
    == (1 <= desk <= @setup.desks
      and (old @delegates).all(delegate => delegate.desk != desk)
      and (old @delegates).any(delegate => delegate.card == card and delegate.desk is none))
  claim if succeeds {
    @delegates.any(delegate => delegate.card == card and delegate.desk == desk)
  }

  // **Following the card.** It brings its used time, its turns and its ticket with it.
  claim @delegates.size == old @delegates.size and @side_in_turn == old @side_in_turn
  claim every i, was in old @delegates {
    @delegates[i] == was or (was.card == card and @delegates[i] == Delegate { ..was, desk })
  }

  @check_desk(desk)
  holder = @holder_of(card)
  if @delegates[holder].desk is not none { fail Refusal.card_in_use }
  if @delegates.any(delegate => delegate.desk == desk) { fail Refusal.desk_in_use }
  @delegates[holder].desk = desk
}

// Removing a card also closes its microphone.
pub fn Chamber.remove_card(edit self, desk: Int) {
  claim succeeds
    == (1 <= desk <= @setup.desks and (old @delegates).any(delegate => delegate.desk == desk))

  // **Following the card.** It leaves the desk, and nobody's used time, turns or ticket changes.
  claim @delegates.size == old @delegates.size and @side_in_turn == old @side_in_turn
  claim every i, was in old @delegates {
    @delegates[i] == Delegate {
      ..was,
      desk: if succeeds and was.desk == desk { none } else { was.desk },
      role: role_after_silencing(old @delegates, was, desk),
    }
  }

  occupant = @occupant_of(desk)
  @delegates[occupant].role = :listening
  @delegates[occupant].desk = none
  end_lapsed_interjections(edit @delegates)
}
