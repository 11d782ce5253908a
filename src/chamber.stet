// The chamber and its rules. Nothing here waits or reads a clock, and other modules can only change
// a Chamber through its methods. A method that refuses a command changes nothing.
part cards, queue

import ./delegate { Card, Delegate, Side }

pub const max_cards = 1000

pub type DeskCount = Int where 1 <= it <= max_cards

pub data Setup {
  desks: DeskCount,  // Desks are numbered from 1.
}

// Why a command was refused. The client is sent the case's name.
pub type Refusal =
  | card_exists
  | too_many_cards
  | no_such_card
  | no_such_desk
  | card_in_use
  | desk_in_use
  | no_card
  | already_waiting
  | not_waiting

pub type Chamber {
  pub readonly setup: Setup,

  // Delegates are never removed or reordered, so an index identifies one.
  pub readonly delegates: List<Delegate> = [],
  next_ticket: Size = 0,
  side_in_turn: Side = :government,  // The side that's called next, if it has anyone ready.
}
  // A new request goes behind those that were made before it.
  claim every delegate in @delegates {
    if delegate.ticket is some(ticket) { ticket < @next_ticket }
  }

  // A desk holds one card at most.
  claim every i in 0..@delegates.size {
    every j in 0..@delegates.size {
      i == j or @delegates[i].desk is none or @delegates[i].desk != @delegates[j].desk
    }
  }

pub fn Chamber.new(setup: Setup) -> Chamber { Chamber { setup } }

fn Chamber.holder_of(self, card: Card) -> Size {
  @delegates.find_where(delegate => delegate.card == card) else fail Refusal.no_such_card
}

fn Chamber.occupant_of(self, desk: Int) -> Size {
  @check_desk(desk)
  @delegates.find_where(delegate => delegate.desk == desk) else fail Refusal.no_card
}

fn Chamber.check_desk(self, desk: Int) {
  if not 1 <= desk <= @setup.desks { fail Refusal.no_such_desk }
}
