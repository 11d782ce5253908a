// The chamber and its rules. Nothing here waits or reads a clock, and other modules can only change
// a Chamber through its methods.
import ./delegate { Card, Delegate, Side }

pub const max_cards = 1000

// Why a command was refused. The client is sent the case's name.
pub type Refusal = card_exists | too_many_cards

pub type Chamber {
  // Delegates are never removed or reordered, so an index identifies one.
  pub readonly delegates: List<Delegate> = [],
}

pub fn Chamber.new() -> Chamber { Chamber {} }

pub fn Chamber.issue_card(edit self, card: Card, side: Side) {
  if @delegates.any(delegate => delegate.card == card) { fail Refusal.card_exists }
  if @delegates.size >= max_cards { fail Refusal.too_many_cards }
  @delegates.push(Delegate { card, side })
}
