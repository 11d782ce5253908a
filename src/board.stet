// What a console shows, as a list of lines.
import ./chamber { Chamber }
import ./delegate { Card, Delegate, Side }

pub type Light = off | waiting

pub data Row {
  card: Card,
  side: Side,
  desk: Int?,
  light: Light,
  place: Size?,  // In their side's queue, from 1.
  turns: Size,
}

pub type Line = next(Card?) | card(Row)

pub fn lines(chamber: Chamber) -> List<Line> {
  var board: List<Line> = [:next(chamber.next_speaker().map(next => chamber.delegates[next].card))]
  for index, place in places(chamber) { board.push(:card(row(chamber, index, place))) }

  board
}

fn places(chamber: Chamber) -> List<Size?> {
  var found = List<Size?>.filled(chamber.delegates.size, none)
  for side in Side.all {
    for ahead, index in chamber.queue_of(side) { found[index] = ahead + 1 }
  }

  found
}

fn row(chamber: Chamber, index: Size, place: Size?) -> Row {
  delegate = chamber.delegates[index]
  Row {
    card: delegate.card,
    side: delegate.side,
    desk: delegate.desk,
    light: if delegate.ticket is none { :off } else { :waiting },
    place,
    turns: delegate.turns,
  }
}

pub fn Line.render(self) -> Text {
  match self {
    :next(card) => if card is some(name) { "next {name}" } else { "next -" }
    :card(row) => row.render()
  }
}

fn Row.render(self) -> Text {
  var text = "card {@card} side={@side.name}"
  if @desk is some(desk) { text.add(" desk={desk}") }
  text.add(" light={@light.name}")
  if @place is some(place) { text.add(" place={place}") }
  text.add(" turns={@turns}")
  text
}
