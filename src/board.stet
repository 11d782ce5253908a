// What a console shows, as a list of lines.
import ./chamber { Chamber }
import ./delegate { Card, Side }

pub data Row { card: Card, side: Side, desk: Int? }

pub type Line = card(Row)

pub fn lines(chamber: Chamber) -> List<Line> {
  chamber.delegates.map(delegate => Line.card(Row {
    card: delegate.card,
    side: delegate.side,
    desk: delegate.desk,
  }))
}

pub fn Line.render(self) -> Text {
  match self {
    :card(row) => row.render()
  }
}

fn Row.render(self) -> Text {
  var text = "card {@card} side={@side.name}"
  if @desk is some(desk) { text.add(" desk={desk}") }
  text
}
