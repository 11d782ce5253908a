// What a console shows, as a list of lines. A line stays equal while time merely passes.
import ./chamber { Chamber }
import ./delegate { Card, Delegate, Millis, Side }

pub type Light = off | waiting | speaking | paused | offering | interjecting

// A running clock is given by the time at which it would have read zero.
pub type Stopwatch = stopped(used: Millis) | running(zero_at: Int)

pub data Row {
  card: Card,
  side: Side,
  desk: Int?,
  light: Light,
  to: Card?,       // The speaker that an offer or an interjection is for.
  until: Millis?,  // When an interjection will be cut off.
  place: Size?,    // In their side's queue, from 1.
  turns: Size,
  stopwatch: Stopwatch,
  allowance: Millis,
}

pub type Line = chair(is_on: Bool) | next(Card?) | card(Row)

pub fn lines(chamber: Chamber) -> List<Line> {
  next = chamber.next_speaker().map(index => chamber.delegates[index].card)
  var board: List<Line> = [:chair(chamber.chair_is_on), :next(next)]
  for index, place in places(chamber) { board.push(:card(row(chamber, index, place))) }

  board
}

// Returns the lines that are new or different. Lines keep their positions, and are never removed.
pub fn changes(before: [Line], after: [Line]) -> List<Line> {
  // **Events.** Every line that changed is reported, and no line that didn't.
  claim every i, line in after { (i < before.size and before[i] == line) or result.has(line) }
  claim every line in result {
    any i in 0..after.size { after[i] == line and (i >= before.size or before[i] != line) }
  }

  var changed = List<Line>()
  for i, line in after {
    if i >= before.size or before[i] != line { changed.push(line) }
  }

  changed
}

fn places(chamber: Chamber) -> List<Size?> {
  var found = List<Size?>.filled(chamber.delegates.size, none)
  for side in Side.all {
    for ahead, index in chamber.queue_of(side) { found[index] = ahead + 1 }
  }

  found
}

fn row(chamber: Chamber, index: Size, place: Size?) -> Row {
  delegate = chamber.delegates[index]
  is_running = chamber.is_clock_running(index)
  Row {
    card: delegate.card,
    side: delegate.side,
    desk: delegate.desk,
    light: light(delegate, is_running),
    to: delegate.addressee().map(speaker => chamber.delegates[speaker].card),
    until: if delegate.role is :interjecting(_, until) { until } else { none },
    place,
    turns: delegate.turns,
    stopwatch: if is_running {
      :running(chamber.now - delegate.used)
    } else {
      :stopped(delegate.used)
    },
    allowance: delegate.allowance,
  }
}

fn light(delegate: Delegate, is_clock_running: Bool) -> Light {
  match delegate.role {
    :listening => if delegate.ticket is none { :off } else { :waiting }
    :speaking => if is_clock_running { :speaking } else { :paused }
    :offering(_) => :offering
    :interjecting(_, _) => :interjecting
  }
}

pub fn Line.render(self, now: Millis) -> Text {
  match self {
    :chair(is_on) => if is_on { "chair on" } else { "chair off" }
    :next(card) => if card is some(name) { "next {name}" } else { "next -" }
    :card(row) => row.render(now)
  }
}

fn Row.render(self, now: Millis) -> Text {
  used = match @stopwatch {
    :stopped(reading) => Int(reading)
    :running(zero_at) => now - zero_at
  }

  var text = "card {@card} side={@side.name}"
  if @desk is some(desk) { text.add(" desk={desk}") }
  text.add(" light={@light.name}")
  if @to is some(speaker) { text.add(" to={speaker}") }
  if @until is some(until) { text.add(" until={until}") }
  if @place is some(place) { text.add(" place={place}") }
  text.add(" turns={@turns} used={used} left={@allowance - used}")
  text
}
