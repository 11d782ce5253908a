// What a console shows, as a list of lines. A line stays equal while time merely passes.
import ./chamber {
  Chamber, count_open_microphones, is_in_protected_time, is_in_warning_time, is_interrupted,
  is_making_timed_speech, is_microphone_open, microphones_keep_to_the_limit, remaining_time,
}
import ./delegate { Card, Delegate, Millis, Side, Timing, is_ahead }

pub type Light = off | waiting | speaking | paused | offering | interjecting

// A running clock is given by the time at which it would have read zero.
pub type Stopwatch = stopped(used: Millis) | running(zero_at: Int)

// A timed speech's end is given as a reading of the speaker's stopwatch, which time doesn't change.
pub data Countdown { cutoff: Millis, has_warning: Bool, is_protected: Bool }

pub data Row {
  card: Card,
  side: Side,
  desk: Int?,
  light: Light,
  to: Card?,       // The speaker that an offer or an interjection is for.
  until: Millis?,  // When an interjection will be cut off.
  place: Size?,    // In their side's queue, from 1.
  turns: Size,
  stopwatch: Stopwatch,
  allowance: Millis,
  countdown: Countdown?,  // Only during a timed speech.
}

pub type Line = chair(is_on: Bool) | next(card: Card?, timing: Timing?) | card(Row)

pub fn lines(chamber: Chamber) -> List<Line> {
  claim result.size == 2 + chamber.delegates.size and result[0] == :chair(chamber.chair_is_on)
  claim result[1] is :next(announced, timing)
    and timing == chamber.timing
    and if chamber.next_speaker() is some(next) {
      announced == chamber.delegates[next].card
    } else {
      announced is none
    }

  claim every i in 0..chamber.delegates.size {
    result[2 + i] is :card(row) and shows(chamber, i, row)
  }

  claim has_layout_of(result, chamber)

  // **The limit.** The board never shows more open microphones than there are channels.
  claim result.count(line => shows_open_microphone(line)) <= chamber.setup.microphones

  // **Places.** Whoever is announced has the best place on their side, of those who are at a desk.
  claim every line in result {
    if line is :card(row) and result[1] == :next(row.card, chamber.timing) {
      row.place is some(place) and every other in result {
        if other is :card(rival)
            and rival.side == row.side
            and rival.desk is not none
            and rival.place is some(theirs) {
          place < theirs or rival.card == row.card
        }
      }
    }
  }

  next = chamber.next_speaker().map(index => chamber.delegates[index].card)
  var board: List<Line> = [:chair(chamber.chair_is_on), :next(next, chamber.timing)]
  spec heading = board
  for index, place in places(chamber) {
    invariant board.size == 2 + index and board[0] == heading[0] and board[1] == heading[1]
    invariant every i in 0..index { board[2 + i] is :card(shown) and shows(chamber, i, shown) }
    invariant board.count(line => shows_open_microphone(line))
      == Int(chamber.chair_is_on)
        + range_list(0, index).count(i => is_microphone_open(chamber.delegates, i))

    board.push(:card(row(chamber, index, place)))
  }

  proof microphones_keep_to_the_limit(chamber)
  board
}

// Whether a row tells the truth about a delegate.
spec fn shows(chamber: Chamber, index: Int, row: Row) -> Bool {
  if not 0 <= index < chamber.delegates.size { return false }
  delegate = chamber.delegates[index]
  is_paused = is_interrupted(chamber.delegates, index)
  has_right_light = match row.light {
    :off => delegate.role is :listening and delegate.ticket is none
    :waiting => delegate.role is :listening and delegate.ticket is not none
    :speaking => delegate.role is :speaking(_) and not is_paused
    :paused => delegate.role is :speaking(_) and is_paused
    :offering => delegate.role is :offering(_)
    :interjecting => delegate.role is :interjecting(_, _)
  }

  has_right_clock = match row.stopwatch {
    :running(zero_at) => row.light is :speaking and chamber.now - zero_at == delegate.used
    :stopped(used) => row.light is not :speaking and used == delegate.used
  }

  has_right_addressee = match delegate.role {
    :listening | :speaking(_) => row.to is none and row.until is none
    :offering(to) => row.to == chamber.delegates[to].card and row.until is none
    :interjecting(to, until) => row.to == chamber.delegates[to].card and row.until == until
  }

  has_right_countdown = if row.countdown is some(countdown) {
    is_making_timed_speech(delegate)
      and delegate.role is :speaking(speech)
      and countdown.cutoff - delegate.used == remaining_time(delegate, speech)
      and countdown.has_warning == is_in_warning_time(delegate)
      and countdown.is_protected == is_in_protected_time(delegate)
  } else {
    not is_making_timed_speech(delegate)
  }

  has_right_light
    and has_right_clock
    and has_right_addressee
    and has_right_countdown
    and is_place_of(chamber.delegates, delegate, row.place)
    and row.card == delegate.card
    and row.side == delegate.side
    and row.desk == delegate.desk
    and row.turns == delegate.turns
    and row.allowance == delegate.allowance
}

spec fn shows_open_microphone(line: Line) -> Bool {
  match line {
    :chair(is_on) => is_on
    :next(_, _) => false
    :card(row) => row.light is :speaking | :interjecting
  }
}

// Whether two lines are about the same thing, so that a console draws one in place of the other.
pub spec fn has_same_subject(one: Line, other: Line) -> Bool {
  match one {
    :chair(_) => other is :chair(_)
    :next(_, _) => other is :next(_, _)
    :card(row) => other is :card(theirs) and theirs.card == row.card
  }
}

// What a console shows if it begins with `board`, and then gets `events`. Each replaces the line
// that has its subject, or is added at the end.
pub spec fn followed(board: [Line], events: [Line]) -> [Line] {
  event = events.last() else return board
  shown = followed(board, events[..events.size - 1])
  if shown.find_where(line => has_same_subject(line, event)) is some(at) {
    shown.with_item_at(at, event)
  } else {
    shown + [event]
  }
}

pub proof fn following_in_two_parts(board: [Line], first: [Line], rest: [Line]) {
  claim followed(board, first + rest) == followed(followed(board, first), rest)
}

// Whether each subject has one line in `after`, at the position that it had in `before`, if any.
pub spec fn is_continued_by(before: [Line], after: [Line]) -> Bool {
  before.size <= after.size
    and every i, line in before { has_same_subject(line, after[i]) }
    and every later in 0..after.size {
      every earlier in 0..later { not has_same_subject(after[earlier], after[later]) }
    }
}

// Whether a board could have been this chamber's: it lists the same cards, or the first of them.
pub spec fn has_layout_of(board: [Line], chamber: Chamber) -> Bool {
  2 <= board.size <= 2 + chamber.delegates.size
    and board[0] is :chair(_)
    and board[1] is :next(_, _)
    and every i in 2..board.size {
      board[i] is :card(row) and row.card == chamber.delegates[i - 2].card
    }
}

// Returns the lines that are new or different. Lines keep their positions, and are never removed.
pub fn changes(before: [Line], after: [Line]) -> List<Line> {
  // **Events.** Every line that changed is reported, and no line that didn't.
  claim every i, line in after { (i < before.size and before[i] == line) or result.has(line) }
  claim every line in result {
    any i in 0..after.size { after[i] == line and (i >= before.size or before[i] != line) }
  }

  claim if is_continued_by(before, after) { followed(before, result) == after }

  var changed = List<Line>()
  for i, line in after {
    invariant if is_continued_by(before, after) {
      followed(before, changed) == after[..i] + before[min(i, before.size)..]
    }

    if i >= before.size or before[i] != line { changed.push(line) }
  }

  changed
}

// A place is one more than the number who are ahead. Only those who are waiting have one.
spec fn is_place_of(delegates: [Delegate], delegate: Delegate, place: Size?) -> Bool {
  if delegate.ticket is none { return place is none }
  place is some(number) and number == 1 + delegates.count(other => is_ahead(other, delegate))
}

fn places(chamber: Chamber) -> List<Size?> {
  claim result.size == chamber.delegates.size
  claim every i, delegate in chamber.delegates {
    is_place_of(chamber.delegates, delegate, result[i])
  }

  var found = List<Size?>.filled(chamber.delegates.size, none)
  for done, side in Side.all {
    invariant every i, delegate in chamber.delegates {
      if Int(delegate.side) < done {
        is_place_of(chamber.delegates, delegate, found[i])
      } else {
        found[i] is none
      }
    }

    queue = chamber.queue_of(side)
    spec earlier = found
    for ahead, index in queue {
      invariant every i in 0..found.size { queue.has(i) or found[i] == earlier[i] }
      invariant every k in 0..ahead { found[queue[k]] is some(place) and place == k + 1 }

      found[index] = ahead + 1
    }
  }

  found
}

fn row(chamber: Chamber, index: Size, place: Size?) -> Row {
  proved require index < chamber.delegates.size
  claim if is_place_of(chamber.delegates, chamber.delegates[index], place) {
    shows(chamber, index, result)
  }

  delegate = chamber.delegates[index]
  is_running = chamber.is_clock_running(index)
  Row {
    card: delegate.card,
    side: delegate.side,
    desk: delegate.desk,
    light: light(delegate, is_running),
    to: delegate.addressee().map(speaker => chamber.delegates[speaker].card),
    until: if delegate.role is :interjecting(_, until) { until } else { none },
    place,
    turns: delegate.turns,
    stopwatch: if is_running {
      :running(chamber.now - delegate.used)
    } else {
      :stopped(delegate.used)
    },
    allowance: delegate.allowance,
    countdown: countdown(delegate),
  }
}

fn countdown(delegate: Delegate) -> Countdown? {
  :speaking(speech) = delegate.role else return none
  if speech.timing is none { return none }
  Countdown {
    cutoff: speech.cutoff(delegate),
    has_warning: speech.has_warning(delegate),
    is_protected: speech.is_protected(delegate),
  }
}

fn light(delegate: Delegate, is_clock_running: Bool) -> Light {
  match delegate.role {
    :listening => if delegate.ticket is none { :off } else { :waiting }
    :speaking(_) => if is_clock_running { :speaking } else { :paused }
    :offering(_) => :offering
    :interjecting(_, _) => :interjecting
  }
}

pub fn Line.render(self, now: Millis) -> Text {
  match self {
    :chair(is_on) => if is_on { "chair on" } else { "chair off" }
    :next(card, timing) => render_next(card, timing)
    :card(row) => row.render(now)
  }
}

fn render_next(card: Card?, timing: Timing?) -> Text {
  text: Text = if card is some(name) { "next {name}" } else { "next -" }
  Timing { limit, warn, protect } = timing else return text
  "{text} limit={limit} warn={warn} protect={protect}"
}

fn Row.render(self, now: Millis) -> Text {
  used = match @stopwatch {
    :stopped(reading) => Int(reading)
    :running(zero_at) => now - zero_at
  }

  var text = "card {@card} side={@side.name}"
  if @desk is some(desk) { text.add(" desk={desk}") }
  text.add(" light={@light.name}")
  if @to is some(speaker) { text.add(" to={speaker}") }
  if @until is some(until) { text.add(" until={until}") }
  if @place is some(place) { text.add(" place={place}") }
  text.add(" turns={@turns} used={used} left={@allowance - used}")
  if @countdown is some(countdown) {
    text.add(" remaining={countdown.cutoff - used}")
    if countdown.has_warning { text.add(" warning=on") }
    if countdown.is_protected { text.add(" protected=on") }
  }

  text
}
