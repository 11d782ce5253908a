// A slow, plain chamber, written from README.md's words. It calls none of the real code. It keeps
// its queues as lists, and time passes one second at a time.

pub const desks = 5
pub const allowance_seconds = 12
pub const interjection_seconds = 3
pub const sides: List<Text> = ["government", "opposition", "crossbench"]

data Person { side: Text, turns: Int = 0, used: Int = 0, left: Int = allowance_seconds }
data Interjection { speaker: Text, left: Int }
data Timer { limit: Int, warn: Int, protect: Int, spoken: Int = 0 }

pub type Model {
  microphones: Int,
  max_interjections: Int,
  pub readonly seconds: Int = 0,
  is_chair_on: Bool = false,
  timing: Timer? = none,
  people: Map<Text, Person> = Map(),
  seats: Map<Int, Text> = Map(),
  queue: List<Text> = [],
  last_side: Text = "crossbench",
  floor: List<Text> = [],
  timers: Map<Text, Timer> = Map(),  // For the timed speeches that are going on.
  offers: Map<Text, Text> = Map(),
  interjections: Map<Text, Interjection> = Map(),
  accepted_by: List<Text> = [],  // A speaker's card, for each offer accepted in a current speech.
}

pub fn Model.new(microphones: Int, max_interjections: Int) -> Model {
  Model { microphones, max_interjections }
}

pub fn Model.tick(edit self) {
  @seconds += 1
  for card in copy @floor {
    if @is_paused(card) { continue }
    @people[card].used += 1
    @people[card].left -= 1
    if @timers.has(card) { @timers[card].spoken += 1 }
    if @people[card].left == 0 or @remaining(card) == 0 { @silence(card) }
  }

  for card in @interjections.keys() { @interjections[card].left -= 1 }

  @interjections.retain((_, interjection) => interjection.left > 0)
  for card in @offers.keys() {
    if @is_protected(@offers[card]) { @offers.swap_remove(card) }
  }
}

// Returns false if the command is refused.
pub fn Model.obey(edit self, command: Str) -> Bool {
  match command.words().list() {
    ["issue", card, side] => {
      if @people.has(card) { return false }
      @people[card] = Person { side }
    }
    ["insert", desk, card] => {
      is_free = 1 <= number(desk) <= desks and not @seats.has(number(desk))
      if not is_free or not @people.has(card) or @desk_of(card) is not none { return false }
      @seats[number(desk)] = card
    }
    ["extend", card, seconds] => {
      if not @people.has(card) { return false }
      @people[card].left += number(seconds)
    }
    ["chair", state] => @is_chair_on = state == "on"
    ["timing", "off"] => @timing = none
    ["timing", limit, warn, protect] => {
      @timing = Timer { limit: number(limit), warn: number(warn), protect: number(protect) }
    }
    ["grace", desk, seconds] => {
      card = copy (@seats.get(number(desk)) else return false)
      if not @timers.has(card) { return false }
      @timers[card].limit += number(seconds)
    }
    ["next"] => {
      card = @next() else return false
      if not @has_free_channel() { return false }
      @give_floor(card)
    }
    ["call", card] => {
      if not @queue.has(card) or @desk_of(card) is none or not @has_free_channel() { return false }
      seated = @queue_of(@people[card].side).filter(each => @desk_of(each) is not none)
      if @people[card].turns > 0 and @people[seated[0]].turns == 0 { return false }
      @give_floor(card)
    }
    ["reset"] => {
      for card in @people.keys() { @people[card] = Person { side: @people[card].side } }

      self = Model {
        ..Model(@microphones, @max_interjections),
        seconds: @seconds,
        is_chair_on: @is_chair_on,
        timing: @timing,
        people: @people,
        seats: @seats,
      }
    }
    [button, desk] => return @press(button, number(desk), none)
    [button, desk, other] => return @press(button, number(desk), number(other))
    else => panic("the model doesn't know {command}")
  }

  true
}

fn Model.press(edit self, button: Str, desk: Int, other_desk: Int?) -> Bool {
  card = copy (@seats.get(desk) else return false)
  is_busy = @floor.has(card) or @offers.has(card) or @interjections.has(card)
  offerers = @offers.keys().filter(each => @offers[each] == card)
  match button {
    "remove" => {
      @silence(card)
      @seats.swap_remove(desk)
    }
    "speak" => {
      if @queue.has(card) or @floor.has(card) or @people[card].left == 0 { return false }
      @queue.push(card)
    }
    "withdraw" => {
      if not @queue.has(card) { return false }
      @queue.retain(each => each != card)
    }
    "stop" => {
      if not is_busy { return false }
      @silence(card)
    }
    "interject" => {
      if is_busy { return false }
      speaker = @pick(@floor, other_desk) else return false
      if @is_protected(speaker) { return false }
      @offers[card] = speaker
    }
    "accept" => {
      offerer = @pick(offerers, other_desk) else return false
      if @is_paused(card) { return false }
      if @accepted_by.count(each => each == card) == @max_interjections { return false }
      @accepted_by.push(card)
      @offers.swap_remove(offerer)
      @interjections[offerer] = Interjection { speaker: card, left: interjection_seconds }
    }
    "decline" => @silence(@pick(offerers, other_desk) else return false)
    else => panic("the model doesn't know {button}")
  }

  true
}

// Returns the lines of a status, after its first.
pub fn Model.status(self) -> List<Text> {
  var lines: List<Text> = [if @is_chair_on { "chair on" } else { "chair off" }]
  lines.push("next {@next() else "-"}")
  if @timing is some(set) {
    lines[1].add(" limit={set.limit * 1000} warn={set.warn * 1000} protect={set.protect * 1000}")
  }

  for card, person in @people {
    var line = "card {card} side={person.side}"
    if @desk_of(card) is some(desk) { line.add(" desk={desk}") }
    line.add(" light={@light(card)}")
    if @queue_of(person.side).find(card) is some(ahead) { line.add(" place={ahead + 1}") }
    line.add(" turns={person.turns} used={person.used * 1000} left={person.left * 1000}")
    if @remaining(card) is some(seconds) {
      line.add(" remaining={seconds * 1000}")
      if seconds <= @timers[card].warn { line.add(" warning=on") }
      if @is_protected(card) { line.add(" protected=on") }
    }

    lines.push(line)
  }

  lines
}

fn Model.remaining(self, card: Text) -> Int? {
  timer = try @timers.get(card)
  min(timer.limit - timer.spoken, @people[card].left)
}

fn Model.is_protected(self, card: Text) -> Bool {
  timer = @timers.get(card) else return false
  timer.spoken < timer.protect or (@remaining(card) is some(seconds) and seconds <= timer.protect)
}

fn Model.light(self, card: Text) -> Text {
  if @interjections.get(card) is some(interjection) {
    return "interjecting to={interjection.speaker} until={(@seconds + interjection.left) * 1000}"
  }

  if @offers.get(card) is some(speaker) { return "offering to={speaker}" }
  if @is_paused(card) { return "paused" }
  if @floor.has(card) { return "speaking" }
  if @queue.has(card) { "waiting" } else { "off" }
}

fn Model.queue_of(self, side: Text) -> List<Text> {
  @queue.filter(card => @people[card].side == side).sorted_by(card => @people[card].turns)
}

fn Model.next(self) -> Text? {
  last = sides.find(@last_side) else panic("no such side")
  for step in 1..=3 {
    for card in @queue_of(sides[(last + step) % 3]) {
      if @desk_of(card) is not none { return card }
    }
  }

  none
}

fn Model.pick(self, cards: [Text], desk: Int?) -> Text? {
  matches = cards.filter(card => desk is none or @desk_of(card) == desk)
  if matches.size == 1 { matches[0] } else { none }
}

fn Model.give_floor(edit self, card: Text) {
  @silence(card)
  @queue.retain(each => each != card)
  @floor.push(card)
  if @timing is some(set) { @timers[card] = set }
  @people[card].turns += 1
  @last_side = @people[card].side
}

fn Model.silence(edit self, card: Text) {
  @floor.retain(each => each != card)
  @timers.swap_remove(card)
  @accepted_by.retain(each => each != card)
  @offers.retain((from, to) => from != card and to != card)
  @interjections.retain((from, interjection) => from != card and interjection.speaker != card)
}

fn Model.has_free_channel(self) -> Bool { 1 + @floor.size < @microphones }

fn Model.is_paused(self, card: Text) -> Bool {
  @interjections.any((_, interjection) => interjection.speaker == card)
}

fn Model.desk_of(self, card: Text) -> Int? {
  for desk, occupant in @seats {
    if occupant == card { return desk }
  }

  none
}

fn number(word: Str) -> Int { word.to_int() else panic("{word} isn't a number") }
