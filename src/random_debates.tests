// Plays random debates. At every step the status has to agree with the plain model in model.tests,
// and with a console that only follows the events.
import random
import ./chamber { Setup }
import ./delegate { Delegate }
import ./model { Model }
import ./state { TestState }

// Commands that keep a debate going are listed more than once.
const verbs = """
  issue insert insert insert insert insert insert remove speak speak speak speak speak withdraw
  next next stop stop interject interject interject interject accept accept accept accept accept
  decline chair extend extend
  """

fn random_command(edit rng: random.Rng) -> Text {
  if rng.below(150) == 0 { return "reset" }
  card = "d{rng.below(6)}"
  desk = 1 + rng.below(model.desks + 1)
  other_desk = if rng.below(2) == 0 { "" } else { " {1 + rng.below(model.desks)}" }
  choices = verbs.words().list()
  verb = choices[rng.below(choices.size)]
  match verb {
    "issue" => "issue {card} {model.sides[rng.below(3)]}"
    "insert" => "insert {desk} {card}"
    "next" => "next"
    "chair" => if rng.below(2) == 0 { "chair on" } else { "chair off" }
    "extend" => "extend {card} {1 + rng.below(5)}"
    "interject" | "accept" | "decline" => "{verb} {desk}{other_desk}"
    else => "{verb} {desk}"
  }
}

// Repeat speakers are seldom waiting, so some calls are aimed at them.
fn random_call(edit rng: random.Rng, delegates: [Delegate]) -> Text {
  repeaters = delegates.filter(each => each.ticket is not none and each.turns > 0)
  if rng.below(2) == 0 and rng.choice(repeaters) is some(chosen) { return "call {chosen.card}" }
  "call d{rng.below(6)}"
}

// Timed speeches are short and partly protected, so commands for random desks would seldom
// interrupt one. Some of these are aimed at a speaker.
fn random_timed_command(edit rng: random.Rng, delegates: [Delegate]) -> Text {
  speakers = delegates.filter(each => each.role is :speaking).filter_map(each => each.desk)
  speaker = rng.choice(speakers) else 1
  match rng.below(40) {
    0 => random_timing(edit rng)
    1 => "grace {speaker} {1 + rng.below(3)}"
    2..=5 => "interject {1 + rng.below(model.desks)} {speaker}"
    6..=7 => "accept {speaker}"
    else => random_command(edit rng)
  }
}

fn random_timing(edit rng: random.Rng) -> Text {
  if rng.below(4) == 0 { return "timing off" }
  limit = 1 + rng.below(10)
  longest_protection = if rng.below(4) == 0 { limit } else { limit / 3 }
  "timing {limit} {rng.below(limit + 1)} {rng.below(longest_protection + 1)}"
}

// A console that only asks for events. It keeps each line, and the time of its event.
type Follower { seen: Int = 0, lines: Map<Text, (Int, Text)> = Map() }

fn Follower.new() -> Follower {
  Follower { lines: Map.of_pairs([("chair", (0, "chair off")), ("next", (0, "next -"))]) }
}

// Applies the events that are dated `until` or earlier.
fn Follower.catch_up(edit self, edit state: TestState, until: Int) {
  reply = state.say("since {@seen}")
  for event in reply.lines()[1..] {
    words = event.words().list()
    time = whole(words[1])
    if time > until { return }
    @seen += 1
    expect words[0] == "{@seen}"
    subject = if words[2] == "card" { words[3] } else { words[2] }
    line = words[2..].join(" ")
    expect not @status(time).has(line)  // An event always brings news.
    @lines[subject] = (time, line)
  }
}

// Runs each speaker's clock on from their last event.
fn Follower.status(self, now: Int) -> List<Text> {
  @lines.values().map(((time, line)) => {
    elapsed = if line.contains("light=speaking") { now - time } else { 0 }
    line.words()
      .map(word => {
        if word.strip_prefix("used=") is some(used) { return "used={whole(used) + elapsed}" }
        if word.strip_prefix("left=") is some(left) { return "left={whole(left) - elapsed}" }
        if word.strip_prefix("remaining=") is some(remaining) {
          return "remaining={whole(remaining) - elapsed}"
        }

        "{word}"
      })
      .join(" ")
  })
}

fn whole(word: Str) -> Int { word.to_int() else panic("{word} isn't a number") }

test "the status, a plain model and a console that follows events all agree" (seed: u64) {
  _ = play_random_debate(seed, each(2..=5), each(0, 1, 3), each(false, true))
}

test "they agree when the chair calls by name too" (seed: u64) {
  _ = play_random_debate(seed, each(2, 4), each(1, 3), each(false, true), has_calls: true)
}

test "random debates get far enough to meet every refusal that a small hall can give" {
  is_timed = each(false, true)
  var refusals = Set<Text>()
  for seed in 0..20 {
    refusals.add_all(play_random_debate(u64(seed), 4, 3, is_timed))
    refusals.add_all(play_random_debate(u64(seed), 4, 1, is_timed))
    refusals.add_all(play_random_debate(u64(seed), 4, 3, is_timed, has_calls: true))
  }

  missed = chamber.Refusal.all.filter(refusal => not refusals.has("error {refusal.name}"))
  expect missed
    == if is_timed { [:too_many_cards] } else { [:too_many_cards, :protected_time, :not_timed] }
}

// Checks every step against the model, and returns the replies that were refusals.
fn play_random_debate(
  seed: u64,
  microphones: chamber.MicrophoneCount,
  max_interjections: chamber.InterjectionCount,
  is_timed: Bool,
  has_calls: Bool = false,
) -> Set<Text> {
  var refusals = Set<Text>()
  var state = TestState.new(Setup {
    desks: model.desks,
    microphones,
    allowance: model.allowance_seconds * 1000,
    interjection: model.interjection_seconds * 1000,
    max_interjections,
  })

  var plain = Model(microphones, max_interjections), follower = Follower(), rng = random.new(seed)
  for desk in 1..=4 {
    for command in ["issue d{desk} {model.sides[rng.below(2)]}", "insert {desk} d{desk}"] {
      state.play(command)
      expect plain.obey(command)
    }
  }

  for _ in 0..1500 {
    if rng.below(12) == 0 {
      seconds = 1 + rng.below(6)
      state.wait(1s * seconds)

      // Nobody asked during the wait, but its events say what a poll at each second would have.
      for _ in 0..seconds {
        plain.tick()
        follower.catch_up(edit state, plain.seconds * 1000)
        expect follower.status(plain.seconds * 1000) == plain.status()
      }
    } else {
      command = if has_calls and rng.below(10) == 0 {
        random_call(edit rng, state.delegates())
      } else if is_timed {
        random_timed_command(edit rng, state.delegates())
      } else {
        random_command(edit rng)
      }

      reply = state.say(command)
      expect (command, reply.starts_with("ok")) == (command, plain.obey(command))
      if reply.starts_with("error") { refusals.add(reply) }
    }

    expect state.say("status").lines()[1..].join("\n") == plain.status().join("\n")
    follower.catch_up(edit state, state.now())
    expect follower.status(state.now()) == plain.status()

    // A console that joined now would follow on from this number.
    expect state.say("status").lines()[0]
      == "ok lines={plain.status().size} event={follower.seen} time={plain.seconds * 1000}"
  }

  refusals
}
