// Plays random debates. At every step the status has to agree with the plain model in model.tests,
// and with a console that only follows the events.
import random
import ./chamber { Setup }
import ./delegate { Delegate }
import ./model { Model }
import ./state { TestState }

// ## Drawing commands

type Topic = basics | timing | calls

// A debate draws from the moves of its topics, by weight. Those that keep it going weigh the most.
// Commands for random desks and cards would seldom interrupt a speech or call a repeat speaker, so
// some moves are aimed at those.
table Move          | topic: Topic | weight: F64 {
  issue             | :basics      | 5.0
  insert            | :basics      | 30.0
  remove            | :basics      | 5.0
  speak             | :basics      | 25.0
  withdraw          | :basics      | 5.0
  next              | :basics      | 10.0
  stop              | :basics      | 10.0
  interject         | :basics      | 20.0
  accept            | :basics      | 25.0
  offer_to_speaker  | :basics      | 20.0
  accept_as_speaker | :basics      | 10.0
  decline           | :basics      | 5.0
  chair             | :basics      | 5.0
  extend            | :basics      | 10.0
  reset             | :basics      | 1.0
  timing            | :timing      | 5.0
  grace             | :timing      | 5.0
  call              | :calls       | 10.0
  call_repeater     | :calls       | 10.0
}

fn random_command(edit rng: random.Rng, moves: [Move], delegates: [Delegate]) -> Text {
  move = moves[rng.weighted(moves.map(each => each.weight)) else panic("there are no moves")]
  card = "d{rng.below(6)}"
  desk = 1 + rng.below(model.desks + 1)  // This may be one that the hall doesn't have.
  other_desk = 1 + rng.below(model.desks)
  speakers = delegates.filter(each => each.role is :speaking(_)).filter_map(each => each.desk)
  speaker_desk = rng.choice(speakers) else 1
  match move {
    :issue => "issue {card} {model.sides[rng.below(3)]}"
    :insert => "insert {desk} {card}"
    :remove | :speak | :withdraw | :stop => "{move.name} {desk}"
    :next | :reset => "{move.name}"
    :interject | :accept | :decline => {
      if rng.below(2) == 0 { "{move.name} {desk}" } else { "{move.name} {desk} {other_desk}" }
    }
    :chair => if rng.below(2) == 0 { "chair on" } else { "chair off" }
    :extend => "extend {card} {1 + rng.below(5)}"
    :timing => random_timing(edit rng)
    :grace => "grace {speaker_desk} {1 + rng.below(3)}"
    :offer_to_speaker => "interject {other_desk} {speaker_desk}"
    :accept_as_speaker => "accept {speaker_desk}"
    :call => "call {card}"
    :call_repeater => {
      repeaters = delegates.filter(each => each.ticket is not none and each.turns > 0)
      "call {rng.choice(repeaters)?.card else card}"
    }
  }
}

fn random_timing(edit rng: random.Rng) -> Text {
  if rng.below(4) == 0 { return "timing off" }
  limit = 1 + rng.below(10)
  longest_protection = if rng.below(4) == 0 { limit } else { limit / 3 }
  "timing {limit} {rng.below(limit + 1)} {rng.below(longest_protection + 1)}"
}

// ## Following events

// A console that only asks for events. It keeps each line, and the time of its event.
type Follower { seen: Int = 0, lines: Map<Text, (Int, Text)> = Map() }

fn Follower.new() -> Follower {
  Follower { lines: Map.of_pairs([("chair", (0, "chair off")), ("next", (0, "next -"))]) }
}

// Applies the events that are dated `until` or earlier.
fn Follower.catch_up(edit self, edit state: TestState, until: Int) {
  reply = state.say("since {@seen}")
  for event in reply.lines()[1..] {
    words = event.words().list()
    time = whole(words[1])
    if time > until { return }
    @seen += 1
    expect words[0] == "{@seen}"
    subject = if words[2] == "card" { words[3] } else { words[2] }
    line = words[2..].join(" ")
    expect not @status(time).has(line)  // An event always brings news.
    @lines[subject] = (time, line)
  }
}

// Runs each speaker's clock on from their last event.
fn Follower.status(self, now: Int) -> List<Text> {
  @lines.values().map(((time, line)) => {
    elapsed = if line.contains("light=speaking") { now - time } else { 0 }
    line.words()
      .map(word => {
        if word.strip_prefix("used=") is some(used) { return "used={whole(used) + elapsed}" }
        if word.strip_prefix("left=") is some(left) { return "left={whole(left) - elapsed}" }
        if word.strip_prefix("remaining=") is some(remaining) {
          return "remaining={whole(remaining) - elapsed}"
        }

        "{word}"
      })
      .join(" ")
  })
}

fn whole(word: Str) -> Int { word.to_int() else panic("{word} isn't a number") }

// ## Playing

// Checks every step against the model, and returns the replies that were refusals.
fn play_random_debate(
  seed: u64,
  microphones: chamber.MicrophoneCount,
  max_interjections: chamber.InterjectionCount,
  topics: [Topic],
) -> Set<Text> {
  moves = Move.all.filter(move => topics.has(move.topic))
  var refusals = Set<Text>()
  var state = TestState.new(Setup {
    desks: model.desks,
    microphones,
    allowance: model.allowance_seconds * 1000,
    interjection: model.interjection_seconds * 1000,
    max_interjections,
  })

  var plain = Model(microphones, max_interjections), follower = Follower(), rng = random.new(seed)
  for desk in 1..=4 {
    for command in ["issue d{desk} {model.sides[rng.below(2)]}", "insert {desk} d{desk}"] {
      state.play(command)
      expect plain.obey(command)
    }
  }

  for _ in 0..1500 {
    if rng.below(12) == 0 {
      seconds = 1 + rng.below(6)
      state.wait(1s * seconds)

      // Nobody asked during the wait, but its events say what a poll at each second would have.
      for _ in 0..seconds {
        plain.tick()
        follower.catch_up(edit state, plain.seconds * 1000)
        expect follower.status(plain.seconds * 1000) == plain.status()
      }
    } else {
      command = random_command(edit rng, moves, state.delegates())
      reply = state.say(command)
      expect (command, reply.starts_with("ok")) == (command, plain.obey(command))
      if reply.starts_with("error") { refusals.add(reply) }
    }

    expect state.say("status").lines()[1..].join("\n") == plain.status().join("\n")
    follower.catch_up(edit state, state.now())
    expect follower.status(state.now()) == plain.status()

    // A console that joined now would follow on from this number.
    expect state.say("status").lines()[0]
      == "ok lines={plain.status().size} event={follower.seen} time={plain.seconds * 1000}"
  }

  refusals
}

const untimed: List<Topic> = [:basics]
const timed: List<Topic> = [:basics, :timing]

test "the status, a plain model and a console that follows events all agree" (seed: u64) {
  _ = play_random_debate(seed, each(2..=5), each(0, 1, 3), each(untimed, timed))
}

test "they agree when the chair calls by name too" (seed: u64) {
  _ = play_random_debate(seed, each(2, 4), each(1, 3), each(untimed, timed) + [:calls])
}

test "random debates get far enough to meet every refusal that a small hall can give" {
  topics = each(untimed, timed)
  var refusals = Set<Text>()
  for seed in 0..20 {
    refusals.add_all(play_random_debate(u64(seed), 4, 3, topics))
    refusals.add_all(play_random_debate(u64(seed), 4, 1, topics))
    refusals.add_all(play_random_debate(u64(seed), 4, 3, topics + [:calls]))
  }

  missed = chamber.Refusal.all.filter(refusal => not refusals.has("error {refusal.name}"))
  expect missed
    == if topics == timed {
      [:too_many_cards]
    } else {
      [:too_many_cards, :protected_time, :not_timed]
    }
}
